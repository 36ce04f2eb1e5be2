# icache

Predicts instruction cache misses for Lark, an invented processor with a direct-mapped cache. It
calls each fetch a certain hit, a certain miss or unknown, names the routines that evict each other
on a critical path, and writes a padded image that has fewer possible misses there.

## Running it
`stet build` writes the program to tmp/main. examples/link.s is a radio link handler that stutters.

```sh
tmp/main assemble examples/link.s -o tmp/link.img
tmp/main analyze tmp/link.img --slots 16 --line-size 16 --critical handle_frame
tmp/main state tmp/link.img checksum+8 --slots 16 --line-size 16
tmp/main pad tmp/link.img --slots 16 --line-size 16 --critical handle_frame \
  --allowance 128 -o tmp/padded.img
```

`analyze` counts each routine's verdicts, or shows every instruction's with `--listing`. It ends:

```
Critical path: handle_frame
Weighted possible misses: 56

weight  conflict
    36  descramble and checksum evict each other
     1  checksum evicts handle_frame
```

`state` shows the lines that must and may be cached just before one instruction. `pad` prints:

```
gap  before    final address  misses left
 48  checksum  0x00188                 19
No further gap was found that helps.

                          before  after
weighted possible misses      56     19
conflicts                      2      0
bytes of padding               0     48

No routines evict each other on the critical path.
```

Addresses and sizes are in bytes. The exit code is 1 if the input is refused, and 2 for a bad option
or a file that can't be read or written. Each command has `--help`.

The critical path is **one run** of the `--critical` routine, with all that it calls. To count the
evictions between one run and the next, name the routine that loops over it, or leave the option out
to take the whole program. Each loop is taken to run ten times. NOTES.md has the finer rules.

## Lark
It has 256 KiB of code, 4-byte instructions and sixteen 16-bit registers. Data and return addresses
are kept apart from the code, and don't pass through this cache. The program starts at `main`.

| Assembly | Meaning |
|-|-|
| `routine NAME`, `LABEL:`, `; text` | Start a routine, mark a place in it, or comment |
| `table NAME ROUTINE…` | List the routines for a `dispatch` |
| `jump LABEL`, `jz rA, LABEL`, `jnz rA, LABEL` | Jump within the routine: always, if zero, or if not |
| `call ROUTINE`, `ret`, `halt`, `nop` | A `ret` with nothing to return to halts |
| `dispatch rA, TABLE` | Call entry rA of the table, or halt if there's none |
| `set`, `addi`, `subi`, `shl`, `shr`, each with `rA, N` | Change rA by a number |
| `mov`, `add`, `sub`, `and`, `or`, `xor`, each with `rA, rB` | Change rA by a register |
| `load rA, rB, N`, `store rA, rB, N` | Read or write the data at rB + N |
| `in rA, N`, `out rA, N` | Read or write port N |

The encodings are described at the top of src/isa.stet and src/image_file.stet.

## What's proved
- A layout's padding, with any gaps that it came with, never exceeds the allowance.
- A move is kept exactly when it fits and lowers the weighted count, which is worked out afresh from
  the moved image. So the result is either the original image or has a lower count. That the count
  reflects real misses is only tested.
- After any moves, each routine has the same instructions, and every jump, call, table entry and the
  entry point leads to the same place in the same routine.
- The rules that combine a fetch, a sequence of paths and a choice of paths lose no path and invent
  none. Applying them to a whole program is only tested.
- No file, however damaged, makes the image reader panic.

## What's checked at run time
- Every reference in an image leads into a routine, and no routine runs on into the next.
- Before an image is written, its bytes are read back and compared with it.

## What's only tested
- **A certain hit is present on every path, and a certain miss on none.** On random programs, the
  verdicts, the cache's contents and the evictions are exactly those of a model that tries every
  path. With recursion, the verdicts are checked on paths up to four calls deep.
- On an emulator, no line misses more than its count while loops run at most ten times, and a padded
  program gives the same output as the original.
- The search, which is greedy and may miss the best layout; the assembler; the options and reports;
  and that a crash never leaves half an image.

## Speed
For ordinary code that nearly fills memory and is all on the critical path, on four cores:

| Cache | `analyze` | `pad` |
|-|-|-|
| 512 slots of 64 bytes | 0.05 s | 10 s |
| 64 slots of 16 bytes | 0.7 s | 100 s |

Both take under 50 MB. `pad` is faster with a shorter critical path or fewer `--tries`. Memory grows
with the number of conflicts: 64,000 one-word routines in one dispatch table take 3 GB with the
smaller cache, and would take more with fewer slots.
