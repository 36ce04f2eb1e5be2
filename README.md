# icache

icache finds and removes stutter that's caused by an instruction cache. It works on programs for
Lark, an invented processor whose cache has just one possible slot for each address. Two routines
that need the same slot keep evicting each other, and each time the processor has to wait.

You give icache a program's image, the shape of the cache, and the routine that has to be fast. It
names the routines that evict each other there, and writes a new image with padding that moves them
apart.

## An example
examples/link.s is a radio link handler that stutters, and examples/link.traffic is 300 made-up
frames for it, of which 90% are quotes. Run these commands from the project's top. They build icache
as tmp/main, assemble the link, and pad it by up to 128 bytes for a cache with 16 slots of 16 bytes.

```sh
stet build
tmp/main assemble examples/link.s -o tmp/link.img
tmp/main pad tmp/link.img --slots 16 --line-size 16 --critical handle_frame \
  --traffic examples/link.traffic --allowance 128 -o tmp/padded.img
```

The last command saves tmp/padded.img, and prints this report:

```
Replayed 25,561 fetches, until port 0 ran out.

gap  before    final address  misses left
 96  checksum  0x001d8                142
 32  tune      0x000fc                 64
There's no room for another line of padding.

                          before  after
weighted possible misses   4,084     64
misses in the worst run       20     12
conflicts                      2      3
bytes of padding               0    128

weight  conflict
    41  on_trade and checksum evict each other
     4  handle_frame and tune evict each other
     2  tune and checksum evict each other
```

It put 96 bytes before `checksum` and 32 before `tune`, which took the misses of `handle_frame` on
this traffic from 4,084 to 64. The last table names the conflicts that are left.

**Give it traffic if you have any, since that gives the better layout.** This one misses 0.2 times a
frame. Without `--traffic`, `pad` has to go by an estimate, and its layout misses 3.7 times a frame.

## The commands
- `assemble` turns [Lark's assembly](#lark) into an image.
- `analyze` gives each instruction's fetch a verdict: a certain hit, a certain miss, unknown or
  never fetched. It counts each routine's verdicts, or shows every instruction's with `--listing`.
  Then it counts the possible misses on the critical path, and names the conflicts there.
- `state` shows the cache lines that must and may be present just before one instruction.
- `pad` writes an image with a lower count, if it finds one. Each of its moves changes the gap
  before one routine, and all of the image's padding has to fit in `--allowance`.

```sh
tmp/main analyze tmp/link.img --slots 16 --line-size 16 --critical handle_frame \
  --traffic examples/link.traffic
tmp/main state tmp/link.img checksum+8 --slots 16 --line-size 16
```

The critical path is the `--critical` routine with all that it calls, or the whole program if you
leave the option out. A run is one call of that routine, from its start until it returns.

Addresses and sizes are in bytes. The exit code is 1 if the input is refused, and 2 for a bad option
or a file that can't be read or written. Each command has `--help`.

## Weighing by real traffic
With `--traffic FILE`, `analyze` and `pad` replay captured input through the program. The count is
then exactly the misses during runs of the critical routine, and nothing is estimated. The verdicts
don't change, since they're about every path.

Each line of the file is a port and then one or more values, all from 0 to 65535, in decimal or with
`0x`. `;` starts a comment. Each port delivers its own values, in the file's order. The replay ends
when the program halts, when a port that it reads has run out, or after `--steps` fetches
(10,000,000 by default, and at most 100,000,000).

`analyze` adds the whole replay's `fetches` and `misses` to its table or listing. For the link, its
report ends like this:

```
Replayed 25,561 fetches, until port 0 ran out.

Critical path: handle_frame (301 runs replayed)
Weighted possible misses: 4,084
Misses in a run: median 14, 99th percentile 14, worst 20 (run 1)

weight  conflict
 3,488  descramble and checksum evict each other
   580  handle_frame and checksum evict each other
```

There are 301 runs because the last one finds no frame left to read.

The same traffic serves for the padded image. Code that the traffic doesn't reach weighs nothing,
and padding may make it slower. So both commands name the critical path's routines that no run
fetched, after `Not run by this traffic:`.

## Weighing without traffic
Without `--traffic`, the count is an estimate, which takes each loop and each recursion to make ten
passes whenever it's entered. A critical routine that can run again after it has ended is weighed as
**ten runs**, with the code between them. That code is named for what it evicts, but its own misses
don't count. Code that only runs before the first run or after the last is neither counted nor
named. For the link, the report of `analyze` then ends like this:

```
Critical path: handle_frame (10 runs)
Weighted possible misses: 452

weight  conflict
   396  descramble and checksum evict each other
    19  handle_frame and checksum evict each other
     9  main evicts tune
```

The estimate can be far too low, as for a routine that calls itself twice (63 for a real 4,093), and
a layout with a lower count can still miss more in a real run. A later section says [which runs it
bounds](#which-runs-the-estimate-bounds), and NOTES.md has the finer rules.

## Filling the last flash page
With `--page BYTES`, a power of two from 4 to 262144, `pad` makes its moves and then fills the end
of the code with the fewest padding words that make it a whole number of pages. That's the code from
address 0, and not the file. It's filled even if no move is kept, with or without traffic.

```sh
tmp/main pad tmp/link.img --slots 16 --line-size 16 --critical handle_frame \
  --allowance 128 --page 64 -o tmp/padded.img
```

The report begins like this:

```
gap  before    final address  misses left
 48  checksum  0x00188                 82
No further gap was found that helps.
Filled 28 bytes to make 7 pages.

                          before  after
weighted possible misses     452     82
conflicts                      3      3
bytes of padding               0     76
```

**The fill counts against `--allowance`,** and the moves leave room for it. They get the largest
total padding within the allowance that makes whole pages, which is 76 of the 128 bytes above. The
search makes the same moves, and stops for the same reason, as it would with that allowance and no
`--page`.

If even the unmoved image's fill doesn't fit, `pad` refuses without searching. It saves nothing,
exits with 1, and names the least allowance that would do. With `--allowance 8`, it says:

```
icache: filling the last page would make 12 bytes of padding, over the allowance
```

## Negative gaps in a report
A gap as large as the cache brings every line back to its slot. So when the moves before one routine
add up to that, the cache's size comes off the last, and its row shows the net change, such as `-8`.
The move has to fit in the allowance before that comes off.

## Lark
It has 256 KiB of code, 4-byte instructions and sixteen 16-bit registers. Data and return addresses
are kept apart from the code, and don't pass through this cache. The program starts at `main`.

| Assembly | Meaning |
|-|-|
| `routine NAME`, `LABEL:`, `; text` | Start a routine, mark a place in it, or comment |
| `table NAME ROUTINE…` | List the routines for a `dispatch` |
| `jump LABEL`, `jz rA, LABEL`, `jnz rA, LABEL` | Jump within the routine: always, if zero, or if not |
| `call ROUTINE`, `ret`, `halt`, `nop` | A `ret` with nothing to return to halts |
| `dispatch rA, TABLE` | Call entry rA of the table, or halt if there's none |
| `set`, `addi`, `subi`, `shl`, `shr`, each with `rA, N` | Change rA by a number |
| `mov`, `add`, `sub`, `and`, `or`, `xor`, each with `rA, rB` | Change rA by a register |
| `load rA, rB, N`, `store rA, rB, N` | Read or write the data at rB + N |
| `in rA, N`, `out rA, N` | Read or write port N |

Registers and data start as zero. Arithmetic and data addresses wrap at 16 bits, and a shift of 16
or more gives 0.

The encodings are described at the top of src/isa.stet and src/image_file.stet.

## What's proved
- **A certain hit's line is present on every path, and a certain miss's on none.** No path reaches
  code that's called never fetched, and a line that `state` says must be cached is present on every
  path. That's for any image and cache, and any depth of recursion. A path starts with an empty
  cache, and any branch may go either way (src/paths.stet). The proof relies on a check of the
  control flow graph, which is made at run time.
- **`pad` saves the program that it read.** Each routine has the same instructions, and every jump,
  call, table entry and the entry point leads to the same place in the same routine.
- **The saved image's padding is within `--allowance`,** counting any fill and any gaps that it came
  with. Its code grows by no more than the allowance.
- **One `pad` adds less than the cache's size before any routine,** and no routine's gap ends up
  smaller than it came.
- **With `--page`, the saved code is a whole number of pages.** The fill is only padding at the end.
  It moves no routine and changes no path, so a verdict that's true without it is true with it.
- **`pad` only refuses over the allowance if the unmoved image, with any fill, doesn't fit it,** and
  then it doesn't search. Whatever moves a search keeps, the fill fits after them.
- **A move that the search offers is kept exactly when it fits and lowers the weighted count.**
  It has to fit before the cache's size comes off it, and the count is of the image that results. So
  `pad` saves either the original image, with any fill, or one with a lower count.
- **With traffic, the count is exactly the replay's misses during runs of the critical routine.** So
  each move that's kept makes the replay miss less in those runs. A replay is a path of the program,
  and its fetches and misses at each address never contradict a verdict.
- No file, however damaged, makes the image reader panic. Damage that leaves a valid program isn't
  noticed, since an image has no checksum.

The proofs start once the input has been read, and stop before the answer is printed or written.

## What's checked at run time
- The control flow graph has every step that the image's instructions can take. Building it isn't
  proved, but it's proved that a graph which passes has every path. One that fails stops the
  program.
- Every reference in an image leads into a routine, and no routine runs on into the next.
- What a move takes out of a gap is only padding.
- The count is worked out afresh after a fill, and a change stops the program.
- Before an image is written, its bytes are read back and compared with it.

## What's only tested
Most of these are tried on random programs, which have gaps, dispatch tables and recursion, with
cache lines of 1 to 24 words.

### The verdicts
- The verdicts and the cache's contents are exactly those of a model that tries every path, to any
  depth of recursion. So no fetch is needlessly called unknown, and `state` names just the lines
  that may be cached.
- What an emulator fetches is a path in the proofs' sense, with the same hits.

### The replay
- A replay takes the path that its traffic makes the program take, and ends where it should. Its
  fetches, and its misses at each address and in each run, are exactly an emulator's.
- Its conflicts and the routines that no run fetched are exactly a plain model's.

### The estimate
- Each line's weighted count is exactly that of a plain model of the rules here and in NOTES.md, for
  any critical routine. So are the code between runs, the conflicts and their weights. Where a loop
  or a recursion has several ways in, any of them is accepted as its start.
- No line misses more than its count in [the runs that the estimate
  bounds](#which-runs-the-estimate-bounds). That's tried on an emulator, and on paths that take any
  mix of loops and recursion as far as those bounds allow.
- Call a program steady if it has no choices, makes ten passes of each loop and calls each routine
  from one place. Its whole count is exactly the emulator's for lines with no unknown fetch. With
  one word in a line it's exact for all of them, as is the count for a routine that runs once or ten
  times.
- In a steady program, no conflict weighs more than its two routines' real fetches could account
  for.

### The search and the fill
- The search finds moves. When it says that no further gap helps the estimate, none does of any size
  that fits, at the places that it tries: just after the first of two rivals, and just before the
  second. It's greedy, and may still miss the best layout.
- With traffic, each kept move saves misses on an emulator. Without it, each lowers the plain
  model's count, which doesn't promise fewer real misses. For a whole steady program with one word
  in a line, each does save real misses. With longer lines, a kept move sometimes adds real misses,
  even in a steady program.
- A padded program gives the same output as the original on an emulator.
- `--page` saves exactly the image that `pad` saves without it, given the largest allowance that
  makes whole pages, and lengthened by the fewest words.
- `analyze` gives the very same verdicts, conflicts and misses in each run after a fill, and `state`
  shows the same lines.

### Input and output
- The assembler is only tested. So is reading the files and the options, which includes finding the
  routine that `--critical` names, and refusing an image that isn't a valid program.
- So are the reports, with their conflicts and figures such as the worst run.
- Each command accepts good input and finishes without a panic, and a crash never leaves half an
  image.

## Which runs the estimate bounds
No line really misses more than its count during up to ten runs in a row of the critical routine,
whatever runs between them, if each of those runs keeps to both of these:

- **A loop makes at most ten passes each time it's entered.** A loop is a largest set of one
  routine's instructions that all lead to each other by its own jumps, stepping over calls. Its
  start is where it's entered. Entering it begins a pass, and so does each step back to its start,
  so jumps back to the same place share their ten. Any loop that's left without those steps is
  nested, and has its own ten. Each call of a routine, even a recursive one, enters its loops
  afresh.
- **A recursion's start is called at most ten times in all each time the recursion is entered,**
  counting the call that enters, and not just ten deep. A recursion is a largest set of routines
  that all lead to each other by calls, where a table is a routine that calls its entries. It's
  entered by a call from outside the set, or by the beginning of a run, and its start is the routine
  where that happens. Any recursion that's left without the calls back to the start is nested, and
  has its own ten. A call counts toward its recursion's latest entry that hasn't returned.

If the critical path has several ways into a loop or a recursion, the runs have to keep to this
whichever is taken as the start. No fetch weighs more than a billion, so a line's count is only a
bound while it's less than that.

## Speed
These times are on four cores, without traffic, for ordinary code that nearly fills memory and is
all on the critical path.

| Cache | `analyze` | `pad` |
|-|-|-|
| 512 slots of 64 bytes | 0.05 s | 10 s |
| 64 slots of 16 bytes | 0.7 s | 100 s |

Both take under 50 MB. `pad` is faster with a shorter critical path or fewer `--tries`. Memory grows
with the number of conflicts: 64,000 one-word routines in one dispatch table take 3 GB with the
smaller cache, and would take more with fewer slots. Where thousands of routines all call each
other, both commands can take ten or twenty times as long as they would without the recursion.

One huge routine full of jumps is much slower than the table, too. For 15,000 states that jump to
each other, `analyze` took 6 s with 64 slots of 16 bytes, and 29 s with 1,024 slots of 4 bytes.

With traffic, the time goes by the number of fetches. These times are for a million of them, through
code that nearly fills memory.

| Cache | `analyze` | `pad` |
|-|-|-|
| 512 slots of 64 bytes | 0.1 s | 0.3 to 0.8 s |
| 64 slots of 16 bytes | 0.1 s | 0.5 to 1.4 s |
| 1,024 slots of 4 bytes | 0.3 s | 2.3 s |

That takes 20 to 100 MB. With 100,000,000 fetches, `analyze` took up to 2 s, and `pad` took 20 s,
45 s and 155 s with those caches. Memory then reaches about 800 MB, if the lines are one word and
the runs are very short.

`--page` weighs the image once more. With 100,000,000 fetches that adds 1 to 2 s, and it can double
the memory: 33 million runs took 1.1 GB.
