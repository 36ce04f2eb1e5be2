# Reviews

## 2027-01-08, at f50c508
One minor bug, which only wastes time. I found no wrong verdict, bad saved image, lost file or panic.

Below, "the link" is examples/link.s with `--critical handle_frame`, and 16 slots of 16 bytes unless another cache is given.

### What I tried
- 11,600 random images against a separate model and emulator, nearly half with traffic. They had gaps, recursion, tables, code near the top of memory and odd cache shapes. All matched in the verdicts, `state`, a replay's counts, percentiles and conflicts, and the saved bytes. That took in 980 moves, 6,700 fills and 4,900 refused fills, where the allowance that the message named was always enough. The estimate was only compared between `analyze` and `pad`.
- Each of those images with a bit or two flipped, and a filled image cut at every length.
- The edges of `--page`, `--allowance`, `--tries` and `state`'s place. Traffic that's empty, cut short, or has a byte-order mark or CR LF.
- `--out` as a link to the input or elsewhere, a named pipe, a full disk and standard output, and `pad` piped into itself.
- Code that nearly fills memory, the smallest and largest caches, the largest page, and 100,000,000 fetches of endless recursion.

### Bugs
1. **`pad --page` can search for minutes before it refuses a fill that could never have fitted.**
   - Input: `program 1000` from test/largest.sh, which is 256,000 bytes of code, and `pad --slots 64 --line-size 16 --allowance 4096 --page 8192 --tries 400`.
   - Right answer: the refusal, in a second or so. The next whole page is 6,144 bytes away, so no choice of moves fits in 4,096.
   - What it did: after 135 s, it exited with 1 and `filling the last page would make 6144 bytes of padding, over the allowance`. With `--allowance 0`, the same message takes 0.3 s. With the default tries it took 43 s, and with those and `--slots 128 --line-size 4 --allowance 1024 --page 4096` I stopped it at 280 s.

### For the owner to decide
All but the second are gaps that README.md or NOTES.md names.
1. **A larger allowance can turn a success into a refusal** (the open question in NOTES.md). The link with its traffic and `--page 64` is saved with `--allowance 76`, and its misses fall from 4,084 to 1,094. With 92, 108, 128 or 139, nothing is saved. The message asks for 140, and doesn't say that less would do too.
2. **Traffic whose lines end in a bare CR is read as one line, and isn't refused.** The rules don't say what ends a line. `printf '1 1\r0 1 3 0x0a87 0x44b5 0x541b 0x570f\r'` gives the link 0 misses, where LF gives 20, since every value goes to port 1. Written that way without its comments, link.traffic gives 0 for 4,084, and `pad` succeeds with no move. The only signs are the few fetches and the list of routines that weren't run.
3. **Without traffic, `pad` can make the real program slower.** With 32 slots of 4 bytes and `--allowance 16`, the link's estimate falls from 1,590 to 1,572, but its misses on link.traffic rise from 13,530 to 14,551. They rose in 3 of 150 settings. The estimate can also be far too low: 50 for a real 3,072, in a routine that calls itself twice.
4. **Most small damage to an image isn't noticed,** as there's no checksum. `pad` accepted 2,720 of the 4,520 ways to flip one bit of the link's image. Rule 6 in NOTES.md reads as if it refused them all.
5. **Padding a filled image again can cost a flash page.** Pad the link with `--allowance 140 --page 512`, which leaves 92 bytes of fill. Padding that with traffic and `--allowance 652 --page 512` adds an 80-byte gap, and makes 2 pages. From the unfilled image, the same 64 misses take 1 page.
6. **"No further gap was found that helps" only covers whole lines.** In a cache of one 16-byte line, a two-word loop that straddles two lines gets that message at 2,001 misses. Starting its routine 4 bytes later leaves 3.
7. **With traffic, the worst run can get worse.** It did in 15 of 567 random programs that were padded, each time by one miss. The report shows it.

## 2027-01-08, second review, at 7f58cf3
One bug: where recursion meets a loop, the estimate can break rule 7 in NOTES.md. I found no bad saved image, lost file or panic. The first review's bug and points still stand, as the code hasn't changed.

### What I tried
- The estimate against a separate model, on 16,000 random programs without recursion, 800 of them with over 64 lines to a slot. All matched in the count, the number of runs, and the conflicts with their weights and order.
- Rule 7, on random runs of 60,000 recursive programs and some written by hand. I compared totals, and not each line.
- 25,000 runs of `pad`, with and without traffic. Each saved image was just what its table of gaps describes, and each row's count was `analyze`'s. For 9,600 that said that no gap helps, I tried every size up to the cache's that fits, between every two routines. None helped at a place that README.md promises.
- The assembler and `--listing` against a separate encoder, on 4,000 programs with names like `routine` and `r0`, CR LF and byte-order marks. Then each of them with a line dropped, moved or spoiled.
- `--out` as a hard link to an input, a dangling link, a private file, a folder, and the file that's standard input or output. A full or closed standard output, an image given as traffic, and an image or a capture twice over.
- Ten programs of other shapes that nearly fill memory, such as state machines, 15,000 nested loops or calls, and 1,000 tables.

### Bugs
1. **With recursion and a loop, the count can be far below the real misses, in runs that keep to README.md's bounds.** Below, `/` is a line break, and both programs begin with `routine main / set r9, 10 / frame: / call handler / subi r9, 1 / jnz r9, frame / halt`. Use `analyze --critical handler`.
   - Input A, a loop just after a recursive call, with `--slots 1 --line-size 4`:
     `routine handler / in r0, 0 / jz r0, words / call handler / words: / in r0, 0 / jnz r0, words / ret`.
     The traffic is `yes '0 1 1 1 1 1 1 1 1 1 0' | head -110`, so each run calls `handler` ten times in all, and each call makes ten passes.
   - Input B, a recursive call that's never made, with `--slots 4 --line-size 8`:
     `routine handler / call read / set r1, 10 / a: / set r2, 10 / b: / set r3, 10 / c: / call read / subi r3, 1 / jnz r3, c / subi r2, 1 / jnz r2, b / subi r1, 1 / jnz r1, a / call read / ret / routine read / jz r0, ok / call handler / ok: / ret`.
     The traffic is an empty file. Each loop has its own start, and makes ten passes.
   - Right answer: by rule 7, at least the misses of ten real runs, which `--traffic` gives as **2,390** for A and **22,250** for B.
   - What it did: without `--traffic`, it counts **600** for A and **10,100** for B. A counts 2,500 if the `jz` goes to a `nop` just before `words:`. B counts 22,280 with a `nop` for the `call handler` in `read`.
   - I take the ten passes to be for each time that a loop is entered, as README.md does when it speaks of loops nine deep. Its "loops that start at the same instruction share their ten" would excuse A if a recursion also started where its call returns, but neither it nor NOTES.md says so. It doesn't excuse B.

### For the owner to decide
README.md calls the count an estimate and the search greedy. The first three show what that can cost.
1. **A recursive call that's never made can send `pad` to the wrong conflict.** I gave a handler like B two rivals in its three loops, and two more in a later pair of loops. The later conflict really costs 7,992 misses to the first's 79,992, but weighs 7,999,992. With room for one gap, `pad` left 80,032 real misses. With a `nop` for that call, it left 8,032.
2. **`pad` can spend the allowance on padding that does nothing.** Take the link with its traffic, 16 slots of 4 bytes and `--allowance 512`. Three moves add up to 176 bytes before `on_quote`, in a cache of 64. A gap of 48 gives the same 17,736 misses, and would take 9 pages of 64 bytes where this takes 11. A gap was at least the cache's size in 9 of 1,400 settings for the link.
3. **A larger allowance can give a worse layout.** With its traffic and 32 slots of 4 bytes, the link is left with 6,333 misses by `--allowance 84`, and 6,880 by 104. Some smaller allowance gave a lower count in 47 of the 1,400 settings.
4. **One huge routine full of jumps is much slower than README.md's table.** For 15,000 four-word states that jump to each other, `analyze` took 3 to 6 s with 64 slots of 16 bytes, and 19 to 59 s with 1,024 slots of 4 bytes.
