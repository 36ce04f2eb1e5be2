# Reviews

## 2027-01-08, at f50c508
One minor bug, which only wastes time. I found no wrong verdict, bad saved image, lost file or panic.

Below, "the link" is examples/link.s with `--critical handle_frame`, and 16 slots of 16 bytes unless another cache is given.

### What I tried
- 11,600 random images against a separate model and emulator, nearly half with traffic. They had gaps, recursion, tables, code near the top of memory and odd cache shapes. All matched in the verdicts, `state`, a replay's counts, percentiles and conflicts, and the saved bytes. That took in 980 moves, 6,700 fills and 4,900 refused fills, where the allowance that the message named was always enough. The estimate was only compared between `analyze` and `pad`.
- Each of those images with a bit or two flipped, and a filled image cut at every length.
- The edges of `--page`, `--allowance`, `--tries` and `state`'s place. Traffic that's empty, cut short, or has a byte-order mark or CR LF.
- `--out` as a link to the input or elsewhere, a named pipe, a full disk and standard output, and `pad` piped into itself.
- Code that nearly fills memory, the smallest and largest caches, the largest page, and 100,000,000 fetches of endless recursion.

### Bugs
1. **`pad --page` can search for minutes before it refuses a fill that could never have fitted.**
   - Input: `program 1000` from test/largest.sh, which is 256,000 bytes of code, and `pad --slots 64 --line-size 16 --allowance 4096 --page 8192 --tries 400`.
   - Right answer: the refusal, in a second or so. The next whole page is 6,144 bytes away, so no choice of moves fits in 4,096.
   - What it did: after 135 s, it exited with 1 and `filling the last page would make 6144 bytes of padding, over the allowance`. With `--allowance 0`, the same message takes 0.3 s. With the default tries it took 43 s, and with those and `--slots 128 --line-size 4 --allowance 1024 --page 4096` I stopped it at 280 s.

### For the owner to decide
All but the second are gaps that README.md or NOTES.md names.
1. **A larger allowance can turn a success into a refusal** (the open question in NOTES.md). The link with its traffic and `--page 64` is saved with `--allowance 76`, and its misses fall from 4,084 to 1,094. With 92, 108, 128 or 139, nothing is saved. The message asks for 140, and doesn't say that less would do too.
2. **Traffic whose lines end in a bare CR is read as one line, and isn't refused.** The rules don't say what ends a line. `printf '1 1\r0 1 3 0x0a87 0x44b5 0x541b 0x570f\r'` gives the link 0 misses, where LF gives 20, since every value goes to port 1. Written that way without its comments, link.traffic gives 0 for 4,084, and `pad` succeeds with no move. The only signs are the few fetches and the list of routines that weren't run.
3. **Without traffic, `pad` can make the real program slower.** With 32 slots of 4 bytes and `--allowance 16`, the link's estimate falls from 1,590 to 1,572, but its misses on link.traffic rise from 13,530 to 14,551. They rose in 3 of 150 settings. The estimate can also be far too low: 50 for a real 3,072, in a routine that calls itself twice.
4. **Most small damage to an image isn't noticed,** as there's no checksum. `pad` accepted 2,720 of the 4,520 ways to flip one bit of the link's image. Rule 6 in NOTES.md reads as if it refused them all.
5. **Padding a filled image again can cost a flash page.** Pad the link with `--allowance 140 --page 512`, which leaves 92 bytes of fill. Padding that with traffic and `--allowance 652 --page 512` adds an 80-byte gap, and makes 2 pages. From the unfilled image, the same 64 misses take 1 page.
6. **"No further gap was found that helps" only covers whole lines.** In a cache of one 16-byte line, a two-word loop that straddles two lines gets that message at 2,001 misses. Starting its routine 4 bytes later leaves 3.
7. **With traffic, the worst run can get worse.** It did in 15 of 567 random programs that were padded, each time by one miss. The report shows it.
