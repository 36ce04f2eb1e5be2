# Notes

## Open questions
- Should the search offer a move that only fits once the cache's size is taken off it? It doesn't, since it's meant to be otherwise as before: it weighs the sizes that the allowance has room for, and stops when there's no room. Offering them could find a few more moves when the allowance is nearly spent, but would change which layouts `pad` saves.

## Rules that must always hold
1. A fetch is called a certain hit only if its line is present on every path.
2. A fetch is called a certain miss only if its line is absent on every path, and "never fetched" only if no path reaches it.
3. A move is kept only when it lowers the weighted count of possible misses that `analyze` prints.
4. Total padding, with any fill, stays within the allowance.
5. All references follow their targets, so the padded program does what the original did.
6. A damaged image is refused, and is never analyzed or rewritten.
7. Without traffic: in up to ten runs in a row of a critical routine that repeats, no line really misses more often during those runs than its count, whatever runs between them, while each run keeps to README.md's bounds on loops and recursion.
8. With traffic, the count is exactly the misses that the image really has during runs. So `pad` saves either the original, with any fill, or an image that really misses less on that traffic.
9. Traffic changes no verdict, and no replay contradicts one.
10. With `--page`, the code of any image that `pad` saves is a whole number of pages.
11. The fill moves no routine, and changes no verdict and no count of misses.
12. `pad` refuses over the fill only when the unmoved image's fill doesn't fit the allowance.
13. The moves of one `pad` add less than the cache's size before any routine, and no gap that the input came with shrinks.

## Other rules
- Any branch may go either way, and a dispatch may call any entry of its table. Only a replay has register values.
- The processor has no interrupts, so the link handler isn't one, and its cache is empty at reset.
- An instruction has one verdict, for all of its callers, and what it may evict is judged for all of them too. Code that no path reaches is "never fetched", and can't be the critical path.
- The user names one routine, and the critical path is that routine with all that it calls. Its weights come from a replay if there's `--traffic`, and are otherwise estimated from the code's loops.
- The critical routine repeats if some path begins another run of it after one has ended. A recursive call is part of the run that makes it, so the entry point never repeats.
- A dispatch table counts as a routine that calls one of its entries.
- "Fewer conflicts" is judged by the count, and not by pairs of routines. A move may trade one heavy conflict for several light ones. `pad` shows both figures.
- A move puts whole cache lines of padding before a routine, which shifts it and all the later ones. Routines keep their order, and the input's gaps are never closed. So padding can't help a routine that evicts itself, even if aligning it would.
- When a move would bring what this `pad` has put before one routine to the cache's size or more, the cache's size comes off that move. Its row shows the net change, such as -8, and it's judged by the image that results. The bytes saved go back to the allowance. Of two sizes that are as good, the search takes the one that's smaller before anything comes off.
- Total padding includes the gaps that the input already has. An image that's already over the allowance is refused, and padding an image twice can't spend the allowance twice.
- The padded image has to fit in memory, whatever the allowance.
- The search tries a gap at up to `--tries` places, and says if that's why it stopped. The places are just after the first of two rivals, and just before the second. The same input always gives the same layout.
- It starts with a sample of sizes, but weighs every size that fits before it says that no gap helps. That takes a try for each 64 sizes at each place.
- If no move helps, `pad` still succeeds, and writes the image unchanged but for any fill.
- `--out` can't be the input file or the traffic file. If it's standard output, `pad` prints its report on standard error.
- In assembly and in traffic, LF, CR LF and a bare CR each end one line and its comment, in any mix. Messages number the lines that way.
- An image has no checksum, so damage that leaves a valid program isn't noticed.

### With `--page`
- A page is a power of two from 4 to 262144 bytes. The fill is the fewest padding words at the end that make the code whole pages, counting from address 0, with any padding that it already ends in.
- The moves leave room for the fill. `pad` takes the largest total padding within the allowance that makes whole pages. It keeps just the moves, and gives the reason for stopping, that it would with that allowance and no `--page`.
- The fill isn't a move. It's added after the search, even if that keeps none.
- If the unmoved image's fill would go over the allowance, `pad` refuses without searching. The exit code is 1, and the message gives the total padding that it would make, which is the least allowance that's enough.
- When a filled image is read, its fill is a gap like any other. It counts against the allowance, and a later move shifts it and doesn't use it up.

### Without traffic
- A possible miss is a fetch on the critical path that isn't a certain hit. It counts as often as it's expected to run, but a line that nothing in a loop or routine can evict counts once each time that's entered. Any other line of its slot that may miss there is taken to be able to evict it.
- An instruction is between runs if some path fetches it after one run has ended and before another begins. A routine that's only called before the first run and after the last isn't.
- A routine that repeats is weighed as one loop of ten passes, however it's called. Each pass is one run, with the code between runs. A line that nothing in that loop can evict counts once, and any other counts ten times what it would in one run.
- Fetches between runs can evict, but add no misses to the count. A routine that's only between runs is named for what it evicts, and never as a victim. For a conflict's weight, each of its lines that may miss is taken to miss ten times. `pad` tries gaps for these conflicts as for any other.
- A routine's loops come from its own jumps alone, and jumps back to the same place are one loop.
- A recursion is one more loop. The routine where the critical path enters it starts each pass, so all of that routine runs ten times for each entry. Calls back to the start add no weight, though what they fetch can evict. Any recursion that's left without them is nested inside. Every other call weighs as it would without recursion.
- If a loop or a recursion has several ways in, one of them is taken as the start, and it runs ten times for an entry by any of them.
- Loops nested more than nine deep in one routine weigh no more, and no fetch weighs more than a billion, over all the runs that are weighed.
- An eviction is only a conflict if the evicted line is expected to miss more than once. A conflict's weight is an estimate for ranking, and the weights don't add up to the count.
- Each eviction adds to its conflict the evicting line's count, or one less than the evicted line's if that's lower, but no more than either routine's own share of its line. That share is the sum of how often the routine's possible misses in the line are expected to run, over all the runs that are weighed.
- A lower count is enough to keep a move, even if a real run then misses more. A fetch that only misses on a loop's first pass can count for every pass.

### With traffic
- A line of the file that has a port and no value is bad, and so is one with a comma among its numbers. A comment may hold any bytes. A port that the file doesn't name has nothing to deliver.
- A replay starts at the entry point, with registers and data zero and the cache empty. Arithmetic and data addresses wrap at 16 bits, a shift of 16 or more gives 0, and output is discarded.
- It ends at any kind of halt, or at an `in` whose port has nothing left, and that instruction is fetched. That's the reason given even if it's also the last fetch that `--steps` allows. `--steps` without `--traffic` is a bad option.
- A run is from the critical routine's first fetch to the fetch of its `ret`, and an unfinished one counts. A jump back to its first instruction begins no run. Traffic that begins no run is refused.
- Each possible miss weighs as often as it really missed during runs. No estimate is used, and nor are the ten runs.
- A miss during a run adds 1 to a conflict if its line was last evicted after the first run began, which includes by that run's first fetch. The victim is the routine that missed. The evictor is the one whose fetch evicted the line, even between runs.
- A routine of the critical path is "not run" if no run fetched it, even if it was fetched outside the runs.
- With n runs sorted by their misses, the median, 99th percentile and worst are at ranks n/2, 0.99n and n, rounded up. The run that's named is the first that was worst, counting from 1.
- The worst run doesn't decide a move, so padding can make it worse.
- Counts and a run's number have commas, as in 1,000. A port's number doesn't.
