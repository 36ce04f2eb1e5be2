# Notes

## Rules that must always hold
1. A fetch is called a certain hit only if its line is present on every path, a certain miss only if it's absent on every path, and "never fetched" only if no path reaches it.
2. Traffic changes no verdict, and no replay contradicts one.
3. Without traffic: in up to ten runs in a row of a critical routine that repeats, no line really misses more often during those runs than its count, whatever runs between them, while each run keeps to README.md's bounds on loops and recursion.
4. With traffic, the count is exactly the misses that the image really has during runs.
5. A move is kept only when it lowers the weighted count of possible misses that `analyze` prints. So with traffic, `pad` saves either the original, with any fill, or an image that really misses less on that traffic.
6. Total padding stays within the allowance, counting the gaps that the input came with and any fill. `pad` refuses over the allowance only when even the unmoved image, with any fill, doesn't fit it.
7. The moves of one `pad` add less than the cache's size before any routine, and no gap that the input came with shrinks.
8. With `--page`, the code of any image that `pad` saves is a whole number of pages. The fill moves no routine, and changes no verdict and no count of misses.
9. All references follow their targets, so the padded program does what the original did.
10. An image that isn't a valid program is refused, and is never analyzed or rewritten.

## Other rules
These add to the rules in SPEC.md and README.md.

### Paths and runs
- The processor has no interrupts, so the link handler isn't one.
- A dispatch table counts as a routine that calls one of its entries. That may be any of them, since only a replay has register values.
- An instruction has one verdict, for all of its callers, and what it may evict is judged for all of them too.
- A routine that no path reaches can't be the critical routine.
- A run is from the critical routine's first fetch to the fetch of its `ret`. Neither a recursive call nor a jump back to its first instruction begins another, so the entry point never repeats.

### Files
- In assembly and in traffic, LF, CR LF and a bare CR each end one line and its comment, in any mix. Messages number the lines that way.
- A line of traffic that has a port and no value is bad, and so is one with a comma among its numbers. Its comment may hold any bytes.
- `--out` can't be the input file or the traffic file. If it's standard output, `pad` prints its report on standard error.

### Padding
- A move puts whole cache lines of padding before a routine, which shifts it and all the later ones. Routines keep their order. So padding can't help a routine that evicts itself, even if aligning it would.
- Only the count decides a move. It may trade one heavy conflict for several light ones, or make a replay's worst run worse.
- The padded image has to fit in memory, whatever the allowance.
- When the cache's size comes off a move, those bytes go back to the allowance. Of two sizes that are as good, the search takes the one that's smaller before anything comes off.
- The search tries a gap at up to `--tries` places, and says if that's why it stopped. It starts with a sample of sizes, and later weighs every size that fits, which takes a try for each 64 sizes at each place.
- The same input always gives the same layout.
- If no move helps, `pad` still succeeds, and writes the image unchanged but for any fill.
- When a filled image is read, its fill is a gap like any other. It counts toward the next fill's pages, and a later move shifts it and doesn't use it up.

### Without traffic
- A possible miss is a fetch on the critical path that isn't a certain hit. It counts as often as it's expected to run, so one that only misses on a loop's first pass can count for every pass.
- But a line that nothing in a loop or routine can evict counts once each time that's entered. Any other line of its slot that may miss there is taken to be able to evict it.
- An instruction is between runs if some path fetches it after one run has ended and before another begins. A routine that's only called before the first run and after the last isn't.
- The ten runs of a routine that repeats are weighed as one loop, however it's called. Each pass is one run, with the code between runs. A line that nothing in that loop can evict counts once, and any other counts ten times what it would in one run.
- A routine that's only between runs is never named as a victim. For a conflict's weight, each of its lines that may miss is taken to miss ten times. `pad` tries gaps for these conflicts as for any other.
- A recursion is one more loop, around its routines' own. All of the routine at its start runs ten times for each entry. Calls back to the start add no weight, though what they fetch can evict. Every other call weighs as it would without recursion.
- If a loop or a recursion has several ways in, one of them is taken as the start, and it runs ten times for an entry by any of them.
- Loops nested more than nine deep in one routine weigh no more. A fetch's limit of a billion is over all the runs that are weighed.
- An eviction is only a conflict if the evicted line is expected to miss more than once. A conflict's weight is an estimate for ranking, and the weights don't add up to the count.
- Each eviction adds to its conflict the evicting line's count, or one less than the evicted line's if that's lower, but no more than either routine's own share of its line. That share is the sum of how often the routine's possible misses in the line are expected to run, over all the runs that are weighed.

### With traffic
- A replay starts at the entry point, and its output is discarded. A port that the file doesn't name has nothing to deliver.
- The instruction that halts, or finds its port empty, is fetched. That's the reason given for the end, even if it's also the last fetch that `--steps` allows.
- `--steps` without `--traffic` is a bad option.
- An unfinished run counts. Traffic that begins no run is refused.
- A miss during a run adds 1 to a conflict if its line was last evicted after the first run began, which includes by that run's first fetch. The victim is the routine that missed. The evictor is the one whose fetch evicted the line, even between runs.
- A routine of the critical path that was only fetched outside the runs is "not run".
- With n runs sorted by their misses, the median, 99th percentile and worst are at ranks n/2, 0.99n and n, rounded up. The run that's named is the first that was worst, counting from 1.
- Counts and a run's number have commas, as in 1,000. A port's number doesn't.
