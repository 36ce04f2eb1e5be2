// Follows paths whose runs keep to README.md's bounds on loops and recursion, through a real cache.
// It uses none of the analyzer's code, and no weights.
import random { Rng }
import ./count_model { Callee, Loop, Paths, Place }
import ./helpers { assembled }
import ./image { Image }

const most_passes = 10
const most_runs = 10

// These have every possible start, so a run has to keep to the bounds whichever is taken.
type Bounds { paths: Paths, root: Callee, loops: List<Loop> = [], recursions: List<Loop> = [] }

// A call that hasn't returned yet. The maps are by index in Bounds.
type Frame {
  place: Place,
  is_in_run: Bool,
  passes: Map<Size, Int> = Map(),  // Of each loop, since this call last entered it.
  starts: Map<Size, Int> = Map(),  // Of each recursion that this call entered.
}

type Walk {
  stack: List<Frame> = [],
  runs: Int = 0,
  cached: Map<Int, Int> = Map(),  // By slot.
  misses: Map<Int, Int> = Map(),  // By line, during runs.
}

// Returns the most that each line missed in the first ten runs, on any path that was tried. Each
// branch has a favorite way, which it mostly takes until that would break a bound, so loops and
// recursions often make all their passes.
pub fn most_misses(
  edit rng: Rng,
  program: Image,
  slots: Size,
  line_words: Size,
  critical: Size,
) -> Map<Int, Int> {
  var bounds = Bounds { paths: Paths.new(program, 1, program.code.size), root: :routine(critical) }
  for nesting in bounds.paths.nestings(bounds.root) {
    for each in nesting.loops { bounds.loops.push_unique(each) }
    for each in nesting.recursions { bounds.recursions.push_unique(each) }
  }

  var most = Map<Int, Int>(), favorites = Map<Place, Int>(), pending = List<Walk>()
  if bounds.call(Walk {}, :routine(program.routine_at(program.entry))) is some(first) {
    pending.push(first)
  }

  loyalty = [4, 30, 1000][rng.below(3)]
  for _ in 0..3000 {
    var walk = pending.pop() else break
    place = walk.stack[walk.stack.size - 1].place
    if place is :instruction(address) {
      line = address / line_words
      walk.fetch(line, line % slots)
      most[line] = max(most.get(line) else 0, walk.misses.get(line) else 0)
    }

    var ways = bounds.steps(walk)
    if ways.size > 1 {
      favorite = favorites.get_or_insert(place, rng.below(60))
      chosen = if rng.below(loyalty) == 0 { rng.below(60) } else { favorite }
      ways.swap(chosen % ways.size, ways.size - 1)
    }

    pending.append(ways)
  }

  most
}

fn Walk.fetch(edit self, line: Int, slot: Int) {
  if @cached.get(slot) != line and @stack[@stack.size - 1].is_in_run { @misses.increment(line) }
  @cached[slot] = line
}

// The walks that are one step longer, and still keep to the bounds.
fn Bounds.steps(self, take walk: Walk) -> List<Walk> {
  place = walk.stack[walk.stack.size - 1].place
  if @paths.callee(place) is some(callee) { return [@call(walk, callee) else return []] }
  if place is :end(_) { _ = walk.stack.pop() }
  from = walk.stack.last()?.place else return []
  @paths.onward(from).filter_map(next => @go_to(walk, next))
}

// A pass begins when a loop is entered, anywhere, and each time it goes back to its start.
fn Bounds.go_to(self, take walk: Walk, next: Place) -> Walk? {
  edit frame = walk.stack[walk.stack.size - 1]
  for index, each in @loops {
    if not frame.is_in_run or not each.members.has(next) { continue }
    if not each.members.has(frame.place) {
      frame.passes[index] = 1
    } else if next == each.start {
      if frame.passes[index] == most_passes { return none }
      frame.passes.increment(index)
    }
  }

  frame.place = next
  walk
}

// A call of a recursion's start counts toward the latest entry to it that hasn't returned.
fn Bounds.call(self, take walk: Walk, callee: Callee) -> Walk? {
  caller = walk.stack.last_where(frame => frame.is_in_run)?.place
  if caller is none and callee == @root { walk.runs += 1 }
  if walk.runs > most_runs { return none }

  // The new frame begins at a place that's in no loop.
  is_in_run = caller is not none or callee == @root
  walk.stack.push(Frame { place: :end(callee), is_in_run })

  first = @paths.start(callee)
  for index, each in @recursions {
    if not is_in_run or not each.members.has(first) { continue }
    if caller is not some(site) or not each.members.has(@paths.start(@paths.owner(site))) {
      walk.stack[walk.stack.size - 1].starts[index] = 0
    }

    if first != each.start { continue }
    edit entry = walk.stack.last_where(frame => frame.starts.has(index))
      else panic("a recursion is entered before it's started")
    if entry.starts[index] == most_passes { return none }
    entry.starts.increment(index)
  }

  @go_to(walk, first)
}

test "a walk makes all the passes and calls that the bounds allow, and no more" {
  program = assembled("routine main|call f|halt|routine f|jz r0 top|call f|top:|nop|jnz r0 top|ret")
  var most = List.filled(program.code.size, 0)
  for seed in 0..40 {
    var rng = random.new(u64(seed))
    for line, times in most_misses(edit rng, program, 1, 1, 1) {
      most[line] = max(most[line], times)
    }
  }

  expect most == [0, 0, 10, 10, 100, 100, 10]
}
