// Replays traffic through a program and a real cache, and counts what misses.
import ./cache { holds }
import ./cache_shape { Shape }
import ./conflicts { Tally }
import ./image { Image, Routine }
import ./isa { Address }
import ./machine { Machine, Stop }
import ./paths { is_cached, leads_to, misses_during_runs, stack_after }
import ./traffic { Traffic }

pub type Steps = Int where 1 <= it <= 100_000_000, "must be from 1 to 100000000"

// What to replay, and for at most how many fetches.
pub data Workload { traffic: Traffic, steps: Steps }

// A fetch that enters another line or routine. No other fetch can miss, even after a gap of whole
// lines is put before a routine.
pub data Crossing { address: u16, is_in_run: Bool }

pub data Replay {
  stop: Stop? = none,          // This is none if the steps ran out.
  fetches: List<Int>,          // By address, over the whole replay.
  misses: List<Int>,           // The same, for those that missed.
  total: Int = 0,              // The misses during runs of the critical routine.
  by_run: List<Int> = [],      // The same, for each run.
  was_run: List<Bool>,         // By routine: whether any run fetched it.
  tally: Tally = Tally.new(),  // The misses during runs, by who evicted their lines.
  crossings: List<Crossing> = [],
  path: ProofOnly<List<Address>> = proof_only([]),  // All that was fetched.
}

// `critical` is the index of a routine.
pub fn Replay.new(program: Image, shape: Shape, critical: Size, workload: Workload) -> Replay {
  // What's replayed is a path of the program, and the total is just its misses during runs.
  claim result.path.last() is some(last)
    and leads_to(program, result.path[..result.path.size - 1], last)
  claim critical < program.routines.size
    and result.total == misses_during_runs(program, shape, program.routines[critical], result.path)

  // No verdict that `cache.classify` can give is contradicted.
  claim result.bears_out_verdicts(program, shape)

  var replay = Replay {
    fetches: List.filled(program.code.size, 0),
    misses: List.filled(program.code.size, 0),
    was_run: List.filled(program.routines.size, false),
  }

  (watched, routine_of) = (program.routines[critical], routines_by_address(program))
  var machine = Machine.new(program, workload.traffic)
  var cached: List<Size?> = List.filled(shape.slots, none)  // By slot.

  // By line: the routine that last evicted it, if that was since the first run began.
  var evictors: List<Size?> = List.filled(program.code.size, none)
  var run_depth: Size? = none      // The depth of calls at which the current run began.
  var place: (Size, Size)? = none  // The routine and line of the last fetch.
  for done in 0..workload.steps {
    invariant identical(machine.program, program)
      and replay.path == machine.path
      and replay.path.size == done
    invariant cached.size == shape.slots and every line: Size {
      is_cached(shape, replay.path, line) == (cached[line % shape.slots] == line)
    }

    invariant is_outermost_call(watched, stack_after(program, replay.path), run_depth)

    address = machine.address
    (routine, line) = (routine_of[address], shape.line_of(address))

    // A run goes on while one of its calls does, and otherwise while it's in its own routine.
    if run_depth is not some(depth) or machine.depth() <= depth {
      if run_depth is none and watched.contains(address) { replay.by_run.push(0) }
      run_depth = if watched.contains(address) { machine.depth() } else { none }
    }

    is_in_run = run_depth is not none
    replay.fetches[address] += 1
    replay.path = proof_only(replay.path + [address])
    if is_in_run { replay.was_run[routine] = true }
    if replace(edit place, (routine, line)) != (routine, line) {
      replay.crossings.push(Crossing { address: u16(address), is_in_run })
    }

    evicted = replace(edit cached[shape.slot_of(line)], line)
    if evicted != line {
      replay.misses[address] += 1
      if is_in_run {
        replay.total += 1
        replay.by_run[replay.by_run.size - 1] += 1
        if evictors[line] is some(evictor) { replay.tally.add(evictor, routine, 1) }
      }

      if evicted is some(lost) and not replay.by_run.is_empty() { evictors[lost] = routine }
    }

    replay.stop = machine.step()
    if replay.stop is not none { break }
  }

  replay
}

// Whether `depth` is the index of the first return address that leads back into the routine. If
// there's no such address, it has to be none or past the end of the stack.
spec fn is_outermost_call(routine: Routine, stack: [Size], depth: Size?) -> Bool {
  first = depth else stack.size
  (first >= stack.size or routine.contains(stack[first] - 1))
    and every index in 0..min(first, stack.size) { not routine.contains(stack[index] - 1) }
}

// Whether the counts at each address agree with any verdict that holds there.
pub spec fn Replay.bears_out_verdicts(self, program: Image, shape: Shape) -> Bool {
  @fetches.size == program.code.size
    and @misses.size == program.code.size
    and every address in 0..program.code.size {
      (if holds(:hit, program, shape, address) { @misses[address] == 0 })
        and (if holds(:miss, program, shape, address) { @misses[address] == @fetches[address] })
        and (if holds(:unreached, program, shape, address) { @fetches[address] == 0 })
    }
}

// Padding is never fetched, and is left as 0.
fn routines_by_address(program: Image) -> List<Size> {
  var routine_of = List.filled(program.code.size, Size(0))
  for index, routine in program.routines { routine_of[routine.start..routine.end()].fill(index) }
  routine_of
}
