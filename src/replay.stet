// Replays traffic through a program and a real cache, and counts what misses.
import ./batch { Shape }
import ./conflicts { Tally }
import ./image { Image }
import ./machine { Machine, Stop }
import ./traffic { Traffic }

pub type Steps = Int where 1 <= it <= 100_000_000, "must be from 1 to 100000000"

// What to replay, and for at most how many fetches.
pub data Workload { traffic: Traffic, steps: Steps }

// A fetch that enters another line or routine. No other fetch can miss, even after a gap of whole
// lines is put before a routine.
pub data Crossing { address: u16, is_in_run: Bool }

pub data Replay {
  stop: Stop? = none,          // This is none if the steps ran out.
  fetches: List<Int>,          // By address, over the whole replay.
  misses: List<Int>,           // The same, for those that missed.
  total: Int = 0,              // The misses during runs of the critical routine.
  by_run: List<Int> = [],      // The same, for each run.
  was_run: List<Bool>,         // By routine: whether any run fetched it.
  tally: Tally = Tally.new(),  // The misses during runs, by who evicted their lines.
  crossings: List<Crossing> = [],
}

// `critical` is the index of a routine.
pub fn Replay.new(program: Image, shape: Shape, critical: Size, workload: Workload) -> Replay {
  var replay = Replay {
    fetches: List.filled(program.code.size, 0),
    misses: List.filled(program.code.size, 0),
    was_run: List.filled(program.routines.size, false),
  }

  routine_of = routines_by_address(program)
  var machine = Machine.new(program, workload.traffic)
  var cached: List<Size?> = List.filled(shape.slots, none)  // By slot.

  // By line: the routine that last evicted it, if that was since the first run began.
  var evictors: List<Size?> = List.filled(program.code.size, none)
  var run_depth: Size? = none      // The depth of calls at which the current run began.
  var place: (Size, Size)? = none  // The routine and line of the last fetch.
  for _ in 0..workload.steps {
    address = machine.address
    routine = routine_of[address]
    if run_depth is some(depth) and machine.depth() < depth { run_depth = none }
    if run_depth is none and routine == critical {
      run_depth = machine.depth()
      replay.by_run.push(0)
    }

    is_in_run = run_depth is not none
    replay.fetches[address] += 1
    if is_in_run { replay.was_run[routine] = true }

    line = shape.line_of(address)
    if replace(edit place, (routine, line)) != (routine, line) {
      replay.crossings.push(Crossing { address: u16(address), is_in_run })
    }

    evicted = replace(edit cached[shape.slot_of(line)], line)
    if evicted != line {
      replay.misses[address] += 1
      if is_in_run {
        replay.total += 1
        replay.by_run[replay.by_run.size - 1] += 1
        if evictors[line] is some(evictor) { replay.tally.add(evictor, routine, 1) }
      }

      if evicted is some(lost) and not replay.by_run.is_empty() { evictors[lost] = routine }
    }

    replay.stop = machine.step()
    if replay.stop is not none { break }
  }

  replay
}

// Padding is never fetched, and is left as 0.
fn routines_by_address(program: Image) -> List<Size> {
  var routine_of = List.filled(program.code.size, Size(0))
  for index, routine in program.routines { routine_of[routine.start..routine.end()].fill(index) }
  routine_of
}
