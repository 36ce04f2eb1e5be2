import random
import ./cache
import ./conflicts { Conflict }
import ./emulator
import ./helpers { ReplayCase, assembled, described }
import ./image { Length }

// With lines of one word. The critical routine is f.
fn replayed(source: Str, slots: Length, capture: Str = "", steps: Steps = 1000) -> Replay {
  program = assembled(source)
  critical = program.find_named("f") else panic("the source has a routine f")
  workload = Workload { traffic: Traffic.parse(capture), steps }
  Replay.new(program, Shape { slots, line_words: 1 }, critical, workload)
}

const frames = "routine main|top:|in r0 5|call f|jump top|routine f|nop|ret"

test "the instruction that ends a replay is fetched, and outranks the last step" {
  starved = replayed(frames, 8, "5 1 1", each(11, 12))
  expect starved.stop == :starved(5) and starved.fetches == [3, 2, 2, 2, 2]
  expect replayed(frames, 8, "5 1 1", 10).stop is none

  halting = "routine main|call f|halt|routine f|ret"
  expect replayed(halting, 8, steps: 3).stop == :halted
  expect replayed(halting, 8, steps: 2).stop is none
}

test "a run is from its first fetch to its ret, and counts if it's unfinished" {
  expect replayed(frames, 1, "5 1 1", 2).by_run == []
  expect replayed(frames, 1, "5 1 1", 3).by_run == [1]
  expect replayed(frames, 1, "5 1 1", 7).by_run == [2]
  expect replayed(frames, 1, "5 1 1", 8).by_run == [2, 1]
  expect replayed(frames, 8, "5 1 1").by_run == [2, 0]
}

test "neither a recursive call nor a jump back to the start begins a run" {
  calls = "routine main|call f|call f|halt|routine f|top:|in r0 0"
  expect replayed("{calls}|jnz r0 top|ret", 1, "0 1 1 0 0").by_run == [7, 3]

  // The first run has 11 fetches, but its last three are of the same ret.
  expect replayed("{calls}|jz r0 out|call f|out:|ret", 1, "0 1 1 0 0").by_run == [9, 3]
}

test "a routine that's only fetched outside the runs wasn't run" {
  source =
    "routine main|call g|call f|call g|halt|routine f|jz r0 out|call g|out:|ret|routine g|ret"
  expect replayed(source, 1).was_run == [false, true, false]
}

fn blamed(source: Str, slots: Length) -> Text {
  described(assembled(source), replayed(source, slots).tally.ranked())
}

test "an eviction is blamed from the first run's first fetch on" {
  // With five slots, g and h share the slot of f's first instruction.
  rest = "routine f|nop|call g|ret|routine unused|nop|ret|routine g|ret"
    + "|routine spare|nop|nop|nop|ret|routine h|ret"
  expect blamed("routine main|call g|call f|halt|{rest}", 5) == "f>g 1"
  expect blamed("routine main|call g|call h|call f|halt|{rest}", 5) == ""
}

test "a routine between runs is blamed for what it evicts, but is never a victim" {
  source = "routine main|call f|call g|call f|call g|halt|routine f|ret"
    + "|routine unused|nop|nop|nop|nop|ret|routine g|ret"
  expect blamed(source, 6) == "f<g 1"
}

fn ReplayCase.replay(self) -> Replay { Replay.new(@program, @shape, @critical, @workload) }

fn ReplayCase.emulate(self) -> emulator.Outcome {
  emulator.run_at_most(@program, @shape, @workload.traffic, @workload.steps)
}

// By fetch: whether the critical routine is among those that have been called and haven't returned.
fn ReplayCase.during_runs(self, path: [Int]) -> List<Bool> {
  var callers = List<Size>()
  path.map(address => {
    routine = @program.routine_at(address)
    is_in_run = routine == @critical or callers.has(@critical)
    if @program.code[address].opcode is :call | :dispatch { callers.push(routine) }
    if @program.code[address].opcode is :ret { _ = callers.pop() }
    is_in_run
  })
}

test "the fetches, the misses and the runs are exactly the emulator's" (seed: u64) {
  set_time_limit(120s)
  var rng = random.new(seed)
  case = ReplayCase.random(edit rng)
  (replay, real) = (case.replay(), case.emulate())
  runs = real.missed_by_run(case.program.routines[case.critical])
  expect (replay.stop is none) == (real.ending is :out_of_steps)
  expect replay.by_run == runs.map(missed => Int(missed.size))
  expect replay.total == runs.sum(missed => missed.size)

  (path, missed) = (real.path(), real.missed())
  for address in 0..case.program.code.size {
    expect replay.fetches[address] == path.count(each => each == address)
    expect replay.misses[address] == missed.count(each => each == address)
  }

  var was_run = List.filled(case.program.routines.size, false)
  for step, is_in_run in case.during_runs(path) {
    if is_in_run { was_run[case.program.routine_at(path[step])] = true }
  }

  expect replay.was_run == was_run
}

// Works each conflict out from the path alone, by looking back from every miss in a run.
fn ReplayCase.conflicts(self, path: [Int]) -> List<Conflict> {
  (in_run, lines) = (@during_runs(path), path.map(address => address / @shape.line_words))
  var blames = List<(Size, Size)>()  // An evictor and its victim.
  for step, line in lines {
    loaded = lines[..step].find_last_where(each => each == line) else continue
    later = lines[loaded + 1..step].find_where(each => each % @shape.slots == line % @shape.slots)
    evicted = loaded + 1 + (later else continue)
    if in_run[step] and in_run[..evicted + 1].has(true) {
      blames.push((@program.routine_at(path[evicted]), @program.routine_at(path[step])))
    }
  }

  var found = List<Conflict>()
  for first in 0..@program.routines.size {
    for second in first..@program.routines.size {
      found.push(Conflict {
        first,
        second,
        first_evicts_second: blames.has((first, second)),
        second_evicts_first: blames.has((second, first)),
        weight: blames.count(pair => pair == (first, second) or pair == (second, first)),
      })
    }
  }

  found.filter(each => each.weight > 0).sorted_by(each => -each.weight)
}

test "the conflicts are exactly those of a plain model" (seed: u64) {
  set_time_limit(120s)
  var rng = random.new(seed)
  case = ReplayCase.random(edit rng)
  path = case.emulate().path()
  expect case.replay().tally.ranked() == case.conflicts(path)
}

test "no replay contradicts a verdict" (seed: u64) {
  set_time_limit(120s)
  var rng = random.new(seed)
  case = ReplayCase.random(edit rng)
  replay = case.replay()
  for address, verdict in cache.classify(case.program, case.shape) {
    if verdict is :hit { expect replay.misses[address] == 0 }
    if verdict is :miss { expect replay.misses[address] == replay.fetches[address] }
    if verdict is :unreached { expect replay.fetches[address] == 0 }
  }
}
