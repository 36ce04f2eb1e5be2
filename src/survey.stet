// Puts the steps of the analysis together, for one image, cache and critical path.
import ./batch { Access }
import ./cache_shape { Shape }
import ./conflicts { Conflict }
import ./critical { CriticalPath, procedures_on_path }
import ./flow { Flow }
import ./image { Image, Routine }
import ./misses { Misses }
import ./replay { Replay, Workload }

// What's asked about an image. `critical` is the index of the critical path's routine.
pub data Question { shape: Shape, critical: Size, workload: Workload? = none }

// The path is weighed by a replay if the question has a workload, and otherwise by its loops.
pub type Survey = estimated(Estimate) | replayed(Replay)

pub data Estimate { flow: Flow, path: CriticalPath, accesses: List<Access>, misses: Misses }

pub fn Estimate.conflicts(self) -> List<Conflict> {
  conflicts.find(@flow, @path, @misses, @accesses)
}

// The critical routine has to be one that can be reached from the entry point.
pub fn Survey.new(program: Image, question: Question) -> Survey {
  if question.workload is some(workload) {
    return :replayed(Replay.new(program, question.shape, question.critical, workload))
  }

  flow = Flow.new(program, question.shape.line_words)
  path = CriticalPath.new(flow, question.critical)
  accesses = batch.accesses_of(flow, question.shape)
  counted = misses.count(flow, path, accesses)
  :estimated(Estimate { flow, path, accesses, misses: counted })
}

pub fn Survey.replay(self) -> read Replay? {
  if self is :replayed(replay) { replay } else { none }
}

// The weighted count of possible misses.
pub fn Survey.total(self) -> Int {
  match self {
    :estimated(estimate) => estimate.misses.total
    :replayed(replay) => replay.total
  }
}

// Heaviest first.
pub fn Survey.conflicts(self) -> List<Conflict> {
  match self {
    :estimated(estimate) => estimate.conflicts()
    :replayed(replay) => replay.tally.ranked()
  }
}

// The routines of the critical path that none of the replay's runs fetched, in order of address.
// It takes a Flow, so it's no part of Survey.new, which the search calls for each move.
pub fn routines_not_run(program: Image, question: Question, replay: Replay) -> List<Routine> {
  is_on_path = procedures_on_path(Flow.new(program, question.shape.line_words), question.critical)
  var routines = List<Routine>()
  for index, routine in program.routines {
    if is_on_path[index] and not replay.was_run[index] { routines.push(routine) }
  }

  routines
}
