// Puts the steps of the analysis together, for one image, cache and critical path.
import ./batch { Access, Shape }
import ./conflicts { Conflict }
import ./critical { CriticalPath }
import ./flow { Flow }
import ./image { Image }
import ./misses { Misses }

// What's asked about an image. `critical` is the index of the critical path's routine.
pub data Question { shape: Shape, critical: Size }

pub data Survey { flow: Flow, path: CriticalPath, accesses: List<Access>, misses: Misses }

// The critical routine can't be reached from the entry point.
pub data NeverCalled {}

pub fn Survey.new(program: Image, question: Question) -> Survey fails NeverCalled {
  flow = Flow.new(program, question.shape.line_words)
  if not flow.is_reached[flow.procedures[question.critical].entry] { fail NeverCalled {} }

  path = CriticalPath.new(flow, question.critical)
  accesses = batch.accesses_of(flow, question.shape)
  counted = misses.count(flow, path, accesses)
  Survey { flow, path, accesses, misses: counted }
}

pub fn Survey.conflicts(self) -> List<Conflict> { conflicts.find(@flow, @misses, @accesses) }
