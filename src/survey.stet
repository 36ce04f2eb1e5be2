// Puts the steps of the analysis together, for one image, cache and critical path.
import ./batch { Access, Shape }
import ./conflicts { Conflict }
import ./critical { CriticalPath }
import ./flow { Flow }
import ./image { Image }
import ./misses { Misses }

// What's asked about an image. `critical` is the index of the critical path's routine.
pub data Question { shape: Shape, critical: Size }

pub data Survey { flow: Flow, path: CriticalPath, accesses: List<Access>, misses: Misses }

// The critical routine has to be one that can be reached from the entry point.
pub fn Survey.new(program: Image, question: Question) -> Survey {
  flow = Flow.new(program, question.shape.line_words)
  path = CriticalPath.new(flow, question.critical)
  accesses = batch.accesses_of(flow, question.shape)
  counted = misses.count(flow, path, accesses)
  Survey { flow, path, accesses, misses: counted }
}

pub fn Survey.conflicts(self) -> List<Conflict> { conflicts.find(@flow, @path, @misses, @accesses) }
