// What must and may be in the cache at each instruction, and what that means for its fetch.
import ./batch { Access, Shape, Touch }
import ./effect { Effect }
import ./flow { Flow }
import ./isa { Address }
import ./solver { Solver }

pub table Verdict | label: Str {
  hit             | "certain hit"
  miss            | "certain miss"
  unknown         | "unknown"
  unreached       | "never fetched"
}

// `state` is the effect of the paths from reset to the fetch, and `own` is the lane of its line.
fn verdict_for(state: Effect, own: u64) -> Verdict {
  claim (result is :hit) == (state.evicts & own == 0)
  claim if result is :miss { state.loads & own == 0 }

  if state.evicts & own == 0 { :hit } else if state.loads & own == 0 { :miss } else { :unknown }
}

// Gives the verdict on each wanted access, and on any others in the same lines.
pub fn each_verdict(
  flow: Flow,
  accesses: [Access],
  is_wanted: fn(Access) -> Bool,
  visit: fn(Size, Verdict),
) {
  var solver = Solver.new(flow)
  batch.each_batch(accesses, is_wanted, lanes => {
    solver.solve(lanes.touches)
    for touch in lanes.touches {
      if touch.own != 0 {
        visit(touch.node, verdict_for(solver.before(touch.node), touch.own))
      }
    }
  })
}

// Returns the verdict for each address of the code, which has `size` words.
pub fn classify(flow: Flow, shape: Shape, size: Size) -> List<Verdict> {
  var verdicts = List.filled(size, Verdict.unreached)
  each_verdict(
    flow,
    batch.accesses_of(flow, shape),
    _ => true,
    (node, verdict) => {
      run = flow.nodes[node].run else panic("an access is a node with a run")
      verdicts[run.start] = verdict

      // The rest of the run is in the line that was just fetched.
      verdicts[run.start + 1..run.start + run.size].fill(:hit)
    },
  )

  verdicts
}

// A line that's present on some path. If it's certain, it's present on every path.
pub data Resident { line: Size, is_certain: Bool }

// Returns the lines that may be cached just before an address is fetched, sorted by slot and then
// by line, or none if it never is.
pub fn residents_at(flow: Flow, shape: Shape, address: Address) -> List<Resident>? {
  node = try flow.nodes.find_where(each => {
    each.run is some(run) and run.start <= address < run.start + run.size
  })

  if not flow.is_reached[node] { return none }
  is_first = flow.nodes[node].run?.start == address

  var solver = Solver.new(flow), residents = List<Resident>()
  batch.each_batch(
    batch.accesses_of(flow, shape),
    _ => true,
    lanes => {
      // An empty touch involves the node's procedure. A real one comes later, and replaces it.
      solver.solve([Touch { node, own: 0, rivals: 0 }] + lanes.touches)
      state = if is_first { solver.before(node) } else { solver.after_fetch(node) }
      for lane, line in lanes.lines {
        if (state.loads >> lane) & 1 == 1 {
          residents.push(Resident { line, is_certain: (state.evicts >> lane) & 1 == 0 })
        }
      }
    },
  )

  residents
}
