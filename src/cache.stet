// What must and may be in the cache at each instruction, and what that means for its fetch.
part proofs/cache

import ./batch {
  Access, Batch, Touch, accesses_of, are_accesses_of, each_batch, is_access_of, is_sorted,
  is_touch_of,
}
import ./cache_shape { Shape }
import ./effect { Effect, Lane }
import ./flow { Flow }
import ./flow_check { follows }
import ./image { Image }
import ./isa { Address }
import ./paths { is_cached, leads_to }
import ./solver { Solver, Watch, no_path_is_missed, touched }

pub table Verdict | label: Str {
  hit             | "certain hit"
  miss            | "certain miss"
  unknown         | "unknown"
  unreached       | "never fetched"
}

// `state` is the effect of the paths from reset to the fetch, and `own` is the lane of its line.
fn verdict_for(state: Effect, own: u64) -> Verdict {
  claim (result is :hit) == (state.evicts & own == 0)
  claim if result is :miss { state.loads & own == 0 }

  if state.evicts & own == 0 { :hit } else if state.loads & own == 0 { :miss } else { :unknown }
}

// Returns the verdict on each node's fetch. It's only worked out for the wanted accesses and any
// others in the same lines, and the rest are left as unknown.
pub fn verdicts_by_node(
  flow: Flow,
  accesses: [Access],
  is_wanted: fn(Access) -> Bool,
) -> List<Verdict> {
  claim result.size == flow.nodes.size
  claim every node, verdict in result { is_sound(flow, accesses, node, verdict) }

  var verdicts = List.filled(flow.nodes.size, Verdict.unknown), solver = Solver.new(flow)
  each_batch(accesses, is_wanted, batch => {
    invariant solver.is_for(flow) and verdicts.size == flow.nodes.size
    invariant every node, verdict in verdicts { is_sound(flow, accesses, node, verdict) }

    solver.solve(batch.touches)
    for touch in batch.touches {
      invariant every node, verdict in verdicts { is_sound(flow, accesses, node, verdict) }

      if touch.own == 0 { continue }
      state = solver.before(touch.node)
      proof verdict_is_sound(solver, flow, accesses, batch, touch, state)
      verdicts[touch.node] = verdict_for(state, touch.own)
    }
  })

  verdicts
}

// Whether no path to the address contradicts the verdict.
pub spec fn holds(verdict: Verdict, program: Image, shape: Shape, address: Address) -> Bool {
  every path: List<Address> {
    if leads_to(program, path, address) {
      match verdict {
        :hit => is_cached(shape, path, address / shape.line_words)
        :miss => not is_cached(shape, path, address / shape.line_words)
        :unknown => true
        :unreached => false
      }
    }
  }
}

// Returns the verdict for each address of the code.
pub fn classify(program: Image, shape: Shape) -> List<Verdict> {
  // A certain hit is present on every path, a certain miss on none, and no path reaches code that's
  // called never fetched.
  claim result.size == program.code.size
  claim every address, verdict in result { holds(verdict, program, shape, address) }

  flow = Flow.new(program, shape.line_words)
  accesses = accesses_of(flow, shape)
  by_node = verdicts_by_node(flow, accesses, _ => true)

  var verdicts = List<Verdict>()
  for address, fetcher in flow.node_at {
    invariant verdicts.size == address

    verdict = match fetcher {
      some(node) if flow.is_reached[node] => {
        // The rest of a stretch is in the line that was just fetched.
        if flow_check.begins_at(flow, node, address) { by_node[node] } else { :hit }
      }
      else => :unreached
    }

    proof flow_decides_the_rest(flow, program, shape, address)
    prove holds(verdict, program, shape, address)
    verdicts.push(verdict)
  }

  verdicts
}

// A line that's present on some path. If it's certain, it's present on every path.
pub data Resident { line: Size, is_certain: Bool }

pub spec fn is_always_cached(program: Image, shape: Shape, address: Address, line: Size) -> Bool {
  every path: List<Address> {
    if leads_to(program, path, address) { is_cached(shape, path, line) }
  }
}

// Returns the lines that may be cached just before an address is fetched, sorted by slot and then
// by line, or none if it never is.
pub fn residents_at(program: Image, shape: Shape, address: Address) -> List<Resident>? {
  // A line that must be cached is present on every path.
  claim if result is some(residents) {
    every resident in residents {
      if resident.is_certain { is_always_cached(program, shape, address, resident.line) }
    }
  } else {
    holds(:unreached, program, shape, address)
  }

  flow = Flow.new(program, shape.line_words)
  proof flow_decides_the_rest(flow, program, shape, address)
  some(some(node)) = flow.node_at.get(address) else return none
  if not flow.is_reached[node] { return none }
  is_first = flow_check.begins_at(flow, node, address)

  accesses = accesses_of(flow, shape)
  var solver = Solver.new(flow), residents = List<Resident>()
  each_batch(
    accesses,
    _ => true,
    batch => {
      invariant solver.is_for(flow)
      invariant every resident in residents {
        if resident.is_certain { is_always_cached(program, shape, address, resident.line) }
      }

      // An empty touch involves the node's procedure. A real one comes later, and replaces it.
      empty = Touch { node, own: 0, rivals: 0 }
      solver.solve([empty] + batch.touches)
      prove solver.fetches_by(batch.touches) by {
        prove every index in 0..flow.nodes.size {
          touched([empty] + batch.touches, index) == touched(batch.touches, index)
        } by {
          an_empty_touch_does_nothing(empty, batch.touches, index)
        }
      }

      state = if is_first { solver.before(node) } else { solver.after_fetch(node) }
      for lane, line in batch.lines {
        invariant every resident in residents {
          if resident.is_certain { is_always_cached(program, shape, address, resident.line) }
        }

        proof state_has_every_path(
          solver, program, shape, flow, accesses, batch, lane, state, address,
        )
        if (state.loads >> lane) & 1 == 1 {
          residents.push(Resident { line, is_certain: (state.evicts >> lane) & 1 == 0 })
        }
      }
    },
  )

  residents
}
