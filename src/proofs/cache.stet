// Joins the proofs about the flow, the batches and the solver into one about the verdicts.
part of cache

// The verdict holds at the node's first instruction, if the flow and the accesses are a program's.
pub spec fn is_sound(flow: Flow, accesses: [Access], node: Size, verdict: Verdict) -> Bool {
  opaque

  claim if verdict is :unknown { result }

  every program: Image {
    every shape: Shape {
      if is_analysis_of(program, shape, flow, accesses)
          and flow.nodes.get(node)?.stretch is some(stretch)
          and flow_check.begins_at(flow, node, stretch.start) {
        holds(verdict, program, shape, stretch.start)
      }
    }
  }
}

pub spec fn is_analysis_of(program: Image, shape: Shape, flow: Flow, accesses: [Access]) -> Bool {
  follows(flow, program, shape.line_words)
    and is_sorted(accesses)
    and are_accesses_of(accesses, flow, shape)
}

proof fn node_is_tracked(
  flow: Flow,
  shape: Shape,
  accesses: [Access],
  batch: Batch,
  lane: Lane,
  node: Size,
  present: Bool,
) {
  require are_accesses_of(accesses, flow, shape), batch.is_right(accesses), lane < batch.lines.size
  require node < flow.nodes.size, flow.is_reached[node]

  spec watch = Watch { shape, line: batch.lines[lane], lane }
  claim effect.can_take(
    touched(batch.touches, node),
    lane,
    present,
    watch.after(flow.nodes[node], present),
  )

  prove is_access_of(batch.samples[lane], flow, shape)
}

proof fn lane_is_tracked(
  solver: Solver,
  flow: Flow,
  shape: Shape,
  accesses: [Access],
  batch: Batch,
  lane: Lane,
) {
  require are_accesses_of(accesses, flow, shape), batch.is_right(accesses), lane < batch.lines.size
  require solver.is_for(flow), solver.fetches_by(batch.touches)

  spec watch = Watch { shape, line: batch.lines[lane], lane }
  claim solver.tracks(watch)

  prove every node in 0..flow.nodes.size {
    if flow.is_reached[node] {
      effect.can_take(
        touched(batch.touches, node),
        lane,
        false,
        watch.after(flow.nodes[node], false),
      )
        and effect.can_take(
          touched(batch.touches, node),
          lane,
          true,
          watch.after(flow.nodes[node], true),
        )
    }
  } by {
    // The line is absent before the fetch, or it's present.
    node_is_tracked(flow, shape, accesses, batch, lane, node, false)
    node_is_tracked(flow, shape, accesses, batch, lane, node, true)
  }
}

proof fn an_empty_touch_does_nothing(empty: Touch, touches: [Touch], node: Int) {
  require empty.own == 0, empty.rivals == 0
  decreases touches.size
  claim touched([empty] + touches, node) == touched(touches, node)

  if touches.size > 0 {
    an_empty_touch_does_nothing(empty, touches[..touches.size - 1], node)
  }
}

proof fn state_has_every_path(
  solver: Solver,
  program: Image,
  shape: Shape,
  flow: Flow,
  accesses: [Access],
  batch: Batch,
  lane: Lane,
  state: Effect,
  address: Address,
) {
  require is_analysis_of(program, shape, flow, accesses), batch.is_right(accesses)
  require solver.is_for(flow), solver.is_solved(), solver.fetches_by(batch.touches)
  require lane < batch.lines.size, solver.state_at(address) == state

  spec watch = Watch { shape, line: batch.lines[lane], lane }
  claim every path: List<Address> {
    if leads_to(program, path, address) {
      effect.has(if is_cached(shape, path, watch.line) { state.loads } else { state.evicts }, lane)
    }
  } by {
    lane_is_tracked(solver, flow, shape, accesses, batch, lane)
    no_path_is_missed(solver, flow, program, watch, path, address)
  }
}

proof fn verdict_holds(
  solver: Solver,
  program: Image,
  shape: Shape,
  flow: Flow,
  accesses: [Access],
  batch: Batch,
  touch: Touch,
  state: Effect,
  address: Address,
) {
  require is_analysis_of(program, shape, flow, accesses), batch.is_right(accesses)
  require solver.is_for(flow), solver.is_solved(), solver.fetches_by(batch.touches)
  require batch.touches.has(touch), touch.own != 0
  require flow_check.begins_at(flow, touch.node, address), solver.state_at(address) == state
  claim holds(verdict_for(state, touch.own), program, shape, address)

  lane = touch.own.trailing_zeros()
  prove lane < batch.lines.size and batch.lines[lane] == address / shape.line_words
  state_has_every_path(solver, program, shape, flow, accesses, batch, lane, state, address)
}

proof fn verdict_is_sound(
  solver: Solver,
  flow: Flow,
  accesses: [Access],
  batch: Batch,
  touch: Touch,
  state: Effect,
) {
  require if is_sorted(accesses) { batch.is_right(accesses) }
  require solver.is_for(flow), solver.is_solved(), solver.fetches_by(batch.touches)
  require batch.touches.has(touch), touch.own != 0
  require every address: Address {
    if flow_check.begins_at(flow, touch.node, address) { solver.state_at(address) == state }
  }

  claim is_sound(flow, accesses, touch.node, verdict_for(state, touch.own))

  prove every program: Image {
    every shape: Shape {
      if is_analysis_of(program, shape, flow, accesses)
          and flow.nodes.get(touch.node)?.stretch is some(stretch)
          and flow_check.begins_at(flow, touch.node, stretch.start) {
        holds(verdict_for(state, touch.own), program, shape, stretch.start)
      }
    }
  } by {
    if flow.nodes.get(touch.node)?.stretch is some(stretch) {
      verdict_holds(solver, program, shape, flow, accesses, batch, touch, state, stretch.start)
    }
  }
}

// The flow alone shows that code is never fetched, or that it's in the line that was just fetched.
proof fn flow_decides_the_rest(flow: Flow, program: Image, shape: Shape, address: Address) {
  require follows(flow, program, shape.line_words)
  claim if flow.node_at.get(address) is some(some(node)) and flow.is_reached.get(node) == true {
    flow_check.begins_at(flow, node, address) or holds(:hit, program, shape, address)
  } else {
    holds(:unreached, program, shape, address)
  }

  prove every path: List<Address> {
    if leads_to(program, path, address) {
      flow_check.is_on_flow(flow, paths.stack_after(program, path), address)
        and (flow_check.starts_node(flow, address)
          or is_cached(shape, path, address / shape.line_words))
    }
  } by {
    flow_check.paths_stay_on_reached_nodes(flow, program, shape.line_words, path, address)
  }
}
