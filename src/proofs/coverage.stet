// Why a solution covers every path of the program, with any depth of recursion.
//
// The proof follows one line along a path. At each address it knows `entered`, which is whether the
// line was present when the running call began, and `present`, which is whether it is now.
part of solver

// A line, and the lane that it has in the batch.
pub data Watch { shape: Shape, line: Size, lane: Lane }

// Whether the line is present after a node's fetch.
pub spec fn Watch.after(self, node: Node, present: Bool) -> Bool {
  stretch = node.stretch else return present
  fetched = stretch.start / @shape.line_words
  if fetched % @shape.slots == @line % @shape.slots { fetched == @line } else { present }
}

// Each reached node's fetch does to the lane what it really does to the line.
pub spec fn Solver.tracks(self, watch: Watch) -> Bool {
  every index, node in @flow.nodes {
    if @flow.is_reached[index] {
      can_take(@fetches[index], watch.lane, false, watch.after(node, false))
        and can_take(@fetches[index], watch.lane, true, watch.after(node, true))
    }
  }
}

spec fn Solver.has_before(self, watch: Watch, index: Size, entered: Bool, present: Bool) -> Bool {
  node = @flow.nodes.get(index) else return false
  @flow.is_reached[index]
    and if @is_involved[node.procedure] {
      can_take(@at_entry[node.procedure], watch.lane, false, entered)
        and can_take(@within[index], watch.lane, entered, present)
    } else {
      entered == present
    }
}

spec fn Solver.has_after_fetch(
  self,
  watch: Watch,
  index: Size,
  entered: Bool,
  present: Bool,
) -> Bool {
  node = @flow.nodes.get(index) else return false
  (@has_before(watch, index, entered, false) and present == watch.after(node, false))
    or (@has_before(watch, index, entered, true) and present == watch.after(node, true))
}

proof fn fetch_is_covered(solver: Solver, watch: Watch, index: Size, entered: Bool, present: Bool) {
  require solver.tracks(watch), solver.has_after_fetch(watch, index, entered, present)

  spec procedure = solver.flow.nodes[index].procedure
  claim index < solver.flow.nodes.size and solver.flow.is_reached[index]
  claim if solver.is_involved[procedure] {
    solver.within[index] != no_paths
      and solver.at_entry[procedure] != no_paths
      and can_take(solver.within[index].then(solver.fetches[index]), watch.lane, entered, present)
      and can_take(
        solver.at_entry[procedure].then(solver.within[index]).then(solver.fetches[index]),
        watch.lane,
        false,
        present,
      )
  } else {
    entered == present
  }
}

proof fn step_is_covered(
  solver: Solver,
  watch: Watch,
  from: Size,
  to: Size,
  entered: Bool,
  present: Bool,
) {
  require solver.is_solved(),
    solver.tracks(watch),
    solver.has_after_fetch(watch, from, entered, present)
  require flow_check.steps(solver.flow, from, to), solver.flow.nodes[from].callee is none
  claim solver.has_before(watch, to, entered, present)

  fetch_is_covered(solver, watch, from, entered, present)
  if solver.is_involved[solver.flow.nodes[from].procedure] {
    // The solver passed this node's paths along the edge.
    prove solver.has_passed_on(from)
    effect.includes_keeps_every_path(
      solver.within[to],
      solver.after(from),
      watch.lane,
      entered,
      present,
    )
  }
}

proof fn call_is_covered(
  solver: Solver,
  watch: Watch,
  site: Size,
  callee: Size,
  entered: Bool,
  present: Bool,
) {
  require solver.is_solved(),
    solver.tracks(watch),
    solver.has_after_fetch(watch, site, entered, present)
  require solver.flow.nodes[site].callee == callee

  spec entry = solver.flow.procedures[callee].entry

  require solver.flow.is_reached[entry]

  claim solver.has_before(watch, entry, present, present)

  fetch_is_covered(solver, watch, site, entered, present)
  if solver.is_involved[callee] {
    // The callee's entry has this call's state, and its own paths start with the empty one.
    prove solver.has_passed_in(site)
    effect.includes_keeps_every_path(solver.within[entry], nothing, watch.lane, present, present)
  }
}

proof fn return_is_covered(
  solver: Solver,
  watch: Watch,
  site: Size,
  callee: Size,
  to: Size,
  entered: Bool,
  called: Bool,
  returned: Bool,
) {
  require solver.is_solved(),
    solver.tracks(watch),
    solver.has_after_fetch(watch, site, entered, called)
  require solver.flow.nodes[site].callee == callee

  spec exit = solver.flow.procedures[callee].exit

  require solver.has_before(watch, exit, called, returned), flow_check.steps(solver.flow, site, to)

  claim solver.has_before(watch, to, entered, returned)

  fetch_is_covered(solver, watch, site, entered, called)
  if solver.is_involved[solver.flow.nodes[site].procedure] {
    if not solver.is_involved[callee] {
      effect.includes_keeps_every_path(solver.within[exit], nothing, watch.lane, called, called)
    }

    // The effect at the callee's exit stands for the whole call.
    prove can_take(solver.within[exit], watch.lane, called, returned)
    prove can_take(solver.after(site), watch.lane, entered, returned)
  }
}

// The solution has this moment, and each way in which the running calls can go on to return.
spec fn Solver.covers(
  self,
  watch: Watch,
  stack: [Size],
  address: Size,
  entered: Bool,
  present: Bool,
) -> Bool {
  decreases (stack.size, 1)

  some(some(index)) = @flow.node_at.get(address) else return false
  node = @flow.nodes.get(index) else return false
  @covers_returns(watch, stack, node.procedure, entered)
    and if starts_node(@flow, address) {
      @has_before(watch, index, entered, present)
    } else {
      @has_after_fetch(watch, index, entered, present)
    }
}

spec fn Solver.covers_returns(
  self,
  watch: Watch,
  stack: [Size],
  procedure: Size,
  entered: Bool,
) -> Bool {
  decreases (stack.size, 0)

  back = stack.last() else return true
  found = @flow.procedures.get(procedure) else return false
  outer = stack[..stack.size - 1]
  every returned: Bool {
    if @has_before(watch, found.exit, entered, returned) {
      @covers(watch, outer, back, false, returned) or @covers(watch, outer, back, true, returned)
    }
  }
}

// One instruction, after its fetch.
proof fn instruction_is_covered(
  solver: Solver,
  program: Image,
  watch: Watch,
  path: [Address],
  index: Size,
  next: Address,
  entered: Bool,
  present: Bool,
) {
  spec flow = solver.flow

  require solver.is_solved(), solver.tracks(watch), follows(flow, program, watch.shape.line_words)
  require path.size > 0, leads_to(program, path, next)

  spec address = path[path.size - 1]
  spec stack = stack_after(program, path[..path.size - 1])

  require flow.node_at.get(address) == some(some(index)),
    solver.has_after_fetch(watch, index, entered, present)
  require solver.covers_returns(watch, stack, flow.nodes[index].procedure, entered)

  claim solver.covers(watch, stack_after(program, path), next, false, present)
    or solver.covers(watch, stack_after(program, path), next, true, present)

  prove follows_instruction(flow, program, watch.shape.line_words, address)
  instruction = program.code[address]
  if instruction.opcode is :ret {
    step_is_covered(
      solver,
      watch,
      index,
      flow.procedures[flow.nodes[index].procedure].exit,
      entered,
      present,
    )
  } else if instruction.opcode is :call | :dispatch and flow.nodes[index].callee is some(callee) {
    call_is_covered(solver, watch, index, callee, entered, present)
    prove every returned: Bool {
      if solver.has_before(watch, flow.procedures[callee].exit, present, returned) {
        solver.covers(watch, stack, address + 1, entered, returned)
      }
    } by {
      if flow.node_at.get(address + 1) is some(some(to)) {
        return_is_covered(solver, watch, index, callee, to, entered, present, returned)
      }
    }

    prove solver.covers_returns(watch, stack + [address + 1], callee, present)
    if instruction.opcode is :dispatch {
      table_is_covered(
        solver,
        program,
        watch,
        stack + [address + 1],
        instruction.operand,
        next,
        present,
      )
    }

    prove solver.covers(watch, stack + [address + 1], next, present, present)
  } else if flow.node_at.get(next) is some(some(to)) {
    if starts_node(flow, next) { step_is_covered(solver, watch, index, to, entered, present) }
    prove solver.covers(watch, stack, next, entered, present)
  }
}

// A table calls its entry without fetching anything, and returns when that does.
proof fn table_is_covered(
  solver: Solver,
  program: Image,
  watch: Watch,
  stack: [Size],
  table: Size,
  target: Address,
  present: Bool,
) {
  spec flow = solver.flow

  require solver.is_solved(), solver.tracks(watch), follows(flow, program, watch.shape.line_words)
  require table < program.tables.size, program.tables[table].has(target)
  require program.routines.size + table < flow.procedures.size

  spec procedure = flow.procedures[program.routines.size + table]

  require solver.has_before(watch, procedure.entry, present, present)
  require solver.covers_returns(watch, stack, program.routines.size + table, present)

  claim solver.covers(watch, stack, target, present, present)

  prove follows_table(flow, program, table)
  prove every site in flow.successors(procedure.entry) {
    if calls_from_table(flow, procedure, site, target) {
      solver.covers(watch, stack, target, present, present)
    }
  } by {
    if flow.nodes[site].callee is some(callee) {
      step_is_covered(solver, watch, procedure.entry, site, present, present)
      call_is_covered(solver, watch, site, callee, present, present)
      prove every returned: Bool {
        if solver.has_before(watch, flow.procedures[callee].exit, present, returned) {
          solver.has_before(watch, procedure.exit, present, returned)
        }
      } by {
        return_is_covered(solver, watch, site, callee, procedure.exit, present, present, returned)
      }

      prove solver.covers_returns(watch, stack, callee, present)
    }
  }
}

// By induction on the path's length.
proof fn path_is_covered(
  solver: Solver,
  program: Image,
  watch: Watch,
  path: [Address],
  address: Address,
) {
  spec flow = solver.flow

  require solver.is_solved(), solver.tracks(watch), follows(flow, program, watch.shape.line_words)
  require leads_to(program, path, address)
  decreases path.size

  spec present = is_cached(watch.shape, path, watch.line)
  claim solver.covers(watch, stack_after(program, path), address, false, present)
    or solver.covers(watch, stack_after(program, path), address, true, present)

  if path.last() is some(last) {
    earlier = path[..path.size - 1]
    path_is_covered(solver, program, watch, earlier, last)
    entered = solver.covers(
      watch,
      stack_after(program, earlier),
      last,
      true,
      is_cached(watch.shape, earlier, watch.line),
    )
    if flow.node_at.get(last) is some(some(index)) {
      instruction_is_covered(solver, program, watch, path, index, address, entered, present)
    }
  } else {
    effect.includes_keeps_every_path(
      solver.at_entry[flow.main],
      effect.reset,
      watch.lane,
      false,
      false,
    )
  }
}

// From reset to just before an address is fetched, or none if the batch doesn't involve it.
pub spec fn Solver.state_at(self, address: Address) -> Effect? {
  some(some(index)) = @flow.node_at.get(address) else return none
  node = @flow.nodes.get(index) else return none
  if not @is_involved[node.procedure] { return none }
  before = @at_entry[node.procedure].then(@within[index])
  if starts_node(@flow, address) { before } else { before.then(@fetches[index]) }
}

// Whatever a path really leaves the line as, present or absent, the solution says that it may be.
pub proof fn no_path_is_missed(
  solver: Solver,
  flow: Flow,
  program: Image,
  watch: Watch,
  path: [Address],
  address: Address,
) {
  require solver.is_for(flow), solver.is_solved(), solver.tracks(watch)
  require follows(flow, program, watch.shape.line_words), leads_to(program, path, address)

  spec present = is_cached(watch.shape, path, watch.line)
  claim if solver.state_at(address) is some(state) {
    effect.has(if present { state.loads } else { state.evicts }, watch.lane)
  }

  path_is_covered(solver, program, watch, path, address)
  entered = solver.covers(watch, stack_after(program, path), address, true, present)
  if flow.node_at.get(address) is some(some(index)) and not starts_node(flow, address) {
    fetch_is_covered(solver, watch, index, entered, present)
  }
}
