// The terms that the solver's claims and invariants use.
part of solver

// Whatever calls an involved procedure is involved too.
spec fn Solver.involves_callers(self) -> Bool {
  every site, node in @flow.nodes {
    if @flow.is_reached[site] and node.callee is some(callee) and @is_involved[callee] {
      @is_involved[node.procedure]
    }
  }
}

// From a node's procedure's entry to after its fetch and any call that it makes.
spec fn Solver.after(self, index: Int) -> Effect {
  require 0 <= index < @flow.nodes.size

  fetched = @within[index].then(@fetches[index])
  callee = @flow.nodes[index].callee else return fetched
  fetched.then(@within[@flow.procedures[callee].exit])
}

// The node's successors have all the paths that come through it.
spec fn Solver.has_passed_on(self, index: Int) -> Bool {
  require 0 <= index < @flow.nodes.size

  if @flow.is_reached[index]
      and @is_involved[@flow.nodes[index].procedure]
      and @within[index] != no_paths {
    @has_paths(index, @after(index))
  }
}

spec fn Solver.has_paths(self, index: Int, paths: Effect) -> Bool {
  every next in @flow.successors(index) { next < @within.size and @within[next].includes(paths) }
}

// Nodes have only gained paths, each one that has is due, and those that were due still are.
spec fn Solver.has_grown_from(self, earlier: Solver) -> Bool {
  @within.size == earlier.within.size and every index, paths in earlier.within {
    @within[index].includes(paths)
      and (@due.has(index) or (@within[index] == paths and not earlier.due.has(index)))
  }
}

// The same, for its callee's entry.
spec fn Solver.has_passed_in(self, site: Int) -> Bool {
  require 0 <= site < @flow.nodes.size

  entered = @at_entry[@flow.nodes[site].procedure]
  if @flow.is_reached[site]
      and @flow.nodes[site].callee is some(callee)
      and @is_involved[callee]
      and entered != no_paths {
    @at_entry[callee].includes(entered.then(@within[site]).then(@fetches[site]))
  }
}

// The node will be visited, or its callee's exit will, which makes it due.
spec fn Solver.is_waiting(self, index: Int) -> Bool {
  require 0 <= index < @flow.nodes.size

  @due.has(index)
    or (@flow.nodes[index].callee is some(callee) and @due.has(@flow.procedures[callee].exit))
}

// No involved node has any paths yet, unless it's due.
spec fn Solver.is_unswept(self) -> Bool {
  (every index, node in @flow.nodes {
    if @is_involved[node.procedure] { @due.has(index) or @within[index] == no_paths }
  }) and every index, entered in @at_entry { index == @flow.main or entered == no_paths }
}
