// Works out which of a batch's lines may be present, and which may be absent, before each node.
//
// Going up from the callees, it finds the effect of the paths from each procedure's entry to each
// of its nodes. The effect at the exit stands for any call of it. Going down from main, it then
// finds the state at each entry. So a return only ever leads back to its own call, even in
// recursion, and the answer covers exactly the paths on which calls and returns match.
import ./batch { Touch }
import ./effect { Effect, no_paths, nothing }
import ./flow { Flow }
import ./worklist { Worklist }

// A procedure is involved in a batch if it, or anything that it calls, has one of the touches. The
// others have no effect, so they're skipped, and their nodes are left with `nothing`.
pub type Solver {
  flow: read Flow,
  involved: List<Size>,
  is_involved: List<Bool>,  // By procedure.
  at_entry: List<Effect>,   // By procedure: from reset to its entry.
  within: List<Effect>,     // By node: from its procedure's entry to just before it.
  fetches: List<Effect>,    // By node: its own fetch.
  due: Worklist,
}

pub fn Solver.new(flow: Flow) -> Solver {
  Solver {
    flow,
    involved: [],
    is_involved: List.filled(flow.procedures.size, false),
    at_entry: List.filled(flow.procedures.size, no_paths),
    within: List.filled(flow.nodes.size, nothing),
    fetches: List.filled(flow.nodes.size, nothing),
    due: Worklist.new(flow.nodes.size),
  }
}

// Replaces the last batch's solution with this one's.
pub fn Solver.solve(edit self, touches: [Touch]) {
  @forget()
  for touch in touches {
    @fetches[touch.node] = effect.fetch(touch.own, touch.rivals)
    @involve(@flow.nodes[touch.node].procedure)
  }

  var next = 0
  while next < @involved.size {
    for site in @flow.call_sites[@involved[next]] { @involve(@flow.nodes[site].procedure) }
    next += 1
  }

  @solve_within_procedures()
  @solve_entries()
}

// Returns the effect of every path from reset to just before a node, which has to be in a procedure
// that the batch involves.
pub fn Solver.before(self, node: Size) -> Effect {
  require @is_involved[@flow.nodes[node].procedure]

  @at_entry[@flow.nodes[node].procedure].then(@within[node])
}

// The same, to just after its fetch, and before any call that it makes.
pub fn Solver.after_fetch(self, node: Size) -> Effect { @before(node).then(@fetches[node]) }

fn Solver.forget(edit self) {
  for index in @involved {
    procedure = @flow.procedures[index]
    @is_involved[index] = false
    @at_entry[index] = no_paths
    @within[procedure.entry..procedure.exit + 1].fill(nothing)
    @fetches[procedure.entry..procedure.exit + 1].fill(nothing)
  }

  @involved.clear()
}

fn Solver.involve(edit self, index: Size) {
  if @is_involved[index] { return }
  @is_involved[index] = true
  @involved.push(index)

  procedure = @flow.procedures[index]
  @within[procedure.entry + 1..procedure.exit + 1].fill(no_paths)
  @due.add(procedure.entry)
}

// A node is only due once some path reaches it, as `Effect.then` needs.
//
// Each sweep goes on to the end of its procedure before it follows a jump back. Then a node is
// revisited once for the news from all such jumps, and not once for each.
fn Solver.solve_within_procedures(edit self) {
  var sweep_start = 0, sweep_end = 0
  while (@due.take_lowest_in(sweep_start, sweep_end) else @due.take_lowest()) is some(index) {
    node = @flow.nodes[index]
    exit = @flow.procedures[node.procedure].exit
    (sweep_start, sweep_end) = (index + 1, exit + 1)

    var after = @within[index].then(@fetches[index])
    if node.callee is some(callee) { after = after.then(@within[@flow.procedures[callee].exit]) }

    for next in @flow.edges.successors(index) {
      if merge(edit @within[next], after) { @due.add(next) }
    }

    // In recursion, callers may already have used an earlier effect of this procedure.
    if index == exit {
      for site in @flow.call_sites[node.procedure] {
        if @within[site] != no_paths { @due.add(site) }
      }
    }
  }
}

// Here the worklist holds entry nodes, counted from the last node so that callers come first.
fn Solver.solve_entries(edit self) {
  last = @flow.nodes.size - 1
  @at_entry[@flow.main] = effect.reset
  @due.add(last - @flow.procedures[@flow.main].entry)

  while @due.take_lowest() is some(from_last) {
    caller = @flow.procedures[@flow.nodes[last - from_last].procedure]
    for site in caller.entry..caller.exit {
      callee = @flow.nodes[site].callee else continue
      if not @is_involved[callee] or not @flow.is_reached[site] { continue }
      state = @after_fetch(site)
      if merge(edit @at_entry[callee], state) { @due.add(last - @flow.procedures[callee].entry) }
    }
  }
}

// Returns whether that added anything.
fn merge(edit known: Effect, found: Effect) -> Bool {
  merged = known.union(found)
  replace(edit known, merged) != merged
}
