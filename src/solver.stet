// Works out which of a batch's lines may be present, and which may be absent, before each node.
//
// Going up from the callees, it finds the effect of the paths from each procedure's entry to each
// of its nodes. The effect at the exit stands for any call of it. Going down from main, it then
// finds the state at each entry. So a return only ever leads back to its own call, even in
// recursion, and the answer covers exactly the paths on which calls and returns match.
part proofs/solver, proofs/coverage

import ./batch { Touch }
import ./cache_shape { Shape }
import ./effect { Effect, Lane, can_take, no_paths, nothing }
import ./flow { Flow, Node }
import ./flow_check {
  begins_at, calls_from_table, follows, follows_instruction, follows_table, starts_node,
}
import ./image { Image }
import ./isa { Address }
import ./paths { is_cached, leads_to, stack_after }
import ./worklist { Worklist }

// A procedure is involved in a batch if it, or anything that it calls, has one of the touches. The
// others have no effect, so they're skipped, and their nodes are left with `nothing`.
pub type Solver {
  flow: read Flow,
  involved: List<Size>,
  is_involved: List<Bool>,  // By procedure.
  at_entry: List<Effect>,   // By procedure: from reset to its entry.
  within: List<Effect>,     // By node: from its procedure's entry to just before it.
  fetches: List<Effect>,    // By node: its own fetch.
  due: Worklist,
}
  claim @is_involved.size == @flow.procedures.size and @at_entry.size == @flow.procedures.size
  claim @within.size == @flow.nodes.size and @fetches.size == @flow.nodes.size
  claim every entered in @at_entry { entered.keeps == 0 }  // Its paths all begin with a reset.
  claim every procedure in @flow.procedures { @within[procedure.entry].includes(nothing) }
  claim every index, is_involved in @is_involved {
    if is_involved {
      @involved.has(index)
    } else {
      index == @flow.main or @at_entry[index] == no_paths
    }
  }
  claim every index, node in @flow.nodes {
    @is_involved[node.procedure]
      or (@within[index].includes(nothing) and @fetches[index] == nothing)
  }

pub spec fn Solver.is_for(self, flow: Flow) -> Bool { identical(@flow, flow) }

// Nothing is left to pass on, along any edge or into any call.
pub spec fn Solver.is_solved(self) -> Bool {
  @at_entry[@flow.main].includes(effect.reset)
    and @involves_callers()
    and every index in 0..@flow.nodes.size { @has_passed_on(index) and @has_passed_in(index) }
}

pub spec fn Solver.fetches_by(self, touches: [Touch]) -> Bool {
  every node, fetch in @fetches { fetch == touched(touches, node) }
}

// The effect of a node's last touch.
pub spec fn touched(touches: [Touch], node: Int) -> Effect {
  claim if any touch in touches { touch.node == node } {
    any touch in touches {
      touch.node == node and result == effect.fetch(touch.own, touch.rivals)
    }
  } else {
    result == nothing
  }

  last = touches.last() else return nothing
  if last.node == node {
    effect.fetch(last.own, last.rivals)
  } else {
    touched(touches[..touches.size - 1], node)
  }
}

pub fn Solver.new(flow: Flow) -> Solver {
  claim result.is_for(flow)

  Solver {
    flow,
    involved: [],
    is_involved: List.filled(flow.procedures.size, false),
    at_entry: List.filled(flow.procedures.size, no_paths),
    within: List.filled(flow.nodes.size, nothing),
    fetches: List.filled(flow.nodes.size, nothing),
    due: Worklist.new(flow.nodes.size),
  }
}

// Replaces the last batch's solution with this one's.
pub fn Solver.solve(edit self, touches: [Touch]) {
  claim identical(@flow, old @flow) and @is_solved()
  claim @fetches_by(touches)

  @forget()
  for touch in touches {
    @involve(@flow.nodes[touch.node].procedure)
    @fetches[touch.node] = effect.fetch(touch.own, touch.rivals)
  }

  @involve_callers()
  @solve_within_procedures()
  @solve_entries()
}

// Returns the effect of every path from reset to just before a node, which has to be in a procedure
// that the batch involves.
pub fn Solver.before(self, node: Size) -> Effect {
  require @is_involved[@flow.nodes[node].procedure]

  @at_entry[@flow.nodes[node].procedure].then(@within[node])
}

// The same, to just after its fetch, and before any call that it makes.
pub fn Solver.after_fetch(self, node: Size) -> Effect { @before(node).then(@fetches[node]) }

fn Solver.forget(edit self) {
  claim identical(@flow, old @flow)
  claim every is_involved in @is_involved { not is_involved }

  for index in @involved {
    procedure = @flow.procedures[index]
    @is_involved[index] = false
    @at_entry[index] = no_paths
    @within[procedure.entry..procedure.exit + 1].fill(nothing)
    @fetches[procedure.entry..procedure.exit + 1].fill(nothing)
  }

  @involved.clear()
}

fn Solver.involve(edit self, index: Size) {
  proved require @is_unswept()
  claim @is_unswept() and @is_involved[index]
  claim identical(@flow, old @flow) and @fetches == old @fetches
  claim @involved == old @involved or @involved == old @involved + [index]
  claim every other, was in old @is_involved {
    if was { @is_involved[other] }
  }

  if @is_involved[index] { return }
  @is_involved[index] = true
  @involved.push(index)

  procedure = @flow.procedures[index]
  @within[procedure.entry + 1..procedure.exit + 1].fill(no_paths)
  @due.add(procedure.entry)
}

// Involves the callers of what's involved, and theirs in turn.
fn Solver.involve_callers(edit self) {
  proved require @is_unswept()
  claim @is_unswept() and @involves_callers()
  claim identical(@flow, old @flow) and @fetches == old @fetches

  var next = 0
  while next < @involved.size {
    invariant @is_unswept() and identical(@flow, old @flow) and @fetches == old @fetches
    invariant 0 <= next <= @involved.size
    invariant every site, node in @flow.nodes {
      if @flow.is_reached[site] and node.callee is some(callee) and @involved[..next].has(callee) {
        @is_involved[node.procedure]
      }
    }

    for site in @flow.call_sites[@involved[next]] { @involve(@flow.nodes[site].procedure) }
    next += 1
  }
}

// A node is only due once some path reaches it, as `Effect.then` needs.
//
// Each sweep goes on to the end of its procedure before it follows a jump back. Then a node is
// revisited once for the news from all such jumps, and not once for each. Recursion sends news both
// ways, so the procedures are likewise taken all the way up, and then all the way down.
fn Solver.solve_within_procedures(edit self) {
  proved require @is_unswept()
  claim every index in 0..@flow.nodes.size { @has_passed_on(index) }
  claim identical(self, Solver { ..old self, within: @within, due: @due })

  var start = 0, next = 0, end = 0, is_rising = true
  while (@due.take_lowest_in(next, end)
        else @due.take_lowest_in(start, end)
        else @due.take_next(start, edit is_rising))
      is some(index) {
    // So once nothing is due, every node has passed its paths on.
    invariant every each in 0..@flow.nodes.size { @is_waiting(each) or @has_passed_on(each) }

    procedure = @flow.procedures[@flow.nodes[index].procedure]
    (start, next, end) = (procedure.entry, index + 1, procedure.exit + 1)
    spec earlier = self
    @visit(index)
    prove every each in 0..@flow.nodes.size { @is_waiting(each) or @has_passed_on(each) } by {
      prove @within[each] == earlier.within[each]
      prove @after(each) == earlier.after(each)
      prove earlier.has_paths(each, @after(each)) or each == index
    }
  }
}

// Passes a node's paths on to its successors.
fn Solver.visit(edit self, index: Size) {
  claim identical(self, Solver { ..old self, within: @within, due: @due })
  claim @has_grown_from(old self)
  claim index < @flow.nodes.size and @has_paths(index, (old self).after(index))
  claim every site, node in @flow.nodes {
    if @flow.is_reached[site]
        and node.callee is some(callee)
        and @flow.procedures[callee].exit == index {
      @within[site] == no_paths or @due.has(site)
    }
  }

  node = @flow.nodes[index]
  var after = @within[index].then(@fetches[index])
  if node.callee is some(callee) { after = after.then(@within[@flow.procedures[callee].exit]) }

  for done, next in @flow.edges.successors(index) {
    invariant every earlier in @flow.successors(index)[..done] {
      earlier < @within.size and @within[earlier].includes(after)
    }

    if merge(edit @within[next], after) { @due.add(next) }
  }

  // In recursion, callers may already have used an earlier effect of this procedure.
  if index == @flow.procedures[node.procedure].exit {
    for done, site in @flow.call_sites[node.procedure] {
      invariant every earlier in @flow.call_sites[node.procedure][..done] {
        earlier < @within.size and (@within[earlier] == no_paths or @due.has(earlier))
      }

      if @within[site] != no_paths { @due.add(site) }
    }
  }
}

// Here the worklist holds entry nodes, counted from the last node so that callers come first.
fn Solver.solve_entries(edit self) {
  proved require every index, entered in @at_entry { index == @flow.main or entered == no_paths }
  claim @at_entry[@flow.main].includes(effect.reset)
  claim every site in 0..@flow.nodes.size { @has_passed_in(site) }
  claim identical(self, Solver { ..old self, at_entry: @at_entry, due: @due })

  last = @flow.nodes.size - 1
  @at_entry[@flow.main] = effect.reset
  @due.add(last - @flow.procedures[@flow.main].entry)

  var position = 0, is_rising = true
  while @due.take_next(position, edit is_rising) is some(from_last) {
    invariant @at_entry[@flow.main].includes(effect.reset)
    invariant every site, node in @flow.nodes {
      @due.has(last - @flow.procedures[node.procedure].entry) or @has_passed_in(site)
    }

    position = from_last
    caller = @flow.procedures[@flow.nodes[last - from_last].procedure]
    for site in caller.entry..caller.exit {
      invariant @at_entry[@flow.main].includes(effect.reset)
      invariant every other, node in @flow.nodes {
        site <= other < caller.exit
          or @due.has(last - @flow.procedures[node.procedure].entry)
          or @has_passed_in(other)
      }

      callee = @flow.nodes[site].callee else continue
      if not @is_involved[callee] or not @flow.is_reached[site] { continue }
      state = @after_fetch(site)
      prove state.keeps == 0  // Spares the prover a long search for the type's claim.
      if merge(edit @at_entry[callee], state) { @due.add(last - @flow.procedures[callee].entry) }
    }
  }
}

// Returns whether that added anything.
fn merge(edit known: Effect, found: Effect) -> Bool {
  claim known.includes(old known) and known.includes(found) and result == (known != old known)

  merged = known.union(found)
  replace(edit known, merged) != merged
}
