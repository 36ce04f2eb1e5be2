// Finds the code between runs of a routine: what some path fetches after one run has ended, and
// before another begins. A recursive call is part of the run that makes it.
import graph { Graph }
import ./flow { Flow }

// A call that's made outside any run. The two flags have to be kept together, or a routine that's
// only called before the first run and after the last would seem to be between them.
type Call {
  procedure: Size,
  follows_run: Bool,   // A run can have ended before it's made.
  precedes_run: Bool,  // A run can begin after it returns.
}

// By node: what can happen within one call of its procedure, and all that it calls.
type Reach {
  follows_run: List<Bool>,   // A run can have ended before the node.
  precedes_run: List<Bool>,  // A run can begin after its fetch.
  returns: List<Bool>,
}

// Returns whether each node is between runs of `root`. If it repeats, then at least one is: the
// call that begins a later run.
pub fn find(flow: Flow, root: Size) -> List<Bool> {
  reach = Reach.new(flow, root)
  var is_between = List.filled(flow.nodes.size, false), seen = Set<Call>()
  var pending: List<Call> = [Call { procedure: flow.main, follows_run: false, precedes_run: false }]
  while pending.pop() is some(call) {
    if call.procedure == root or seen.has(call) { continue }
    seen.add(call)

    for node in flow.procedures[call.procedure].entry..flow.procedures[call.procedure].exit {
      if not flow.is_reached[node] { continue }
      follows_run = call.follows_run or reach.follows_run[node]
      if follows_run and reach.leads_to_run(call, node) { is_between[node] = true }

      procedure = flow.nodes[node].callee else continue
      precedes_run = flow.edges.successors(node).any(next => reach.leads_to_run(call, next))
      pending.push(Call { procedure, follows_run, precedes_run })
    }
  }

  is_between
}

fn Reach.leads_to_run(self, call: Call, node: Size) -> Bool {
  @precedes_run[node] or (@returns[node] and call.precedes_run)
}

// The flow's edges step over each call that returns. A search that also follows either returns or
// calls, but not both, never returns to the wrong caller.
fn Reach.new(flow: Flow, root: Size) -> Reach {
  var is_exit = List.filled(flow.nodes.size, false)
  for procedure in flow.procedures { is_exit[procedure.exit] = true }

  with_returns = Graph.filled_by(flow.nodes.size, (edges, node) => {
    for next in flow.edges.successors(node) { edges.add(next) }
    if not is_exit[node] { return }
    for site in flow.call_sites[flow.nodes[node].procedure] {
      for next in flow.edges.successors(site) { edges.add(next) }
    }
  })

  with_calls = Graph.filled_by(flow.nodes.size, (edges, node) => {
    for next in flow.edges.successors(node) { edges.add(next) }
    if flow.nodes[node].callee is some(callee) { edges.add(flow.procedures[callee].entry) }
  })

  (entry, exit) = (flow.procedures[root].entry, flow.procedures[root].exit)
  Reach {
    follows_run: with_returns.descendants(List.filled_by(flow.nodes.size, node => node == exit)),
    precedes_run: with_calls.ancestors(List.filled_by(flow.nodes.size, node => node == entry)),
    returns: flow.edges.ancestors(is_exit),
  }
}
