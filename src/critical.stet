// The critical path: a chosen routine, with all that it calls, and how often each part of it is
// expected to run. If the routine repeats, it's weighed as one loop, whose passes are a run and the
// code between runs. None of this depends on where the routines are placed.
import graph { Components, Graph }
import ./between
import ./flow { Flow }
import ./loops { Nest }

// A loop is expected to run ten times each time it's entered. Nothing is expected to run more than
// a billion times, or a chain of calls could double the estimate at every step.
const loop_runs = 10
const deepest_loop = 9
const max_weight = 1_000_000_000

pub type Weight = Int where 0 <= it <= max_weight

// A scope is a loop, a group or the whole path. A group is a procedure, or several that call each
// other. A Link says that one scope enters another, by a call or as a nested loop.
pub data Link { outer: Size, inner: Size, times: Weight }

pub data CriticalPath {
  runs: Weight,            // How many runs of the routine are weighed.
  weights: List<Weight>,   // By node: how often it runs in them all, or 0 if it's off the path.
  is_between: List<Bool>,  // By node: whether it's between runs. It may be on the path as well.
  scopes: List<Size>,      // By node: the innermost scope that it's in.
  scope_count: Size,
  root_scope: Size,   // All the runs, with the code between them.
  links: List<Link>,  // All the links out of a scope come before any link into it.
}

pub fn CriticalPath.has(self, node: Size) -> Bool { @weights[node] > 0 }

pub fn CriticalPath.new(flow: Flow, root: Size) -> CriticalPath {
  require flow.reaches(root)

  calls = reached_calls(flow)
  groups = calls.strongly_connected_components()

  // allow(slow-guard): the list that it checks has one item.
  entries = calls.reachable([root]).map(index => Int(flow.procedures[index].entry))
  nest = loops.find(edges_with_recursion(flow, groups), entries, deepest_loop)

  is_between = between.find(flow, root)

  // The groups are the first scopes, and the loops follow.
  root_scope = groups.count + nest.loops.size
  var path = CriticalPath {
    runs: if is_between.has(true) { loop_runs } else { 1 },
    weights: List.filled(flow.nodes.size, 0),
    is_between,
    scopes: List.filled_by(flow.nodes.size, node => {
      nest.innermost[node].map(index => groups.count + index)
        else groups.labels[flow.nodes[node].procedure]
    }),
    scope_count: root_scope + 1,
    root_scope,
    links: [],
  }

  path.weigh(flow, groups, nest, groups.labels[root])
  for node in 0..flow.nodes.size {
    if path.is_between[node] and not path.has(node) { path.scopes[node] = root_scope }
  }

  path
}

// By procedure: whether it's on the critical path of `root`.
pub fn procedures_on_path(flow: Flow, root: Size) -> List<Bool> {
  reached_calls(flow).descendants(List.filled_by(flow.procedures.size, index => index == root))
}

fn reached_calls(flow: Flow) -> Graph {
  Graph.of(flow.procedures, (edges, procedure) => {
    for node in procedure.entry..procedure.exit {
      if flow.is_reached[node] and flow.nodes[node].callee is some(callee) { edges.add(callee) }
    }
  })
}

// The flow's edges, but with calls and returns inside a group as jumps, so that recursion is a
// loop.
fn edges_with_recursion(flow: Flow, groups: Components) -> Graph {
  Graph.filled_by(flow.nodes.size, (edges, index) => {
    node = flow.nodes[index]
    group = groups.labels[node.procedure]
    if not flow.is_reached[index] { return }
    if node.callee is some(callee) and groups.labels[callee] == group {
      edges.add(flow.procedures[callee].entry)
    } else if index == flow.procedures[node.procedure].exit {
      for site in flow.call_sites[node.procedure] {
        if groups.labels[flow.nodes[site].procedure] != group { continue }
        for next in flow.edges.successors(site) { edges.add(next) }
      }
    } else {
      for next in flow.edges.successors(index) { edges.add(next) }
    }
  })
}

// Passes the weights down from callers to callees, and records the links on the way.
fn CriticalPath.weigh(edit self, flow: Flow, groups: Components, nest: Nest, root_group: Size) {
  var loops_in = List.filled(groups.count, List<Size>())
  for index, each in nest.loops {
    loops_in[groups.labels[flow.nodes[each.header].procedure]].push(index)
  }

  var entered = List.filled(groups.count, Weight(0))
  entered[root_group] = @runs
  @links.push(Link { outer: @root_scope, inner: root_group, times: @runs })
  for group in reverse 0..groups.count {
    if entered[group] == 0 { continue }
    for index in loops_in[group] {
      each = nest.loops[index]
      outer = each.outer.map(around => groups.count + around) else group
      times = weight_at(entered[group], each.depth - 1)
      @links.push(Link { outer, inner: groups.count + index, times })
    }

    for member in groups.members(group) {
      for node in flow.procedures[member].entry..flow.procedures[member].exit {
        if not flow.is_reached[node] { continue }
        times = weight_at(entered[group], nest.depth_of(node))
        @weights[node] = times

        inner = groups.labels[flow.nodes[node].callee else continue]
        if inner == group { continue }
        entered[inner] = min(entered[inner] + times, max_weight)
        @links.push(Link { outer: @scopes[node], inner, times })
      }
    }
  }

  @links.reverse()
}

fn weight_at(entered: Weight, depth: Size) -> Weight {
  min(entered * loop_runs.pow(depth), max_weight)
}
