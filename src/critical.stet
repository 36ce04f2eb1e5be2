// The critical path: a chosen routine, with all that it calls, and how often each part of it is
// expected to run. If the routine repeats, it's weighed as one loop, whose passes are a run and the
// code between runs. None of this depends on where the routines are placed.
import graph { Components, Graph }
import ./between
import ./flow { Flow }
import ./loops { Nest }

// How many passes are expected each time that a loop or a recursion is entered.
const loop_passes = 10
const recursion_passes = 10

// How many runs are weighed, if the critical routine repeats.
const repeated_runs = 10

// No weight is over a billion, or a chain of calls could double the estimate at every step. Loops
// or recursions that are nested nine deep already reach that.
const max_weight = 1_000_000_000
const deepest_nesting = 9

pub type Weight = Int where 0 <= it <= max_weight

// A scope is a loop, a group or the whole path. A group is a procedure, or several that call each
// other. A Link says that one scope enters another, by a call or as a nested loop.
pub data Link { outer: Size, inner: Size, times: Weight }

pub data CriticalPath {
  runs: Weight,            // How many runs of the routine are weighed.
  weights: List<Weight>,   // By node: how often it runs in them all, or 0 if it's off the path.
  is_between: List<Bool>,  // By node: whether it's between runs. It may be on the path as well.
  scopes: List<Size>,      // By node: the innermost scope that it's in.
  scope_count: Size,
  root_scope: Size,   // All the runs, with the code between them.
  links: List<Link>,  // All the links out of a scope come before any link into it.
}

pub fn CriticalPath.has(self, node: Size) -> Bool { @weights[node] > 0 }

pub fn CriticalPath.new(flow: Flow, root: Size) -> CriticalPath {
  require flow.reaches(root)

  calls = reached_calls(flow)

  // Recursion is found twice, since evictions and weights ask different things of it. Procedures
  // that call each other can all evict each other's lines, so each is in just one group, whatever
  // the root. Their weights depend on where the root's calls enter a recursion and on how others
  // nest inside it, so one procedure can be in several recursions, or in none.
  groups = calls.strongly_connected_components()
  recursions = loops.find(copy calls, [root], deepest_nesting)

  // allow(slow-guard): the list that it checks has one item.
  entries = calls.reachable([root]).map(index => Int(flow.procedures[index].entry))
  nest = loops.find(copy flow.edges, entries, deepest_nesting)

  is_between = between.find(flow, root)

  // The groups are the first scopes, and the loops follow.
  root_scope = groups.count + nest.loops.size
  scope_of_loop = loop_scopes(flow, groups, nest)
  var path = CriticalPath {
    runs: if is_between.has(true) { repeated_runs } else { 1 },
    weights: List.filled(flow.nodes.size, 0),
    is_between,
    scopes: List.filled_by(flow.nodes.size, node => {
      nest.innermost[node].map(index => scope_of_loop[index])
        else groups.labels[flow.nodes[node].procedure]
    }),
    scope_count: root_scope + 1,
    root_scope,
    links: [],
  }

  called = path.weigh(flow, calls, nest, recursions, root)
  path.link(flow, groups, nest, scope_of_loop, called)
  path.links.push(Link { outer: root_scope, inner: groups.labels[root], times: path.runs })
  for node in 0..flow.nodes.size {
    if path.is_between[node] and not path.has(node) { path.scopes[node] = root_scope }
  }

  path
}

// By procedure: whether it's on the critical path of `root`.
pub fn procedures_on_path(flow: Flow, root: Size) -> List<Bool> {
  reached_calls(flow).descendants(List.filled_by(flow.procedures.size, index => index == root))
}

fn reached_calls(flow: Flow) -> Graph {
  Graph.of(flow.procedures, (edges, procedure) => {
    for node in procedure.entry..procedure.exit {
      if flow.is_reached[node] and flow.nodes[node].callee is some(callee) { edges.add(callee) }
    }
  })
}

// By loop. One with a call that stays in its group can fetch all that the group can, so it shares
// the group's scope.
fn loop_scopes(flow: Flow, groups: Components, nest: Nest) -> List<Size> {
  var scopes: List<Size> = List.filled_by(nest.loops.size, index => groups.count + index)
  for site, node in flow.nodes {
    group = groups.labels[node.callee else continue]
    if group != groups.labels[node.procedure] { continue }
    for index in nest.around(site) { scopes[index] = group }
  }

  scopes
}

// Passes the weights down from callers to callees. Returns how often each procedure runs.
//
// A recursion is a loop in the graph of calls. In reverse postorder, every call that adds to a
// procedure's weight comes before that procedure. The exception is inside the deepest recursion
// that's found, where everything already has the greatest weight.
fn CriticalPath.weigh(
  edit self,
  flow: Flow,
  calls: Graph,
  nest: Nest,
  recursions: Nest,
  root: Size,
) -> List<Weight> {
  var called = List.filled(flow.procedures.size, Weight(0))
  add_calls(edit called, recursions, [], root, @runs)

  // allow(slow-guard): the list that it checks has one item.
  for caller in reverse calls.postorder([root]) {
    inside = recursions.around(caller)
    for node in flow.procedures[caller].entry..flow.procedures[caller].exit {
      if not flow.is_reached[node] { continue }
      @weights[node] = weight_at(called[caller], nest.depth_of(node))
      callee = flow.nodes[node].callee else continue
      add_calls(edit called, recursions, inside, callee, @weights[node])
    }
  }

  called
}

// Adds the calls of `callee` by a procedure that's in the recursions `inside`. Each recursion that
// they enter runs its start ten times, wherever it's entered. Nothing else adds to a start's
// weight.
fn add_calls(edit called: [Weight], recursions: Nest, inside: [Size], callee: Size, times: Weight) {
  var is_start = false
  for index in recursions.around(callee) {
    start = recursions.loops[index].header
    if start == callee { is_start = true }
    if not inside.has(index) { add_weight(edit called[start], times * recursion_passes) }
  }

  if not is_start { add_weight(edit called[callee], times) }
}

// Records how the scopes enter each other. `called` is how often each procedure runs.
fn CriticalPath.link(
  edit self,
  flow: Flow,
  groups: Components,
  nest: Nest,
  scope_of_loop: [Size],
  called: [Weight],
) {
  var loops_in = List.filled(groups.count, List<Size>())
  for index, each in nest.loops {
    loops_in[groups.labels[flow.nodes[each.header].procedure]].push(index)
  }

  for group in 0..groups.count {
    for member in groups.members(group) {
      for node in flow.procedures[member].entry..flow.procedures[member].exit {
        inner = groups.labels[flow.nodes[node].callee else continue]
        if inner == group or not @has(node) { continue }
        @links.push(Link { outer: @scopes[node], inner, times: @weights[node] })
      }
    }

    for index in reverse loops_in[group] {
      (each, inner) = (nest.loops[index], scope_of_loop[index])
      if inner == group { continue }
      outer = each.outer.map(around => scope_of_loop[around]) else group
      times = weight_at(called[flow.nodes[each.header].procedure], each.depth - 1)
      @links.push(Link { outer, inner, times })
    }
  }
}

fn add_weight(edit total: Weight, times: Size) { total = min(total + times, max_weight) }

// The weight inside `depth` loops of a procedure that's entered this often.
fn weight_at(entered: Weight, depth: Size) -> Weight {
  min(entered * loop_passes.pow(depth), max_weight)
}
