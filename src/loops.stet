// Finds the loops of a graph, and how they nest.
//
// A loop is a set of nodes that can all reach each other. Its header is the first of them that a
// search from the entries meets, and the loops that remain without the edges to the header are
// nested in it. That works for any graph, even one with jumps into the middle of a loop.
import graph { Graph }

// An outermost loop has a depth of 1. `outer` is the index of an earlier loop.
pub data Loop { header: Size, depth: Size, outer: Size? }

// `innermost` is by node.
pub data Nest { loops: List<Loop>, innermost: List<Size?> }

pub fn Nest.depth_of(self, node: Size) -> Size {
  if @innermost[node] is some(index) { @loops[index].depth } else { 0 }
}

// The indexes of the loops that a node is in, innermost first.
pub fn Nest.around(self, node: Size) -> List<Size> {
  var found = List<Size>(), next = @innermost[node]
  while next is some(index) {
    found.push(index)
    next = @loops[index].outer
  }

  found
}

// Loops that are deeper than `deepest` are left as part of the loop around them.
pub fn find(take edges: Graph, entries: [Int], deepest: Size) -> Nest {
  var nest = Nest { loops: [], innermost: List.filled(edges.node_count, none) }
  var is_header = List.filled(edges.node_count, false)

  // allow(slow-guard): it checks the entries once, and the search visits them all anyway.
  order = edges.postorder(entries)

  for depth in 1..=deepest {
    components = edges.strongly_connected_components()
    var found = Map<u32, Size>()  // The index of each component's loop.
    for node in reverse order {
      if not edges.is_on_cycle(components, node) { continue }
      index = found.get_or_insert(components.labels[node], nest.loops.size)
      if index == nest.loops.size {
        nest.loops.push(Loop { header: node, depth, outer: nest.innermost[node] })
        is_header[node] = true
      }

      nest.innermost[node] = index
    }

    if found.is_empty() { break }
    edges = edges.filter_edges((_, edge) => not is_header[edge.target])
  }

  nest
}
