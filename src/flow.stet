// The control flow of a whole program, as a graph.
//
// A procedure is a routine or a dispatch table, which acts as a routine that fetches nothing and
// calls one of its entries. Routines keep their indexes, and the tables are numbered after them.
import graph { Graph }
import ./flow_check
import ./image { Image, Length, Routine }
import ./isa { Address }

// Instructions in a row that are only entered at the first, and lie in one cache line. So only the
// first can miss.
pub data Stretch { start: Address, size: Length }

// A node fetches its stretch, and then calls its callee.
pub data Node { procedure: Size, stretch: Stretch? = none, callee: Size? = none }

// A procedure's nodes are `entry..=exit`. The exit does nothing, and every return leads to it.
pub data Procedure { entry: Size, exit: Size }

pub type Flow {
  // Apart from recursion, a callee's nodes come before its callers'.
  pub readonly nodes: List<Node>,
  pub readonly procedures: List<Procedure>,
  pub readonly main: Size,
  pub readonly is_reached: List<Bool>,        // By node.
  pub readonly edges: Graph,                  // The steps that can be taken within a procedure.
  pub readonly call_sites: List<List<Size>>,  // By procedure: the reached nodes that call it.
  pub readonly node_at: List<Size?>,          // By address: the node that fetches it.
}
  claim @is_reached.size == @nodes.size and @edges.node_count == @nodes.size
  claim @main < @procedures.size and @call_sites.size == @procedures.size
  claim are_divided(@nodes, @procedures)
  claim every site in 0..@nodes.size {
    if @is_reached[site] and @nodes[site].callee is some(callee) {
      @call_sites.get(callee) is some(sites) and sites.has(site)
    }
  }

// Each node is in just one procedure, and only calls one that exists. An exit calls nothing.
spec fn are_divided(nodes: [Node], procedures: [Procedure]) -> Bool {
  (every index, procedure in procedures {
    procedure.entry <= procedure.exit < nodes.size
      and nodes[procedure.exit].callee is none
      and every node in procedure.entry..procedure.exit + 1 { nodes[node].procedure == index }
  })
    and every index, node in nodes {
      node.procedure < procedures.size
        and procedures[node.procedure].entry <= index <= procedures[node.procedure].exit
        and if node.callee is some(callee) { callee < procedures.size }
    }
}

pub fn Flow.new(program: Image, line_words: Length) -> Flow {
  claim flow_check.follows(result, program, line_words)

  calls = call_graph(program)
  var draft = Draft { procedures: List.filled(calls.node_count, Procedure { entry: 0, exit: 0 }) }
  for procedure in calls.strongly_connected_components().order {
    entry = draft.nodes.size
    if procedure < program.routines.size {
      draft.add_routine(program, procedure, line_words)
    } else {
      draft.add_table(program, procedure)
    }

    draft.procedures[procedure] = Procedure { entry, exit: draft.nodes.size }
    draft.add(Node { procedure }, [])
  }

  main = program.routine_at(program.entry)
  is_reached = draft.reached_from(main)
  var call_sites = List.filled(calls.node_count, List<Size>())
  for index, node in draft.nodes {
    if is_reached[index] and node.callee is some(callee) { call_sites[callee].push(index) }
  }

  edges = draft.edges.filter_edges((from, _) => {
    is_reached[from] and draft.completes(from, is_reached)
  })

  // Nothing is proved about the steps above, so the proofs start from these two checks.
  (nodes, procedures) = (draft.nodes, draft.procedures)
  if edges.node_count != nodes.size
      or procedures.size != call_sites.size
      or not check_division(nodes, procedures) {
    panic("the procedures don't divide up the nodes")
  }

  node_at = nodes_by_address(nodes, program.code.size)
  flow = Flow { nodes, procedures, main, is_reached, edges, call_sites, node_at }
  if not flow_check.follows(flow, program, line_words) { panic("the flow isn't the program's") }
  flow
}

// What `@edges.successors` returns, for claims.
pub spec fn Flow.successors(self, node: Int) -> [u32] {
  if not (0 <= node < @edges.node_count) { return [] }
  (first, end) = (@edges.first_edge(node), @edges.first_edge(node + 1))
  if first <= end { @edges.targets[first..end] } else { [] }
}

pub fn Flow.has_edge(self, from: Size, to: Size) -> Bool {
  claim never panics
  claim result == @successors(from).any(next => next == to)

  if from >= @edges.node_count { return false }
  any index in @edges.first_edge(from)..@edges.first_edge(from + 1) { @edges.targets[index] == to }
}

pub fn Flow.reaches(self, procedure: Size) -> Bool { @is_reached[@procedures[procedure].entry] }

fn check_division(nodes: [Node], procedures: [Procedure]) -> Bool {
  claim if result { are_divided(nodes, procedures) }

  (every index, procedure in procedures {
    procedure.entry <= procedure.exit
      and nodes[procedure.exit].callee is none
      and every node in procedure.entry..procedure.exit + 1 { nodes[node].procedure == index }
  })
    and every index, node in nodes {
      procedures[node.procedure].entry <= index <= procedures[node.procedure].exit
        and (node.callee is not some(callee) or callee < procedures.size)
    }
}

fn nodes_by_address(nodes: [Node], size: Size) -> List<Size?> {
  var node_at: List<Size?> = List.filled(size, none)
  for index, node in nodes {
    if node.stretch is some(stretch) {
      node_at[stretch.start..stretch.start + stretch.size].fill(index)
    }
  }

  node_at
}

fn callee_of(program: Image, address: Address) -> Size? {
  instruction = program.code[address]
  match instruction.opcode.operand {
    :routine => program.routine_at(instruction.operand)
    :dispatch_table => program.routines.size + instruction.operand
    :unused | :number | :label => none
  }
}

fn call_graph(program: Image) -> Graph {
  var calls = Graph.of(program.routines, (edges, routine) => {
    for address in routine.start..routine.end() {
      if callee_of(program, address) is some(callee) { edges.add(callee) }
    }
  })

  for targets in program.tables {
    for target in targets { calls.add(program.routine_at(target)) }
    calls.end_node()
  }

  calls
}

fn split_into_stretches(program: Image, routine: Routine, line_words: Length) -> List<Stretch> {
  // By offset in the routine, with one more for its end.
  var is_boundary = List.filled_by(routine.size + 1, at => (routine.start + at) % line_words == 0)
  for at, instruction in program.code[routine.start..routine.end()] {
    opcode = instruction.opcode
    if opcode.operand is :label { is_boundary[instruction.operand - routine.start] = true }
    if not opcode.continues or opcode.operand is :label | :routine | :dispatch_table {
      is_boundary[at + 1] = true
    }
  }

  var stretches = List<Stretch>(), first = 0
  for at in 1..=routine.size {
    if not is_boundary[at] { continue }
    stretches.push(Stretch { start: routine.start + first, size: at - first })
    first = at
  }

  stretches
}

// The graph before it's known which nodes can be reached, and which calls return.
type Draft { procedures: List<Procedure>, nodes: List<Node> = [], edges: Graph = Graph.new() }

fn Draft.add(edit self, node: Node, successors: [Int]) {
  @nodes.push(node)
  @edges.add_all(successors)
  @edges.end_node()
}

fn Draft.add_routine(edit self, program: Image, procedure: Size, line_words: Length) {
  stretches = split_into_stretches(program, program.routines[procedure], line_words)
  entry = @nodes.size
  for index, stretch in stretches {
    last = stretch.start + stretch.size - 1
    instruction = program.code[last]

    var successors = List<Int>()
    if instruction.opcode.continues { successors.push(entry + index + 1) }
    if instruction.opcode is :ret { successors.push(entry + stretches.size) }
    if instruction.opcode.operand is :label {
      successors.push(entry + stretches.partition_point(each => each.start < instruction.operand))
    }

    @add(Node { procedure, stretch, callee: callee_of(program, last) }, successors)
  }
}

fn Draft.add_table(edit self, program: Image, procedure: Size) {
  targets = Set.of(program.tables[procedure - program.routines.size])
  first_call = @nodes.size + 1
  @add(Node { procedure }, List.filled_by(targets.size, index => first_call + index))
  for target in targets {
    @add(Node { procedure, callee: program.routine_at(target) }, [first_call + targets.size])
  }
}

// Whether control can go on past the node, which it can't if that calls something that never
// returns.
fn Draft.completes(self, node: Size, is_reached: [Bool]) -> Bool {
  if @nodes[node].callee is some(callee) { is_reached[@procedures[callee].exit] } else { true }
}

fn Draft.reached_from(self, main: Size) -> List<Bool> {
  claim result.size == @nodes.size and main < @procedures.size

  var is_reached = List.filled(@nodes.size, false)
  var waiting = List.filled(@procedures.size, List<Size>())  // Calls not yet seen to return.
  var pending: List<Size> = [@procedures[main].entry]
  while pending.pop() is some(index) {
    if is_reached[index] { continue }
    is_reached[index] = true
    node = @nodes[index]

    if node.callee is some(callee) {
      pending.push(@procedures[callee].entry)
      if not @completes(index, is_reached) {
        waiting[callee].push(index)
        continue
      }
    }

    for next in @edges.successors(index) { pending.push(next) }
    if index == @procedures[node.procedure].exit {
      for call in waiting[node.procedure] {
        for next in @edges.successors(call) { pending.push(next) }
      }
    }
  }

  is_reached
}
