// Why a Flow that passes the check has all of its program's paths.
part of flow_check

// Where each call that's still running would return to, if it can, is the start of a reached node.
spec fn can_unwind(flow: Flow, stack: [Size], procedure: Size) -> Bool {
  back = stack.last() else return true
  if returns(flow, procedure) {
    flow.node_at.get(back) is some(some(node))
      and begins_at(flow, node, back)
      and flow.is_reached[node]
      and can_unwind(flow, stack[..stack.size - 1], flow.nodes[node].procedure)
  }
}

pub spec fn is_on_flow(flow: Flow, stack: [Size], address: Size) -> Bool {
  flow.node_at.get(address) is some(some(node))
    and node < flow.nodes.size
    and flow.is_reached[node]
    and can_unwind(flow, stack, flow.nodes[node].procedure)
}

pub spec fn starts_node(flow: Flow, address: Size) -> Bool {
  flow.node_at.get(address) is some(some(node)) and begins_at(flow, node, address)
}

// A path only enters a node at its start, and stays in one line while it's there.
pub proof fn paths_stay_on_reached_nodes(
  flow: Flow,
  program: Image,
  line_words: Length,
  path: [Address],
  address: Address,
) {
  require follows(flow, program, line_words), leads_to(program, path, address)
  decreases path.size
  claim is_on_flow(flow, stack_after(program, path), address)
  claim starts_node(flow, address)
    or (path.last() is some(last) and last / line_words == address / line_words)

  if path.last() is some(last) {
    earlier = path[..path.size - 1]
    paths_stay_on_reached_nodes(flow, program, line_words, earlier, last)
    prove follows_instruction(flow, program, line_words, last)
    stack = stack_after(program, earlier)
    instruction = program.code[last]
    if instruction.opcode is :dispatch {
      prove follows_table(flow, program, instruction.operand)
      prove starts_node(flow, address)
      prove is_on_flow(flow, stack + [last + 1], address)
    }
  }
}
