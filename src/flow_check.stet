// Checks a Flow against its image. Nothing is proved about how a Flow is built, so the proofs about
// the cache start from this check, which every Flow has to pass.
part proofs/flow_check

import ./flow { Flow, Procedure }
import ./image { Image, Length }
import ./isa { Address }
import ./paths { leads_to, stack_after }

// Whether the graph has every step that the program can take from a reached instruction.
pub fn follows(flow: Flow, program: Image, line_words: Length) -> Bool {
  flow.node_at.size == program.code.size
    and enters(flow, flow.main, program.entry)
    and (every address in 0..program.code.size {
      follows_instruction(flow, program, line_words, address)
    })
    and every table in 0..program.tables.size { follows_table(flow, program, table) }
}

pub fn follows_instruction(flow: Flow, program: Image, line_words: Length, address: Int) -> Bool {
  some(some(index)) = flow.node_at.get(address) else return true
  node = flow.nodes.get(index) else return false
  stretch = node.stretch else return false
  instruction = program.code.get(address) else return false
  if address < stretch.start or address / line_words != stretch.start / line_words { return false }
  if not flow.is_reached[index] { return true }

  (next, target) = (address + 1, Int(instruction.operand))
  match instruction.opcode {
    :pad | :halt => true
    :ret => node.callee is none and steps(flow, index, flow.procedures[node.procedure].exit)
    :jump => node.callee is none and steps_to(flow, index, target)
    :jump_if_zero | :jump_if_nonzero => {
      node.callee is none and steps_to(flow, index, target) and steps_to(flow, index, next)
    }
    :call => {
      node.callee is some(callee)
        and enters(flow, callee, target)
        and (not returns(flow, callee) or steps_to(flow, index, next))
    }
    :dispatch => {
      node.callee is some(callee)
        and callee == program.routines.size + target
        and flow.reaches(callee)
        and (not returns(flow, callee) or steps_to(flow, index, next))
    }
    // Either the stretch goes on, or the next node begins.
    else => flow.node_at.get(next) == some(some(index))
      or (node.callee is none and steps_to(flow, index, next))
  }
}

// A table that's reached fetches nothing, calls each of its entries, and returns if they do.
pub fn follows_table(flow: Flow, program: Image, table: Int) -> Bool {
  claim if result
      and flow.procedures.get(program.routines.size + table) is some(procedure)
      and flow.is_reached[procedure.entry] {
    flow.nodes[procedure.entry].stretch is none
      and flow.nodes[procedure.entry].callee is none
      and program.tables.get(table) is some(targets)
      and every target in targets {
        any site in flow.successors(procedure.entry) {
          calls_from_table(flow, procedure, site, target)
        }
      }
  }

  procedure = flow.procedures.get(program.routines.size + table) else return false
  targets = program.tables.get(table) else return false
  if not flow.is_reached[procedure.entry] { return true }
  if flow.nodes[procedure.entry].stretch is not none
      or flow.nodes[procedure.entry].callee is not none {
    return false
  }

  var called = Set<Address>()
  for site in flow.edges.successors(procedure.entry) {
    invariant every target in called {
      any earlier in flow.successors(procedure.entry) {
        calls_from_table(flow, procedure, earlier, target)
      }
    }

    callee = flow.nodes[site].callee else return false
    stretch = flow.nodes[flow.procedures[callee].entry].stretch else return false
    if calls_from_table(flow, procedure, site, stretch.start) { called.add(stretch.start) }
  }

  targets.all(target => called.has(target))
}

pub fn calls_from_table(flow: Flow, table: Procedure, site: Size, target: Int) -> Bool {
  follows_on(flow, table.entry, site)
    and flow.nodes[site].stretch is none
    and flow.nodes[site].callee is some(callee)
    and enters(flow, callee, target)
    and (not returns(flow, callee) or steps(flow, site, table.exit))
}

// The procedure's entry is reached, and begins with the address.
pub fn enters(flow: Flow, procedure: Size, address: Int) -> Bool {
  flow.procedures.get(procedure) is some(found)
    and begins_at(flow, found.entry, address)
    and flow.is_reached[found.entry]
}

pub fn returns(flow: Flow, procedure: Size) -> Bool {
  flow.procedures.get(procedure) is some(found) and flow.is_reached[found.exit]
}

pub fn begins_at(flow: Flow, node: Size, address: Int) -> Bool {
  flow.node_at.get(address) == some(some(node)) and flow.nodes.get(node)?.stretch?.start == address
}

// There's a step to the node that begins with the address.
pub fn steps_to(flow: Flow, from: Size, address: Int) -> Bool {
  flow.node_at.get(address) is some(some(to))
    and begins_at(flow, to, address)
    and steps(flow, from, to)
}

pub fn steps(flow: Flow, from: Size, to: Size) -> Bool {
  follows_on(flow, from, to) and flow.has_edge(from, to)
}

// The second node is reached, and is in the first one's procedure.
fn follows_on(flow: Flow, from: Size, to: Size) -> Bool {
  from < flow.nodes.size
    and to < flow.nodes.size
    and flow.is_reached[to]
    and flow.nodes[to].procedure == flow.nodes[from].procedure
}
