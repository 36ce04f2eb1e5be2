// The plain version of the analysis. It runs the program along every path, one instruction at a
// time, with a real call stack and a real cache slot. It uses none of the analyzer's code.
import ./image { Image }

// The line in the slot, or none if that's empty.
pub type Content = Int?

pub data Exploration {
  contents: List<List<Set<Content>>>,  // By slot and address: what can be there before the fetch.
  is_complete: Bool,                   // False if a path was given up at a call that was too deep.
}

type State { address: Int, stack: List<Int>, content: Content }

pub fn explore(program: Image, slots: Size, line_words: Size, deepest: Size) -> Exploration {
  var found = Exploration { contents: [], is_complete: true }
  for slot in 0..slots {
    var contents = List.filled(program.code.size, Set<Content>()), seen = Set<State>()
    var pending: List<State> = [State { address: program.entry, stack: [], content: none }]
    while pending.pop() is some(state) {
      if state.stack.size > deepest { found.is_complete = false }
      if state.stack.size > deepest or seen.has(state) { continue }
      seen.add(state)
      contents[state.address].add(state.content)

      line = state.address / line_words
      content = if line % slots == slot { some(line) } else { state.content }
      pending.append(next_states(program, State { ..state, content }))
    }

    found.contents.push(contents)
  }

  found
}

fn next_states(program: Image, state: State) -> List<State> {
  instruction = program.code[state.address]
  onward = State { ..state, address: state.address + 1 }
  jumped = State { ..state, address: instruction.operand }
  match instruction.opcode {
    :pad => panic("the program ran into padding")
    :halt => []
    :jump => [jumped]
    :jump_if_zero | :jump_if_nonzero => [onward, jumped]
    :call => [state.calling(instruction.operand)]
    :dispatch => program.tables[instruction.operand].map(target => state.calling(target))
    :ret => {
      address = state.stack.last() else return []
      [State { ..state, address, stack: copy state.stack[..state.stack.size - 1] }]
    }
    else => [onward]
  }
}

fn State.calling(self, address: Int) -> State {
  State { ..self, address, stack: @stack + [@address + 1] }
}
