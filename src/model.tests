// Two plain versions of the analysis. They run the program along every path, one instruction at a
// time, with a real cache slot. They use none of the analyzer's code.
import random
import ./helpers { random_program, random_shape }
import ./image { Image }

// The line in the slot, or none if that's empty.
pub type Content = Int?

// By slot and address: what can be there before the fetch.
pub type Contents = List<List<Set<Content>>>

pub data Exploration {
  contents: Contents,
  is_complete: Bool,  // False if a path was given up at a call that was too deep.
}

type State { address: Int, stack: List<Int>, content: Content }

// Keeps a real call stack, so it can't follow recursion to its end.
pub fn explore(program: Image, slots: Size, line_words: Size, deepest: Size) -> Exploration {
  var found = Exploration { contents: [], is_complete: true }
  for slot in 0..slots {
    var contents = List.filled(program.code.size, Set<Content>()), seen = Set<State>()
    var pending: List<State> = [State { address: program.entry, stack: [], content: none }]
    while pending.pop() is some(state) {
      if state.stack.size > deepest { found.is_complete = false }
      if state.stack.size > deepest or seen.has(state) { continue }
      seen.add(state)
      contents[state.address].add(state.content)

      pending.append(next_states(program, state.after_fetch(slots, line_words, slot)))
    }

    found.contents.push(contents)
  }

  found
}

// How a routine was entered. What it goes on to do, until it returns, depends on nothing else.
type Call { start: Int, content: Content }

// A place inside a call. The start of the program is in none.
type Visit { call: Call?, address: Int, content: Content }

// Follows recursion to any depth. It explores each Call once, and whenever that's seen to return,
// every caller that made the same Call goes on from there.
pub fn explore_any_depth(program: Image, slots: Size, line_words: Size) -> Contents {
  List.filled_by(slots, slot => {
    var contents = List.filled(program.code.size, Set<Content>()), seen = Set<Visit>()
    var waiting = Set<(Call, Visit)>(), returned = Set<(Call, Content)>()
    var pending: List<Visit> = [Visit { call: none, address: program.entry, content: none }]
    while pending.pop() is some(visit) {
      if seen.has(visit) { continue }
      seen.add(visit)
      contents[visit.address].add(visit.content)

      before = State { address: visit.address, stack: [], content: visit.content }
      state = before.after_fetch(slots, line_words, slot)
      if program.code[visit.address].opcode is :ret and visit.call is some(call) {
        returned.add((call, state.content))
        for (callee, caller) in waiting {
          if callee == call { pending.push(Visit { ..caller, content: state.content }) }
        }
      }

      for next in next_states(program, state) {
        [back] = next.stack else {
          pending.push(Visit { ..visit, address: next.address, content: next.content })
          continue
        }

        call = Call { start: next.address, content: next.content }
        caller = Visit { ..visit, address: back }
        waiting.add((call, caller))
        pending.push(Visit { call, address: call.start, content: call.content })
        for (callee, content) in returned {
          if callee == call { pending.push(Visit { ..caller, content }) }
        }
      }
    }

    contents
  })
}

fn State.after_fetch(self, slots: Size, line_words: Size, slot: Size) -> State {
  line = @address / line_words
  State { ..self, content: if line % slots == slot { some(line) } else { @content } }
}

fn next_states(program: Image, state: State) -> List<State> {
  instruction = program.code[state.address]
  onward = State { ..state, address: state.address + 1 }
  jumped = State { ..state, address: instruction.operand }
  match instruction.opcode {
    :pad => panic("the program ran into padding")
    :halt => []
    :jump => [jumped]
    :jump_if_zero | :jump_if_nonzero => [onward, jumped]
    :call => [state.calling(instruction.operand)]
    :dispatch => program.tables[instruction.operand].map(target => state.calling(target))
    :ret => {
      address = state.stack.last() else return []
      [State { ..state, address, stack: copy state.stack[..state.stack.size - 1] }]
    }
    else => [onward]
  }
}

fn State.calling(self, address: Int) -> State {
  State { ..self, address, stack: @stack + [@address + 1] }
}

test "the two models agree, as far as the one with a stack can go" (seed: u64, is_recursive: Bool) {
  set_time_limit(120s)
  var rng = random.new(seed)
  (program, shape) = (random_program(edit rng, 3, 7, is_recursive), random_shape(edit rng))
  shallow = explore(program, shape.slots, shape.line_words, 4)
  deep = explore_any_depth(program, shape.slots, shape.line_words)

  if shallow.is_complete { expect deep == shallow.contents }
  for slot, by_address in shallow.contents {
    for address, contents in by_address { expect deep[slot][address].has_all(contents) }
  }
}
