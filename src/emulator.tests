// A Lark processor with a real cache, for tests. It uses none of the analyzer's code.
import ./image { Image }
import ./isa { Address }

pub data Outcome {
  fetched: List<(Address, Bool)> = [],  // The first fetches, and whether each one hit.
  missed: List<Int> = [],               // The address of each fetch that missed.
  by_run: List<List<Int>> = [],         // The same, for each outermost run of the watched routine.
  output: List<(u16, u16)> = [],        // Each port and value written.
  starved: u16? = none,                 // The port that had nothing left.
  is_cut_short: Bool = false,           // Whether it ran out of steps.
}

// Runs a program until it halts. Every port reads from `input`, and reading past its end halts too.
// With `wanders`, r0 is also read from there at every step, so any program ends, by any path.
// With `ports`, each has its own input instead. With `steps`, it stops after that many fetches and
// keeps them all, and not just the first hundred.
pub fn run(
  program: Image,
  slots: Size,
  line_words: Size,
  input: [u16] = [],
  watched: Size? = none,
  wanders: Bool = false,
  ports: [List<u16>]? = none,
  steps: Size? = none,
) -> Outcome {
  var outcome = Outcome {}, cached = Map<Int, Int>(), unread = input
  var registers = [u16(0); 16], memory = Map<u16, u16>(), stack = List<Int>()
  var address: Int = program.entry, watched_depth: Size? = none
  var delivered = Map<u16, Int>()
  loop {
    if outcome.fetched.size == steps { return Outcome { ..outcome, is_cut_short: true } }
    if watched_depth is some(depth) and stack.size < depth { watched_depth = none }
    if watched_depth is none
        and watched is some(index)
        and program.routines[index].start == address {
      watched_depth = stack.size
      outcome.by_run.push([])
    }

    line = address / line_words
    is_hit = cached.get(line % slots) == line
    if outcome.fetched.size < (steps else 100) { outcome.fetched.push((address, is_hit)) }
    if not is_hit {
      outcome.missed.push(address)
      if watched_depth is not none { outcome.by_run[outcome.by_run.size - 1].push(address) }
    }

    cached[line % slots] = line

    if wanders {
      registers[0] = unread.first() else return outcome
      unread = unread[1..]
    }

    instruction = program.code[address]
    (operand, b) = (instruction.operand, registers[instruction.b])
    edit a = registers[instruction.a]
    address += 1
    match instruction.opcode {
      :pad => panic("the program ran into padding")
      :nop => {}
      :halt => return outcome
      :ret => address = stack.pop() else return outcome
      :jump => address = operand
      :jump_if_zero => if a == 0 { address = operand }
      :jump_if_nonzero => if a != 0 { address = operand }
      :call => stack.push(replace(edit address, operand))
      :dispatch => {
        target = program.tables[operand].get(a) else return outcome
        stack.push(replace(edit address, target))
      }
      :set => a = operand
      :add_number => a = a +% operand
      :subtract_number => a = a -% operand
      :shift_left => a = if operand < 16 { a <<% operand } else { 0 }
      :shift_right => a = if operand < 16 { a >> operand } else { 0 }
      :move => a = b
      :add => a = a +% b
      :subtract => a = a -% b
      :bit_and => a &= b
      :bit_or => a |= b
      :bit_xor => a ^= b
      :load => a = memory.get(b +% operand) else 0
      :store => memory[b +% operand] = a
      :input if ports is some(inputs) => {
        a = inputs.get(operand)?.get(delivered.get(operand) else 0)
          else return Outcome { ..outcome, starved: operand }
        delivered.increment(operand)
      }
      :input => {
        a = unread.first() else return outcome
        unread = unread[1..]
      }
      :output => outcome.output.push((operand, a))
    }
  }
}
