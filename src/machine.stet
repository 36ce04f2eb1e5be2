// A Lark processor that runs a program on captured traffic, one instruction at a time. It has no
// cache, and discards its output.
import ./image { Image }
import ./isa { Address }
import ./paths { leads_to, stack_after }
import ./traffic { Traffic }

const data_words = 1 << 16

// Why a program can't go on. `starved` has the port that ran out.
pub type Stop = halted | starved(u16)

pub type Machine {
  pub readonly program: read Image,
  traffic: read Traffic,
  pub readonly address: Address,  // Of the instruction that the next step runs.
  registers: [u16; 16],
  memory: List<u16>,
  stack: List<u16>,                             // The return addresses, with the latest last.
  taken: List<Size>,                            // By port: how many values it has delivered.
  pub readonly path: ProofOnly<List<Address>>,  // What it fetched before `address`.
}
  claim leads_to(@program, @path, @address)
  claim @stack.size == stack_after(@program, @path).size
    and every index, back in @stack { back == stack_after(@program, @path)[index] }

pub fn Machine.new(program: Image, traffic: Traffic) -> Machine {
  claim identical(result.program, program) and result.path.is_empty()

  Machine {
    program,
    traffic,
    address: program.entry,
    registers: [0; 16],
    memory: List.filled(data_words, 0),
    stack: [],
    taken: List.filled(traffic.by_port.size, 0),
    path: proof_only([]),
  }
}

// How many calls haven't returned yet.
pub fn Machine.depth(self) -> Size {
  claim result == stack_after(@program, @path).size

  @stack.size
}

// Runs the instruction at `address`. Returns why, if there's none after it.
pub fn Machine.step(edit self) -> Stop? {
  claim identical(@program, old @program)
  claim if result is none { @path == old @path + [old @address] }

  instruction = @program.code[@address]
  (operand, b) = (instruction.operand, @registers[instruction.b])
  edit a = @registers[instruction.a]
  var next = @address + 1
  match instruction.opcode {
    :pad => panic("an Image's routines never lead into padding")
    :nop | :output => {}
    :halt => return :halted
    :ret => next = @stack.pop() else return :halted
    :jump => next = operand
    :jump_if_zero => if a == 0 { next = operand }
    :jump_if_nonzero => if a != 0 { next = operand }
    :call => @stack.push(u16(replace(edit next, operand)))
    :dispatch => {
      target = @program.tables[operand].get(a) else return :halted
      @stack.push(u16(replace(edit next, target)))
    }
    :set => a = operand
    :add_number => a = a +% operand
    :subtract_number => a = a -% operand
    :shift_left => a = if operand < 16 { a <<% operand } else { 0 }
    :shift_right => a = if operand < 16 { a >> operand } else { 0 }
    :move => a = b
    :add => a = a +% b
    :subtract => a = a -% b
    :bit_and => a &= b
    :bit_or => a |= b
    :bit_xor => a ^= b
    :load => a = @memory[b +% operand]
    :store => @memory[b +% operand] = a
    :input => {
      taken = @taken.get(operand) else return :starved(operand)
      a = @traffic.by_port[operand].get(taken) else return :starved(operand)
      @taken[operand] += 1
    }
  }

  @path = proof_only(@path + [@address])
  @address = next
  none
}
