// The instruction set of Lark, the invented processor.
//
// Every instruction is one 32-bit word:
//
//   bits 31-24  opcode, which is its position in the table below
//   bits 23-20  register a
//   bits 19-16  register b
//   bits 15-0   operand: a number, a code address or the index of a dispatch table
//
// No instruction can move a code address into a register or out of one, and return addresses are
// kept on a hardware stack. So every reference to code is in plain sight, and can be relocated.

must not panic

pub const word_bytes = 4
pub const memory_words = 1 << 16

// Addresses count words. Only reports and options count bytes.
pub type Address = Int where 0 <= it < memory_words
pub type Register = u8 where it < 16

// What an instruction's operand field holds.
pub type Operand = unused | number | label | routine | dispatch_table

// `continues` says whether the instruction at the next address can be the routine's next one.
pub table Opcode  | mnemonic: Str | registers: Int | operand: Operand | continues: Bool {
  pad             | "pad"         | 0              | :unused          | false
  nop             | "nop"         | 0              | :unused          | true
  halt            | "halt"        | 0              | :unused          | false
  ret             | "ret"         | 0              | :unused          | false
  jump            | "jump"        | 0              | :label           | false
  jump_if_zero    | "jz"          | 1              | :label           | true
  jump_if_nonzero | "jnz"         | 1              | :label           | true
  call            | "call"        | 0              | :routine         | true
  dispatch        | "dispatch"    | 1              | :dispatch_table  | true
  set             | "set"         | 1              | :number          | true
  add_number      | "addi"        | 1              | :number          | true
  subtract_number | "subi"        | 1              | :number          | true
  shift_left      | "shl"         | 1              | :number          | true
  shift_right     | "shr"         | 1              | :number          | true
  move            | "mov"         | 2              | :unused          | true
  add             | "add"         | 2              | :unused          | true
  subtract        | "sub"         | 2              | :unused          | true
  bit_and         | "and"         | 2              | :unused          | true
  bit_or          | "or"          | 2              | :unused          | true
  bit_xor         | "xor"         | 2              | :unused          | true
  load            | "load"        | 2              | :number          | true
  store           | "store"       | 2              | :number          | true
  input           | "in"          | 1              | :number          | true
  output          | "out"         | 1              | :number          | true
}

pub data Instruction { opcode: Opcode, a: Register = 0, b: Register = 0, operand: u16 = 0 }

// The word of zeros that fills the gaps between routines.
pub const pad = Instruction { opcode: :pad }

// Whether the operand is a code address, which has to change when its target moves.
pub fn Instruction.has_target(self) -> Bool {
  claim result == (@opcode is :jump | :jump_if_zero | :jump_if_nonzero | :call)

  @opcode.operand is :label | :routine
}

pub fn Instruction.encode(self) -> u32 {
  claim decode(result) == self

  u32(Int(@opcode) * 0x100_0000 + Int(@a) * 0x10_0000 + Int(@b) * 0x1_0000 + @operand)
}

// Returns none if the opcode isn't one of Lark's.
pub fn decode(word: u32) -> Instruction? {
  Instruction {
    opcode: try Opcode.all.get(word >> 24),
    a: u8((word >> 20) & 15),
    b: u8((word >> 16) & 15),
    operand: u16.wrap(word),
  }
}

// Writes an address in bytes, as every message and report does.
pub fn address_text(address: Address) -> Text { "0x{(address * word_bytes).hex(5)}" }
