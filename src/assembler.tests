import random
import ./helpers { with_random_endings }

fn mistake_in(source: Str) -> Text {
  _ = assemble(source) catch mistake { return mistake.text() }
  "no mistake"
}

test "each kind of operand is assembled, and a label belongs to its routine" {
  program = assemble("""
    table handlers main f  ; names can be used before they're defined
    routine f
    top:
      load r1, r15, 0x10
      jnz r1, top
      ret

    routine main
      call f
    top:
      dispatch r2, handlers
      jump top
    """)

  expect program.code.map(instruction => instruction.encode())
    == [0x141f_0010, 0x0610_0000, 0x0300_0000, 0x0700_0000, 0x0820_0000, 0x0400_0004]
  expect program.routines
    == [Routine { name: "f", start: 0, size: 3 }, Routine { name: "main", start: 3, size: 3 }]
  expect program.tables[0] == [3, 0] and program.entry == 3
}

test "a comment that ends in a bare carriage return doesn't swallow the next instruction" {
  expect assemble("routine main\nnop ; wait\rout r0, 1\nret").code.size == 3
}

table WrongLine | source: Str     | message: Str {
  mnemonic      | "fly r1"        | "fly isn't an instruction"
  padding       | "pad"           | "pad isn't an instruction"
  count         | "add r1"        | "add takes 2 operands"
  register      | "mov r1, r16"   | "r16 isn't a register from r0 to r15"
  large         | "set r1, 65536" | "65536 isn't a number from 0 to 65535"
  negative      | "set r1, -1"    | "-1 isn't a number from 0 to 65535"
  label         | "jump main"     | "this routine has no label named main"
  callee        | "call f"        | "there's no routine named f"
  dispatch      | "dispatch r0 t" | "there's no table named t"
  entry         | "table t f"     | "there's no routine named f"
  no_entry      | "table t"       | "expected table NAME ROUTINE..."
  repeated      | "routine main"  | "main is already defined"
  bad_name      | "9:"            | "9 isn't a valid name"
  crowded       | "top: nop"      | "a label needs a line of its own"
}

test "a mistake is reported with its line" {
  wrong = each(WrongLine.all)
  expect mistake_in("routine main\n{wrong.source}\nret") == "line 2: {wrong.message}"
}

test "each line is assembled and numbered, however the lines end" (seed: u64) {
  var rng = random.new(seed), lines: List<Text> = ["routine main"], code = List<Instruction>()
  for value in 0..rng.below(12) {
    lines.grow_by(rng.below(3), "")
    lines.push("set r0, {value}")
    code.push(Instruction { opcode: :set, operand: u16(value) })
  }

  lines.push("ret")
  code.push(Instruction { opcode: :ret })
  expect assemble(with_random_endings(edit rng, lines)).code == code

  bad = rng.between(1, lines.size - 1)
  lines[bad] = "fly"
  expect mistake_in(with_random_endings(edit rng, lines))
    == "line {bad + 1}: fly isn't an instruction"
}

test "mistakes in the program as a whole" {
  expect mistake_in("") == "there's no routine named main"
  expect mistake_in("nop") == "line 1: this comes before the first routine"
  expect mistake_in("routine f\nroutine main\nret") == "f is empty"
  expect mistake_in("routine main\nnop") == "main doesn't end with ret, jump or halt"
  expect mistake_in("routine main\njump end\nend:") == "the jump at 0x00000 leaves its routine"
}

test "a program can fill memory, and no more" {
  full = "routine main\n" + "ret\n".repeat(isa.memory_words)
  expect assemble(full).code.size == isa.memory_words
  expect mistake_in(full + "ret") == "line 65538: Lark's memory is full"
}

test "no text makes the assembler panic" (line: Text) {
  _ = mistake_in("routine main\n{line}\nret")
}
