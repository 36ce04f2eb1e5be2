test "words, worked by hand" {
  expect pad.encode() == 0
  expect Instruction { opcode: :call, operand: 0x1234 }.encode() == 0x0700_1234
  expect decode(0x14f2_ffff) == Instruction { opcode: :load, a: 15, b: 2, operand: 0xffff }
  expect decode(0x1800_0000) is none
}

test "a word that decodes is written back unchanged" (word: u32) {
  if decode(word) is some(instruction) { expect instruction.encode() == word }
}

expect address_text(0xffff) == "0x3fffc"
