// A gap, and then a routine named "f" that dispatches to itself and returns.
const sample: List<u8> = concat([
  "LRK1",
  [1, 0],
  [1, 0, 0, 0, 1, 0, 2, 0, 0, 0, 1, 0, 0, 0, 'f'],
  [1, 0, 0, 0, 1, 0, 0, 0, 1, 0],
  [3, 0, 0, 0, 0, 0, 0, 0, 0, 0, 0x50, 8, 0, 0, 0, 3],
])

fn changed(position: Size, byte: u8) -> List<u8> {
  var file = copy sample
  file[position] = byte
  file
}

test "the format, worked by hand" {
  program = decode(sample)
  expect program.entry == 1
  expect program.routines == [Routine { name: "f", start: 1, size: 2 }]
  expect program.tables.size == 1 and program.tables[0] == [1]
  expect program.code
    == [isa.pad, Instruction { opcode: :dispatch, a: 5 }, Instruction { opcode: :ret }]
  expect encode(program) == sample
}

test "a file that's cut short anywhere is refused" {
  for size in 4..sample.size { expect decode(sample[..size]) fails :truncated }
}

test "each kind of damage is named" {
  expect decode(each("", "LRK", "ELF\n")) fails :not_an_image
  expect decode(concat([sample, [0]])) fails :trailing_bytes
  expect decode(changed(12, 0)) fails :bad_routine_size(0)
  expect decode(changed(20, 0xff)) fails :flawed(:bad_name(0))
  expect decode(changed(34, 0xff)) fails :flawed(:too_large)
  expect decode(changed(46, 0xff)) fails :unknown_opcode(2)
  expect decode(changed(4, 2)) fails :flawed(:bad_entry)
}

test "a file with any one byte changed is refused, or is written back as it was read" {
  for position in 0..sample.size {
    for byte in 0..256 {
      file = changed(position, u8(byte))
      program = decode(file) catch _ { continue }
      expect encode(program) == file
    }
  }
}
