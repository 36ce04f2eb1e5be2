// The file format of a Lark image. Numbers are little-endian, and addresses and sizes count words.
//
//   4 bytes   "LRK1"
//   u16       the entry point
//   u32       how many routines there are. Each is a u16 start, a u32 size, and its name as a u32
//             count of bytes and then the bytes
//   u32       how many dispatch tables there are. Each is a u32 count and that many u16 addresses
//   u32       the size of the code, and then a u32 for each word of it, from address 0
//
// There's no checksum, so damage that leaves a valid program isn't noticed.
import cursor
import ./image { Flaw, Image, Length, Routine }
import ./isa { Address, Instruction }

const magic = "LRK1"

pub type Damage =
  | not_an_image
  | truncated
  | trailing_bytes
  | bad_routine_size(Size)
  | unknown_opcode(Address)
  | flawed(Flaw)

pub Damage is Shown {
  fn text(self) -> Text {
    match self {
      :not_an_image => "it isn't a Lark image"
      :truncated => "the image is cut short"
      :trailing_bytes => "there's more data after the code"
      :bad_routine_size(index) => "routine {index} has an impossible size"
      :unknown_opcode(at) => "the word at {isa.address_text(at)} isn't an instruction"
      :flawed(flaw) => flaw.text()
    }
  }
}

pub fn encode(program: Image) -> List<u8> {
  var file = copy magic.bytes
  file.put_le16(u16(program.entry))

  file.put_le32(u32(program.routines.size))
  for routine in program.routines {
    file.put_le16(u16(routine.start))
    file.put_le32(u32(routine.size))
    file.put_le32(u32(routine.name.size))
    file.extend(routine.name)
  }

  file.put_le32(u32(program.tables.size))
  for targets in program.tables {
    file.put_le32(u32(targets.size))
    for target in targets { file.put_le16(u16(target)) }
  }

  file.put_le32(u32(program.code.size))
  for instruction in program.code { file.put_le32(instruction.encode()) }

  file
}

// No count is trusted: each list grows only as its items are read.
pub fn decode(file: [u8]) -> Image fails Damage {
  claim never panics

  var input = cursor.new(file.strip_prefix(magic) else fail :not_an_image)
  read_image(edit input) catch e {
    match e {
      cursor.Error(_) => fail :truncated
      Flaw(flaw) => fail :flawed(flaw)
      Damage(damage) => fail damage
    }
  }
}

fn read_image(edit input: cursor.Cursor) -> Image {
  entry = input.le16()
  routines = read_routines(edit input)
  tables = read_tables(edit input)
  code = read_code(edit input)
  if not input.is_at_end() { fail Damage.trailing_bytes }
  Image.new(code, routines, tables, entry)
}

fn read_routines(edit input: cursor.Cursor) -> List<Routine> {
  var routines = List<Routine>()
  for index in 0..Int(input.le32()) {
    start = input.le16()
    size = Length.of(input.le32()) else fail Damage.bad_routine_size(index)
    name_size = input.le32()
    name = input.bytes(name_size).utf8() else fail Flaw.bad_name(index)
    routines.push(Routine { name, start, size })
  }

  routines
}

fn read_tables(edit input: cursor.Cursor) -> List<List<Address>> {
  var tables = List<List<Address>>()
  for _ in 0..input.le32() {
    var targets = List<Address>()
    for _ in 0..input.le32() { targets.push(input.le16()) }
    tables.push(targets)
  }

  tables
}

fn read_code(edit input: cursor.Cursor) -> List<Instruction> {
  size = Int(input.le32())
  if size > isa.memory_words { fail Flaw.too_large }
  var code = List<Instruction>()
  for address in 0..size {
    code.push(isa.decode(input.le32()) else fail Damage.unknown_opcode(address))
  }

  code
}
