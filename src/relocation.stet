// What it means for one image to be another with its routines moved. This is only for claims, and
// says nothing of how the moving is done.
import ./image { Image }
import ./isa { Instruction }

// The routines are the same, and each instruction, table entry and entry point leads where it did.
pub spec fn is_same_program(before: Image, after: Image) -> Bool {
  has_same_routines(before, after)
    and has_same_instructions(before, after)
    and has_same_tables(before, after)
    and is_same_place(before, before.entry, after, after.entry)
}

// The gap before each routine is at least what it was, and has grown by less than `words`.
pub spec fn gaps_grow_by_less(before: Image, after: Image, words: Int) -> Bool {
  every index in 0..min(before.routines.size, after.routines.size) {
    0 <= after.gap_before(index) - before.gap_before(index) < words
  }
}

spec fn has_same_routines(before: Image, after: Image) -> Bool {
  after.routines.size == before.routines.size and every index in 0..before.routines.size {
    after.routines[index].name == before.routines[index].name
      and after.routines[index].size == before.routines[index].size
  }
}

spec fn has_same_instructions(before: Image, after: Image) -> Bool {
  every index in 0..min(before.routines.size, after.routines.size) {
    every offset in 0..before.routines[index].size {
      before.code.get(before.routines[index].start + offset) is some(was)
        and after.code.get(after.routines[index].start + offset) is some(now)
        and is_same_instruction(before, was, after, now)
    }
  }
}

spec fn is_same_instruction(
  before: Image,
  was: Instruction,
  after: Image,
  now: Instruction,
) -> Bool {
  (now.opcode, now.a, now.b) == (was.opcode, was.a, was.b)
    and if was.has_target() {
      is_same_place(before, was.operand, after, now.operand)
    } else {
      now.operand == was.operand
    }
}

spec fn has_same_tables(before: Image, after: Image) -> Bool {
  after.tables.size == before.tables.size and every table in 0..before.tables.size {
    after.tables[table].size == before.tables[table].size
      and every entry in 0..before.tables[table].size {
        is_same_place(before, before.tables[table][entry], after, after.tables[table][entry])
      }
  }
}

// The two addresses are equally far into the same routine.
spec fn is_same_place(before: Image, was: Int, after: Image, now: Int) -> Bool {
  every index in 0..min(before.routines.size, after.routines.size) {
    if before.routines[index].contains(was) {
      now - after.routines[index].start == was - before.routines[index].start
    }
  }
}
