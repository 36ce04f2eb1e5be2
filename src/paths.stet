// What it means for a fetch to hit or miss on a path. This is only for claims. It speaks of an
// image's instructions and of a real call stack and cache, and uses none of the analyzer's code.
//
// A path is the addresses that have been fetched since reset, in order.
import ./cache_shape { Shape }
import ./image { Image, Routine }
import ./isa { Address }

// Whether the program can fetch the whole path, and then the address. Any branch may go either way,
// and a dispatch may call any entry of its table.
pub spec fn leads_to(program: Image, path: [Address], address: Address) -> Bool {
  last = path.last() else return address == program.entry
  earlier = path[..path.size - 1]
  instruction = program.code.get(last) else return false
  leads_to(program, earlier, last) and match instruction.opcode {
    :pad | :halt => false
    :jump | :call => address == instruction.operand
    :jump_if_zero | :jump_if_nonzero => address == instruction.operand or address == last + 1
    :dispatch => program.tables.get(instruction.operand) is some(targets)
      and any target in targets { target == address }
    :ret => stack_after(program, earlier).last() == address
    else => address == last + 1
  }
}

// The return address of each call that's still running, with the latest last.
pub spec fn stack_after(program: Image, path: [Address]) -> [Size] {
  last = path.last() else return []
  stack = stack_after(program, path[..path.size - 1])
  instruction = program.code.get(last) else return stack
  match instruction.opcode {
    :call | :dispatch => stack + [last + 1]
    :ret => stack[..max(stack.size - 1, 0)]
    else => stack
  }
}

// The cache starts empty, and each slot holds the last line that was fetched into it.
pub spec fn is_cached(shape: Shape, path: [Address], line: Int) -> Bool {
  last = path.last() else return false
  fetched = last / shape.line_words
  if fetched % shape.slots == line % shape.slots {
    fetched == line
  } else {
    is_cached(shape, path[..path.size - 1], line)
  }
}

// Whether the fetch after a path is during a run of the routine: either it's in the routine, or a
// call that the routine made hasn't returned.
pub spec fn is_during_run(
  program: Image,
  routine: Routine,
  path: [Address],
  address: Address,
) -> Bool {
  routine.contains(address) or any back in stack_after(program, path) { routine.contains(back - 1) }
}

// How many of a path's fetches miss during runs of the routine.
pub spec fn misses_during_runs(
  program: Image,
  shape: Shape,
  routine: Routine,
  path: [Address],
) -> Int {
  last = path.last() else return 0
  earlier = path[..path.size - 1]
  is_miss = not is_cached(shape, earlier, last / shape.line_words)
  misses_during_runs(program, shape, routine, earlier)
    + Int(is_miss and is_during_run(program, routine, earlier, last))
}
