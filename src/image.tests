import random
import ./cache
import ./emulator { one_word_cache }
import ./helpers {
  assembled, counted_program, random_critical, random_input, random_shape, random_traffic,
  replayable_program,
}
import ./image_file
import ./replay { Workload }
import ./survey { Question, Survey }

const ret = Instruction { opcode: :ret }

fn with_operand(opcode: isa.Opcode, operand: u16) -> Instruction { Instruction { opcode, operand } }

// Has `first` as the first of main's two instructions, then a gap, and then a routine at 3.
fn sample(first: Instruction, tables: List<List<Address>> = [], entry: Address = 0) -> Image {
  routines = [Routine { name: "main", start: 0, size: 2 }, Routine { name: "f", start: 3, size: 2 }]
  Image.new([first, ret, isa.pad, ret, ret], routines, tables, entry)
}

// Four returns, divided into these routines.
fn divided(routines: [(Str, Address, Length)]) -> Image {
  listed = routines.map(((name, start, size)) => Routine { name, start, size })
  Image.new([ret, ret, ret, ret], listed, [], 0)
}

test "an address is found in its routine, and a gap is in none" {
  image = sample(ret)
  found: List<Size?> = [0, 0, none, 1, 1, none]
  for address, expected in found { expect image.find_routine(address) == expected }
}

test "a jump stays in its routine" {
  opcode = each(isa.Opcode.jump, :jump_if_zero, :jump_if_nonzero)
  _ = sample(with_operand(opcode, 1))
  expect sample(with_operand(opcode, each(2, 3, 9))) fails :jump_leaves_routine(0)
}

test "a call, a table and the entry point lead to the start of a routine" {
  _ = sample(with_operand(:call, 3), [[0, 3]], 3)
  wrong: u16 = each(1, 2, 4, 5)
  expect sample(with_operand(:call, wrong)) fails :call_misses_routine(0)
  expect sample(ret, [[0], [3, wrong]]) fails :bad_table(1)
  expect sample(ret, entry: wrong) fails :bad_entry
}

test "a dispatch needs a table with something in it" {
  _ = sample(with_operand(:dispatch, 0), [[3]])
  expect sample(with_operand(:dispatch, 1), [[3]]) fails :unknown_table(0)
  expect sample(with_operand(:dispatch, 0), [[]]) fails :bad_table(0)
}

test "routines are in order, apart, and cover all of the code" {
  _ = divided([("a", 0, 1), ("_b2", 1, 3)])
  expect divided([("a", 0, 2), ("b", 1, 3)]) fails :misplaced_routine("b")
  expect divided([("a", 0, 5)]) fails :misplaced_routine("a")
  expect divided([("a", 0, 1), ("b", 2, 2)]) fails :code_outside_routine(1)
  expect divided([("a", 0, 3)]) fails :code_outside_routine(3)
  expect sample(isa.pad) fails :padding_inside_routine(0)
  expect Image.new([], [], [], 0) fails :bad_entry
}

test "names are plain and distinct" {
  expect divided([(each("", "1a", "a b", "é", "a\n"), 0, 4)]) fails :bad_name(0)
  expect divided([("a", 0, 1), ("a", 1, 3)]) fails :repeated_name("a")
}

test "a routine can't run on into the next" {
  last = with_operand(each(isa.Opcode.nop, :call, :jump_if_zero), 0)
  expect Image.new(
    [last],
    [Routine { name: "a", start: 0, size: 1 }],
    [],
    0,
  ) fails :open_ended_routine("a")
}

test "the code can fill memory, and no more" {
  routines = [Routine { name: "a", start: 0, size: memory_words }]
  _ = Image.new(List.filled(memory_words, ret), routines, [], 0)
  expect Image.new(List.filled(memory_words + 1, ret), routines, [], 0) fails :too_large
}

test "a gap moves every kind of reference, and no plain number" {
  original =
    assembled("table t f main|routine f|set r1 2|ret|routine main|top:|call f|call main|jump top")
  padded = original.with_gap(1, 3)
  expect padded.code.map(instruction => instruction.encode())
    == [0x0910_0002, 0x0300_0000, 0, 0, 0, 0x0700_0000, 0x0700_0005, 0x0400_0005]
  expect padded.routines.map(routine => routine.start) == [0, 5]
  expect padded.tables[0] == [0, 5] and padded.entry == 5 and padded.padding() == 3
}

test "a gap can take the last routine to the end of memory" {
  padded =
    assembled("routine main|call f|halt|routine f|top:|jump top").with_gap(1, memory_words - 3)
  expect padded.code[0].operand == 0xffff and padded.code[0xffff].operand == 0xffff
  expect image_file.decode(image_file.encode(padded)) == padded
}

test "a padded program is valid, and does what the original did" (seed: u64, gaps: [u8; 3]) {
  set_time_limit(120s)
  var rng = random.new(seed)
  original = counted_program(edit rng)
  var padded = copy original
  for words in gaps {
    padded = padded.with_gap(rng.below(original.routines.size), words)
  }

  expect image_file.decode(image_file.encode(padded)) == padded
  input = random_input(edit rng)
  expect emulator.run(padded, one_word_cache, input).output
    == emulator.run(original, one_word_cache, input).output
}

test "taking padding out of a gap is as if it had never been put there" (seed: u64) {
  var rng = random.new(seed)
  original = counted_program(edit rng)
  (routine, kept, extra) = (rng.below(original.routines.size), rng.below(3), rng.below(50))
  expect original.with_gap(routine, kept + extra).with_gap(routine, -extra)
    == original.with_gap(routine, kept)
}

test "a fill is padding after the last routine, and counts toward the next fill" {
  original = sample(with_operand(:call, 3), [[0, 3]], 3)
  expect [1, 2, 4, 8, 16].map(page_words => original.fill_needed(page_words)) == [0, 1, 3, 3, 11]

  filled = original.with_fill(3)
  expect filled
    == Image.new(original.code + [isa.pad, isa.pad, isa.pad], original.routines, [[0, 3]], 3)
  expect [4, 8, 16].map(page_words => filled.fill_needed(page_words)) == [0, 0, 8]
}

test "a fill can reach the end of memory" {
  filled = sample(ret).with_fill(sample(ret).fill_needed(memory_words))
  expect filled.code.size == memory_words
  expect image_file.decode(image_file.encode(filled)) == filled
}

test "a fill changes no verdict, cached line, count or conflict" (seed: u64, has_traffic: Bool) {
  set_time_limit(120s)
  var rng = random.new(seed)
  (original, shape) = (replayable_program(edit rng), random_shape(edit rng))
  words = rng.below(100)
  filled = original.with_fill(words)
  expect cache.classify(filled, shape)
    == cache.classify(original, shape) + List.filled(words, cache.Verdict.unreached)

  for routine in original.routines {
    last = routine.end() - 1
    expect cache.residents_at(filled, shape, last) == cache.residents_at(original, shape, last)
  }

  var question = Question { shape, critical: random_critical(edit rng, original) }
  if has_traffic {
    question.workload = Workload { traffic: random_traffic(edit rng), steps: 600 }
  }

  (before, after) = (Survey.new(original, question), Survey.new(filled, question))
  expect after.total() == before.total() and after.conflicts() == before.conflicts()
  expect after.replay()?.by_run == before.replay()?.by_run
}
