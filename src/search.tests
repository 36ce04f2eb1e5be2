import random { Rng }
import ./assembler
import ./count_model
import ./emulator { no_traffic, one_word_cache }
import ./helpers {
  ReplayCase, assembled, counted_program, idle, random_critical, random_input, random_program,
  random_shape, steady_program,
}
import ./image { Image }
import ./survey { Question, Survey }
import ./traffic { Traffic }

fn plan_for(program: Image, shape: Shape, allowance: Size) -> Plan {
  Plan.new(program, Question { shape, critical: program.routine_at(program.entry) }, allowance)
}

// A loop that calls routines of `size` words, which all start a multiple of `spacing` apart.
fn stacked(count: Size, size: Size, spacing: Size) -> Image {
  calls = List.filled_by(count, index => "call r{index}|").join("")
  routines = List.filled_by(count, index => {
    "|{idle("r{index}", size)}|{idle("unused{index}", spacing - size)}"
  })

  assembled("routine main|top:|{calls}jnz r1 top|halt{routines.join("")}")
}

test "routines that share their slots are all moved apart" {
  var plan = plan_for(stacked(4, 2, 16), Shape { slots: 16, line_words: 1 }, 100)
  expect plan.survey.conflicts().size == 4  // Each evicts the one that ran before it.
  expect improve(edit plan, 100) == :no_move_helps
  expect plan.survey.conflicts().is_empty() and plan.image.padding() == 6

  // Each of the path's words misses once.
  expect plan.survey.total() == 6 + 4 * 2
}

test "the smallest gap that works is found between the sizes that are weighed first" {
  size = each(1, 37, 100)
  var plan = plan_for(stacked(2, size, 300), Shape { slots: 300, line_words: 1 }, 1000)
  expect improve(edit plan, 100) == :no_move_helps
  expect plan.moves.map(move => move.words) == [size]
}

test "a cache's few free slots are found, however large the allowance is" {
  // main and big take all but the last two slots. small has to move by 13 to reach them.
  program = assembled(
    "routine main|top:|call big|call small|jump top|{idle("big", 123)}"
      + "|{idle("unused", 115)}|{idle("small", 2)}"
  )

  var plan = plan_for(program, Shape { slots: 128, line_words: 1 }, each(13, 16, 127, 1000))
  expect improve(edit plan, 100) == :no_move_helps
  expect plan.survey.conflicts().is_empty() and plan.image.padding() == 13
}

test "the search says why it stopped short" {
  (program, shape) = (stacked(4, 2, 16), Shape { slots: 8, line_words: 2 })
  var tight = plan_for(program, shape, 3)
  expect improve(edit tight, 100) == :no_room and tight.image.padding() == 2

  var hurried = plan_for(program, shape, 100)
  expect improve(edit hurried, 1) == :out_of_tries and hurried.moves.size == 1
}

test "it takes a try to weigh 64 sizes, and the search says if it hasn't weighed them all" {
  // The two routines can't both fit, so some conflict is left whatever the gap.
  var settled = plan_for(stacked(2, 150, 200), Shape { slots: 200, line_words: 1 }, 1000)
  expect improve(edit settled, 1000) == :no_move_helps

  // Two quick rounds take 3 tries each, and the thorough one takes 4 at each of the 3 places.
  expect improve(edit settled, 17) == :out_of_tries
  expect improve(edit settled, 18) == :no_move_helps
}

test "scarce padding isn't spent on a slight gain in the heaviest conflict" {
  // The long routines a and b share 30 slots. In the inner loop, c and d share one.
  program = assembled(
    "routine main|top:|call a|call b|inner:|call c|call d|jnz r1 inner|jnz r2 top|halt"
      + "|{idle("c", 1)}|{idle("a", 30)}|{idle("unused", 33)}|{idle("d", 1)}|{idle("b", 30)}"
  )

  var plan = plan_for(program, Shape { slots: 64, line_words: 1 }, 1)
  expect plan.survey.conflicts().map(each => (each.first, each.second)) == [(2, 5), (1, 4)]
  _ = improve(edit plan, 100)
  expect not plan.survey.conflicts().any(each => (each.first, each.second) == (1, 4))
}

test "no gap helps a routine that evicts itself" {
  program = assembled("routine main|top:|{"nop|".repeat(8)}jump top")
  var plan = plan_for(program, Shape { slots: 4, line_words: 1 }, 100)
  expect improve(edit plan, 100) == :no_move_helps and plan.moves.is_empty()
}

test "a gap is weighed as its image would be" (seed: u64, is_recursive: Bool) {
  set_time_limit(120s)
  var rng = random.new(seed)
  (program, shape) = (random_program(edit rng, 4, 8, is_recursive), random_shape(edit rng))
  (routine, lines) = (rng.below(4), rng.below(10))
  question = Question { shape, critical: random_critical(edit rng, program) }
  plan = Plan.new(program, question, program.padding())
  padded = program.with_gap(routine, lines * shape.line_words)
  expect misses_with_gap(plan, routine, lines) == Survey.new(padded, plan.question).total()
  expect misses_with_gap(Plan.new(padded, question, padded.padding()), routine, -lines)
    == plan.survey.total()
}

test "a gap is weighed as its image would be replayed" (seed: u64) {
  set_time_limit(120s)
  var rng = random.new(seed)
  case = ReplayCase.random(edit rng)
  (program, shape, question) = (case.program, case.shape, case.question())
  plan = Plan.new(program, question, program.padding())
  for routine in 0..program.routines.size {
    lines = rng.below(10)
    padded = program.with_gap(routine, lines * shape.line_words)
    expect misses_with_gap(plan, routine, lines) == Survey.new(padded, question).total()
    expect misses_with_gap(Plan.new(padded, question, padded.padding()), routine, -lines)
      == plan.survey.total()
  }
}

test "a further move is weighed as the image that results, even if it closes the gap" (seed: u64) {
  set_time_limit(120s)
  var rng = random.new(seed)
  (program, shape) = (counted_program(edit rng), random_shape(edit rng))
  var plan = plan_for(program, shape, 1000)
  _ = improve(edit plan, 1)
  [first] = plan.moves else return

  for lines in 1..shape.slots {
    var words = first.words + lines * shape.line_words
    if words >= shape.slots * shape.line_words { words -= shape.slots * shape.line_words }
    left = Survey.new(program.with_gap(first.routine, words), plan.question).total()
    expect trial(plan, first.routine, lines, 0).profit == first.misses - left
  }
}

test "each move lowers the count, and the result does what the original did" (seed: u64) {
  set_time_limit(120s)
  var rng = random.new(seed)
  (program, shape, spare) = (counted_program(edit rng), random_shape(edit rng), rng.below(24))
  var plan = plan_for(program, shape, program.padding() + spare)
  var count = plan.survey.total()
  _ = improve(edit plan, 20)

  for move in plan.moves { expect move.misses < replace(edit count, move.misses) }
  expect plan.image.code.size - program.code.size <= spare
  input = random_input(edit rng)
  expect emulator.run(plan.image, one_word_cache, input).output
    == emulator.run(program, one_word_cache, input).output
}

// A loop that calls one long routine and some short ones, which together nearly fill the cache.
// Unused routines lie between them.
fn crowded(edit rng: Rng, shape: Shape) -> Image {
  (words, count) = (shape.slots * shape.line_words, rng.between(1, 3))
  var sizes = List.filled_by(count, _ => rng.between(1, 3))
  sizes.push(words - sizes.sum() - count - rng.between(2, 6))
  rng.shuffle(edit sizes)

  var calls = "", routines = ""
  for index, size in sizes {
    calls.add("call r{index}|")
    routines.add("|{idle("r{index}", size)}")
    routines.add("|{idle("unused{index}", rng.between(1, words))}")
  }

  assembled("routine main|top:|{calls}jump top{routines}")
}

test "the search only says that no gap helps if none does, beside either rival" (seed: u64) {
  set_time_limit(120s)
  var rng = random.new(seed)
  shape = Shape { slots: rng.between(16, 80), line_words: rng.between(1, 2) }
  var plan = plan_for(crowded(edit rng, shape), shape, rng.below(4 * shape.slots))
  ending = improve(edit plan, 1000)
  expect ending != :out_of_tries
  if ending is :no_room { expect plan.room() < shape.line_words }

  var places = Set<Size>()
  for conflict in plan.survey.conflicts() {
    if conflict.first != conflict.second { places.extend([conflict.first + 1, conflict.second]) }
  }

  for routine in places {
    for lines in 1..=shape.slots { expect not plan.try_move(routine, lines * shape.line_words) }
  }
}

// The image after each of a plan's moves.
fn layouts(plan: Plan) -> List<Image> {
  var program = copy plan.original
  plan.moves.map(move => {
    program = program.with_gap(move.routine, move.words)
    copy program
  })
}

test "each move lowers the plain model's count, for any critical path" (seed: u64) {
  set_time_limit(120s)
  var rng = random.new(seed)
  (program, shape) = (counted_program(edit rng), random_shape(edit rng))
  critical = random_critical(edit rng, program)
  var plan = Plan.new(program, Question { shape, critical }, 1000)
  _ = improve(edit plan, 20)

  var before = count_model.counts(program, shape.slots, shape.line_words, critical)
  for index, padded in layouts(plan) {
    after = count_model.counts(padded, shape.slots, shape.line_words, critical)
    total = plan.moves[index].misses
    expect after.any(counts => counts.by_line.values().sum() == total)
    expect before.any(counts => counts.by_line.values().sum() > total)
    before = after
  }
}

test "with one word in a line, each move really saves a steady program some misses" (seed: u64) {
  set_time_limit(120s)
  var rng = random.new(seed)
  (program, shape) = (steady_program(edit rng), Shape { slots: rng.between(4, 40), line_words: 1 })
  var plan = plan_for(program, shape, 1000)
  _ = improve(edit plan, 20)

  var before = emulator.run(program, shape, no_traffic).missed().size
  for padded in layouts(plan) {
    after = emulator.run(padded, shape, no_traffic).missed().size
    expect after < replace(edit before, after)
  }
}

test "with traffic, each move really saves misses during runs, and changes no output" (seed: u64) {
  set_time_limit(120s)
  var rng = random.new(seed)
  case = ReplayCase.random(edit rng)
  (program, workload, spare) = (case.program, case.workload, rng.below(60))
  var plan = Plan.new(program, case.question(), program.padding() + spare)
  _ = improve(edit plan, 20)
  expect plan.image.code.size - program.code.size <= spare

  images = [program] + layouts(plan)
  real = images.map(layout => {
    emulator.run_at_most(layout, case.shape, workload.traffic, workload.steps)
  })

  counts = List.filled_by(images.size, index => {
    real[index].missed_by_run(images[index].routines[case.critical]).sum(missed => missed.size)
  })

  expect counts.last() == plan.survey.total()
  for index, move in plan.moves {
    expect move.misses == counts[index + 1] and move.misses < counts[index]
    expect real[index + 1].output == real[0].output
  }
}

const link_source: [u8] = embed "../examples/link.s"

test "the padded radio link really does miss less" {
  program = assembler.assemble(link_source.utf8_lossy())
  critical = program.find_named("handle_frame") else panic("the example has a frame handler")
  shape = Shape { slots: 16, line_words: 4 }
  var plan = Plan.new(program, Question { shape, critical }, 32)
  _ = improve(edit plan, 100)

  // The radio locks at once, and then delivers the same quote a hundred times.
  input = Traffic.parse("1 1\n" + "0 1 3 7 100 101 0x830c\n".repeat(100))
  (before, after) = (emulator.run(program, shape, input), emulator.run(plan.image, shape, input))
  expect before.output.count(((port, _)) => port == 3) == 300 and after.output == before.output

  // Before, each word costs at least four misses. Afterwards, a frame has four in all. Those are
  // from the conflict that's left between on_quote and checksum.
  expect before.missed().size >= 4 * 300
  expect after.missed().size == 4 * 99 + Set.of(after.missed()).size
}
