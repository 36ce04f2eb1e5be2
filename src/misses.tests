import random
import ./between_model
import ./bounded_runs
import ./cache_shape { Shape }
import ./count_model
import ./emulator { no_traffic, one_word_cache }
import ./helpers {
  assembled, counted_program, estimated, idle, mixed_program, random_critical, random_input,
  random_program, random_shape, steady_program,
}
import ./image { Image, Length }
import ./traffic { Traffic }

// Each line's count, in order of address, with lines of four words.
fn by_line(source: Str, slots: Length, root: Str = "main") -> List<Int> {
  program = assembled(source)
  critical = program.find_named(root) else panic("no such routine")
  misses = estimated(program, Shape { slots, line_words: 4 }, critical).misses
  expect misses.total == misses.by_line.values().sum()
  List.filled_by(program.code.size.ceil_div(4), line => misses.by_line.get(line) else 0)
}

test "a line that stays cached counts once, and rivals in a loop count on every pass" {
  source = "routine main|top:|call f|call g|jz r0 top|halt|{idle("f x g", 4)}"
  expect by_line(source, 4) == [1, 1, 0, 1]
  expect by_line(source, 2) == [1, 10, 0, 10]
}

test "loops that follow each other aren't rivals" {
  source = "routine main|a:|nop|nop|nop|jz r0 a|b:|nop|nop|jz r0 b|halt"
  expect by_line(source, 1) == [1, 1]
}

test "an inner loop with no rival counts once for each pass of the outer loop" {
  spin = "routine f|top:|nop|nop|jz r0 top|ret"
  source = "routine main|top:|call f|call g|jz r0 top|halt|{spin}|{idle("x g", 4)}"
  expect by_line(source, 2) == [1, 10, 0, 10]
}

test "what a call back fetches can evict a loop's line, but only from inside the loop" {
  main = "routine main|jz r0 out|call f|nop|out:|ret"
  expect by_line("{main}|routine f|top:|nop|jz r0 top|call main|ret", 1) == [20, 20]
  expect by_line("{main}|routine f|top:|nop|call main|jz r0 top|ret", 1) == [20, 200]
}

test "a line that's certainly cached before the path begins doesn't count" {
  expect by_line("routine main|call g|halt|routine g|nop|nop|ret", 4, "g") == [0, 1]
}

test "a fetch has one verdict, so it counts even if it only misses off the path" {
  source = "routine main|call f|call g|nop|halt|{idle("f", 4)}|routine g|call f|nop|nop|ret"
  expect by_line(source, 4, "g") == [0, 1, 1]
}

test "a rival off the path costs a fetch in each run, but only if it's between runs" {
  rest = "halt|routine f|top:|nop|nop|jz r0 top|ret|{idle("x g", 4)}"
  expect by_line("routine main|top:|call f|call g|jz r0 top|{rest}", 2, "f") == [0, 10, 0, 0]
  expect by_line("routine main|call g|top:|call f|jz r0 top|{rest}", 2, "f") == [0, 1, 0, 0]
  expect by_line("routine main|top:|call f|jz r0 top|call g|{rest}", 2, "f") == [0, 1, 0, 0]
}

fn expect_model_counts(program: Image, shape: Shape, critical: Size) {
  misses = estimated(program, shape, critical).misses
  answers = count_model.counts(program, shape.slots, shape.line_words, critical)
  expect answers.map(answer => copy answer.by_line).has(misses.by_line)
  expect misses.total == misses.by_line.values().sum()
}

test "each line's count is the plain model's, for any critical path" (seed: u64) {
  set_time_limit(120s)
  var rng = random.new(seed)
  for program in [
    random_program(edit rng, 4, 10, false),
    random_program(edit rng, 4, 10, true),
    counted_program(edit rng),
    mixed_program(edit rng),
  ] {
    expect_model_counts(program, random_shape(edit rng), random_critical(edit rng, program))
  }
}

test "the counts are the plain model's for a path that takes several batches" {
  set_time_limit(120s)
  spin = "routine f|top:|{"nop|".repeat(50)}jz r0 top|ret|{idle("g", 91)}"
  program = assembled("routine main|top:|call f|call g|jz r0 top|halt|{spin}")
  expect_model_counts(program, Shape { slots: each(1, 60, 100), line_words: 1 }, 0)
}

test "the counts are the plain model's at the limits of nesting and of weight" {
  set_time_limit(120s)
  tops = List.filled_by(11, depth => "l{depth}:|nop|").join("")
  jumps = List.filled_by(11, depth => "jz r0 l{10 - depth}|").join("")
  program = assembled("routine main|{tops}call f|{jumps}halt|routine f|top:|nop|jz r0 top|ret")
  shape = Shape { slots: each(1, 3, 24), line_words: 1 }
  expect_model_counts(program, shape, 0)

  repeating = assembled("routine main|top:|call f|jump top|routine f|{tops}{jumps}ret")
  expect_model_counts(repeating, shape, 1)
}

test "the counts are the plain model's for recursions that nest past the limit of weight" {
  set_time_limit(120s)
  chain = List.filled_by(12, n => "routine f{n + 1}|jz r0 out|call f{n}|call f{n + 2}|out:|ret")
  ends = "routine f0|ret|routine f13|call f12|ret"
  program = assembled("routine main|call f1|halt|{chain.join("|")}|{ends}")
  expect_model_counts(program, Shape { slots: each(1, 40), line_words: 1 }, 0)
}

// How often each line is among these addresses.
fn times_by_line(addresses: [Int], shape: Shape) -> Map<Size, Int> {
  var times = Map<Size, Int>()
  for address in addresses { times.increment(address / shape.line_words) }
  times
}

test "no line really misses more in one run than that run's part of its count" (seed: u64) {
  set_time_limit(120s)
  var rng = random.new(seed)
  (program, shape) = (counted_program(edit rng), random_shape(edit rng))
  input = random_input(edit rng)

  for critical in [program.routine_at(program.entry), random_critical(edit rng, program)] {
    misses = estimated(program, shape, critical).misses
    weighed_runs = if between_model.addresses(program, critical).is_empty() { 1 } else { 10 }
    for missed in emulator.run(program, shape, input).missed_by_run(program.routines[critical]) {
      for line, times in times_by_line(missed, shape) {
        expect times <= (misses.by_line.get(line) else 0).ceil_div(weighed_runs)
      }
    }
  }
}

// `runs` has the addresses that missed in each run of the routine.
fn expect_within_counts(program: Image, shape: Shape, critical: Size, runs: [List<Int>]) {
  if runs.is_empty() { return }
  misses = estimated(program, shape, critical).misses
  by_run = runs.map(missed => times_by_line(missed, shape))
  for first, in_first in by_run {
    for line, _ in in_first {
      times = by_run[first..].first_items(10).sum(in_run => in_run.get(line) else 0)
      expect times <= (misses.by_line.get(line) else 0)
    }
  }
}

test "no line really misses more than its count in any ten runs in a row" (seed: u64) {
  set_time_limit(120s)
  var rng = random.new(seed)
  (program, shape) = (counted_program(edit rng), random_shape(edit rng))
  real = emulator.run(program, shape, random_input(edit rng))

  for critical, routine in program.routines {
    expect_within_counts(program, shape, critical, real.missed_by_run(routine))
  }
}

test "ten runs in a row keep to the count on any path through tangled code" (
  seed: u64,
  is_recursive: Bool,
) {
  set_time_limit(120s)
  var rng = random.new(seed)
  (program, shape) = (random_program(edit rng, 5, 12, is_recursive), random_shape(edit rng))
  for critical, routine in program.routines {
    input = random_input(edit rng)
    runs = emulator.wander(program, shape, input).missed_by_run(routine)

    // A run keeps to the bounds on loops and recursion if it fetches nothing more than ten times.
    // With a cache of one word, every fetch misses, unless it jumped to itself.
    fetches = emulator.wander(program, one_word_cache, input).missed_by_run(routine)
    too_long = fetches.find_where(run => run.any(address => run.count(at => at == address) > 10))
    expect_within_counts(program, shape, critical, runs[..(too_long else runs.size)])
  }
}

test "no line misses more than its count within the bounds, however loops and recursion mix" (
  seed: u64,
) {
  set_time_limit(120s)
  var rng = random.new(seed)
  for program in [random_program(edit rng, rng.between(1, 5), 8, true), mixed_program(edit rng)] {
    // With a cache of one word, nearly every fetch misses, so no weight can hide behind a hit.
    for shape in [random_shape(edit rng), one_word_cache] {
      critical = random_critical(edit rng, program)
      counts = estimated(program, shape, critical).misses.by_line
      real = bounded_runs.most_misses(edit rng, program, shape.slots, shape.line_words, critical)
      for line, times in real { expect times <= (counts.get(line) else 0) }
    }
  }
}

// Ten runs of `handler` really have `real` misses, and keep to its counts.
fn expect_ten_runs_within_counts(handler: Str, shape: Shape, input: Traffic, real: Int) {
  program =
    assembled("routine main|set r9 10|frame:|call handler|subi r9 1|jnz r9 frame|halt|{handler}")
  runs = emulator.run(program, shape, input).missed_by_run(program.routines[1])
  expect runs.sum(missed => missed.size) == real
  expect_within_counts(program, shape, 1, runs)
}

test "the count covers ten recursive calls that each make ten passes of a loop" {
  handler = "routine handler|in r0 0|jz r0 words|call handler|words:|in r0 0|jnz r0 words|ret"
  input = Traffic { by_port: [List.filled_by(1100, index => u16(Int(index % 10 != 9)))] }
  expect_ten_runs_within_counts(handler, one_word_cache, input, 2390)
}

test "the count covers nested loops around a recursive call that's never made" {
  handler = "routine handler|call read|set r1 10|a:|set r2 10|b:|set r3 10|c:|call read"
    + "|subi r3 1|jnz r3 c|subi r2 1|jnz r2 b|subi r1 1|jnz r1 a|call read|ret"
    + "|routine read|jz r0 ok|call handler|ok:|ret"
  expect_ten_runs_within_counts(handler, Shape { slots: 4, line_words: 2 }, no_traffic, 22_250)
}

// In longer lines, a fetch that only misses on a loop's first pass can count for every pass.
test "with one word in a line, a steady program's runs miss just as they're counted" (seed: u64) {
  set_time_limit(120s)
  var rng = random.new(seed)
  (program, shape) = (steady_program(edit rng), Shape { slots: rng.between(1, 40), line_words: 1 })
  critical = random_critical(edit rng, program)

  counts = estimated(program, shape, critical).misses.by_line
  runs = emulator.run(program, shape, no_traffic).missed_by_run(program.routines[critical])
  in_all = times_by_line(runs.flat_map(missed => missed), shape)
  if runs.size <= 10 {
    expect counts == in_all
  } else {
    // Ten runs stand for them all, and an outer loop's code is taken to be between every two.
    in_first = times_by_line(runs[0], shape)
    expect counts == Map.of(in_all.keys(), line => {
      (line, if in_all[line] == 1 { 1 } else { 10 * in_first[line] })
    })
  }
}

test "a steady program's line misses just as it's counted, if no fetch of it is unknown" (
  seed: u64,
) {
  set_time_limit(120s)
  var rng = random.new(seed)
  (program, shape) = (steady_program(edit rng), random_shape(edit rng))
  misses = estimated(program, shape, program.routine_at(program.entry)).misses
  real = times_by_line(emulator.run(program, shape, no_traffic).missed(), shape)

  verdicts = cache.classify(program, shape)
  for line, fetches in verdicts.chunks(shape.line_words).list() {
    if not fetches.has(:unknown) { expect misses.by_line.get(line) == real.get(line) }
  }
}

test "the count is exact for a long loop that runs ten times" {
  program = assembled("routine main|set r1 10|top:|{"nop|".repeat(197)}subi r1 1|jnz r1 top|halt")
  shape = Shape { slots: each(1, 3, 64, 150, 201), line_words: 1 }
  expect estimated(program, shape, 0).misses.total
    == emulator.run(program, shape, no_traffic).missed().size
}
