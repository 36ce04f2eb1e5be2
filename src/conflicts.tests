import random
import ./between_model
import ./cache_shape { Shape }
import ./count_model
import ./emulator { no_traffic, one_word_cache }
import ./helpers {
  assembled, counted_program, described, estimated, idle, random_critical, random_program,
  random_shape, steady_program,
}
import ./image { Image, Length }
import ./model

// With lines of four words.
fn conflicts_in(source: Str, slots: Length, critical: Size = 0) -> Text {
  program = assembled(source)
  described(program, estimated(program, Shape { slots, line_words: 4 }, critical).conflicts())
}

test "two routines that a loop calls evict each other only if they share a slot" {
  source = "routine main|top:|call f|call g|jz r0 top|halt|{idle("f x g", 4)}"
  expect conflicts_in(source, 2) == "f<>g 18"
  expect conflicts_in(source, 4) == ""
}

test "with three in a slot, each is evicted by the one that's called next" {
  source = "routine main|top:|call f|call g|call h|jump top|{idle("f x g y h", 4)}"
  expect conflicts_in(source, 2) == "f<g 9, f>h 9, g<h 9"
}

test "evicting a routine that won't run again is no conflict" {
  source = "routine main|call f|top:|call g|jz r0 top|halt|{idle("f x g", 4)}"
  expect conflicts_in(source, 2) == ""
}

test "a loop that's larger than the cache evicts itself" {
  expect conflicts_in("routine main|top:|{"nop|".repeat(7)}jump top", 1) == "main<>main 18"
}

test "a shared line's victims are the routines that may miss in it" {
  // f and g share a line, which h evicts. Only the one that's called first misses in it.
  rest = "jump top|routine f|nop|ret|routine g|nop|ret|{idle("x h", 4)}"
  expect conflicts_in("routine main|top:|call f|call g|call h|{rest}", 2) == "f<>h 18"
  expect conflicts_in("routine main|top:|call g|call f|call h|{rest}", 2) == "g<>h 18"
}

test "a routine between runs is never a victim, even in a line that the path shares" {
  rest = "routine f|nop|ret|routine g|nop|ret|{idle("x h", 4)}"
  source = "routine main|top:|call f|call h|call g|call h|{"nop|".repeat(7)}jump top|{rest}"
  expect conflicts_in(source, 2, 1) == "f<h 9"
}

test "a routine between runs is taken to miss ten times, however busy either one is" {
  // f's two lines evict each other a hundred times, and g's first evicts f's last.
  f = "routine f|top:|{"nop|".repeat(9)}jz r0 top|nop|ret"
  source =
    "routine main|top:|call f|call g|nop|jump top|{f}|{idle("x", 4)}|routine g|top:|jz r0 top|ret"
  expect conflicts_in(source, 2, 1) == "f<>f 198, f<g 10, main>f 9"
}

test "a routine that evicts once isn't blamed like the busy one in its line" {
  rest = "routine f|nop|ret|routine g|nop|ret|{idle("x y h", 4)}"
  source = "routine main|top:|call f|call h|jz r0 top|call g|{"nop|".repeat(3)}halt|{rest}"
  expect conflicts_in(source, 3) == "f<>h 19, g<>h 2"  // g adds 1 as evictor, and 1 as victim.
}

// The conflicts by their pairs of routines, from what can be in each slot before each fetch.
fn model_conflicts(
  program: Image,
  shape: Shape,
  critical: Size,
  count: count_model.Count,
) -> Map<(Size, Size), Conflict> {
  found = model.explore_any_depth(program, shape.slots, shape.line_words)
  var may_miss = Set<(Size, Int)>()  // A routine, and a line that it may miss in during a run.
  var evictions = Set<(Size, Int, Int)>()  // A routine, its line, and the line that's lost.
  on_path = Set.of(count_model.critical_path(program, critical))
  for address in on_path.union(between_model.addresses(program, critical)) {
    line = address / shape.line_words
    for content in found[line % shape.slots][address] {
      if content == line { continue }
      if on_path.has(address) { may_miss.add((program.routine_at(address), line)) }
      if content is some(lost) and (count.by_line.get(lost) else 0) > 1 {
        evictions.add((program.routine_at(address), line, lost))
      }
    }
  }

  var expected = Map<(Size, Size), Conflict>()
  for (evictor, line, lost) in evictions {
    (times, share) = if may_miss.has((evictor, line)) {
      (count.by_line[line], count.shares[(evictor, line)])
    } else {
      (10, 10)
    }

    for victim in 0..program.routines.size {
      if not may_miss.has((victim, lost)) { continue }
      (first, second) = (min(evictor, victim), max(evictor, victim))
      edit conflict = expected.get_or_insert((first, second), Conflict { first, second })
      if evictor <= victim { conflict.first_evicts_second = true }
      if evictor >= victim { conflict.second_evicts_first = true }
      at_stake = min(times, count.by_line[lost] - 1)
      conflict.weight += min(at_stake, min(share, count.shares[(victim, lost)]))
    }
  }

  expected
}

fn expect_model_conflicts(program: Image, shape: Shape, critical: Size) {
  estimate = estimated(program, shape, critical)
  conflicts = estimate.conflicts()
  answers = count_model.counts(program, shape.slots, shape.line_words, critical)
    .filter(count => count.by_line == estimate.misses.by_line)
    .map(count => model_conflicts(program, shape, critical, count))
  by_pair = Map.of(conflicts, each => ((each.first, each.second), each))
  expect answers.has(by_pair)
  expect conflicts.size == by_pair.size and conflicts.map(each => -each.weight).is_sorted()
}

test "the evictions are exactly those that trying every path gives" (seed: u64) {
  set_time_limit(120s)
  var rng = random.new(seed)
  for program in [
    random_program(edit rng, 4, 12, false),
    random_program(edit rng, 4, 12, true),
    counted_program(edit rng),
  ] {
    shape = random_shape(edit rng)
    expect_model_conflicts(program, shape, program.routine_at(program.entry))
    expect_model_conflicts(program, shape, random_critical(edit rng, program))
  }
}

test "the evictions are exact for a path that takes several batches" {
  set_time_limit(120s)
  long = idle("f g h", 101)
  program = assembled("routine main|top:|call f|call g|call h|jz r0 top|halt|{long}")
  expect_model_conflicts(program, Shape { slots: each(1, 50, 120), line_words: 2 }, 0)
}

// An eviction that costs a miss takes a fetch by each routine, of two lines in one slot.
test "no conflict in a steady program weighs more than its routines really fetch" (seed: u64) {
  set_time_limit(120s)
  var rng = random.new(seed)
  (program, shape) = (steady_program(edit rng), random_shape(edit rng))

  // With a cache of one word, every fetch misses.
  var fetches = List.filled(program.routines.size, Map<Size, Int>())  // By routine and line.
  for address in emulator.run(program, one_word_cache, no_traffic).missed() {
    fetches[program.routine_at(address)].increment(address / shape.line_words)
  }

  conflicts = estimated(program, shape, program.routine_at(program.entry)).conflicts()
  for conflict in conflicts {
    var most = 0
    for line, times in fetches[conflict.first] {
      for rival, rival_times in fetches[conflict.second] {
        if line != rival and (line - rival) % shape.slots == 0 { most += min(times, rival_times) }
      }
    }

    is_mutual = conflict.first_evicts_second and conflict.second_evicts_first
    ways = if is_mutual and conflict.first != conflict.second { 2 } else { 1 }
    expect 1 <= conflict.weight <= ways * most
  }
}
