import random
import ./batch { Shape }
import ./critical { CriticalPath }
import ./helpers { assembled, random_program, random_shape }
import ./image { Image, Length }
import ./model

fn misses_and_conflicts(program: Image, shape: Shape) -> (Misses, List<Conflict>) {
  flow = Flow.new(program, shape.line_words)
  accesses = batch.accesses_of(flow, shape)
  counted = misses.count(flow, CriticalPath.new(flow, flow.main), accesses)
  (counted, find(flow, counted, accesses))
}

// As in "f<>g 18" if each evicts the other, with lines of four words.
fn described(source: Str, slots: Length) -> Text {
  program = assembled(source)
  (_, conflicts) = misses_and_conflicts(program, Shape { slots, line_words: 4 })
  conflicts
    .map(each => {
      left = if each.second_evicts_first { "<" } else { "" }
      right = if each.first_evicts_second { ">" } else { "" }
      (first, second) = (program.routines[each.first].name, program.routines[each.second].name)
      "{first}{left}{right}{second} {each.weight}"
    })
    .join(", ")
}

// Each routine fills one line.
fn leaves(names: Str) -> Text {
  names.words().map(name => "routine {name}|nop|nop|nop|ret").join("|")
}

test "two routines that a loop calls evict each other only if they share a slot" {
  source = "routine main|top:|call f|call g|jz r0 top|halt|{leaves("f x g")}"
  expect described(source, 2) == "f<>g 18"
  expect described(source, 4) == ""
}

test "with three in a slot, each is evicted by the one that's called next" {
  source = "routine main|top:|call f|call g|call h|jump top|{leaves("f x g y h")}"
  expect described(source, 2) == "f<g 9, f>h 9, g<h 9"
}

test "evicting a routine that won't run again is no conflict" {
  source = "routine main|call f|top:|call g|jz r0 top|halt|{leaves("f x g")}"
  expect described(source, 2) == ""
}

test "a loop that's larger than the cache evicts itself" {
  expect described("routine main|top:|{"nop|".repeat(7)}jump top", 1) == "main<>main 18"
}

// With one word in a line, each line belongs to one routine.
test "the evictions are exactly those that trying every path gives" (seed: u64) {
  set_time_limit(120s)
  var rng = random.new(seed)
  program = random_program(edit rng, 4, 12, false)
  slots = random_shape(edit rng).slots
  (counted, conflicts) = misses_and_conflicts(program, Shape { slots, line_words: 1 })

  var expected = Set<(Size, Size)>()
  contents = model.explore(program, slots, 1, 4).contents
  for address in 0..program.code.size {
    for content in contents[address % slots][address] {
      if content is some(lost) and lost != address and counted.by_line[lost] > 1 {
        expected.add((program.routine_at(address), program.routine_at(lost)))
      }
    }
  }

  var found = Set<(Size, Size)>()
  for each in conflicts {
    if each.first_evicts_second { found.add((each.first, each.second)) }
    if each.second_evicts_first { found.add((each.second, each.first)) }
  }

  expect found == expected
}
