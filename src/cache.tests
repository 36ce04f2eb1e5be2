import random
import ./helpers { assembled, random_program, random_shape }
import ./image { Length }
import ./model

// One letter for each address: H is a certain hit, M a certain miss, and a dot is never fetched.
fn letters(source: Str, slots: Length, line_words: Length) -> Text {
  program = assembled(source)
  verdicts = classify(program, Shape { slots, line_words })
  verdicts
    .map(verdict => match verdict {
      :hit => "H"
      :miss => "M"
      :unknown => "?"
      :unreached => "."
    })
    .join("")
}

test "straight code misses once in each line" {
  expect letters("routine main|nop|nop|nop|nop|halt|nop|halt", 8, 2) == "MHMHM.."
}

test "a loop's new line misses at first and then hits, unless the loop evicts it" {
  source = "routine main|nop|nop|top:|nop|nop|nop|jz r0 top|halt"
  expect letters(source, 2, 2) == "MH?H?HM"
  expect letters(source, 1, 2) == "MHMHMHM"
}

test "a line that only one branch evicts is unknown afterward" {
  source = "routine main|jz r0 skip|call f|skip:|nop|halt|routine f|ret"
  expect letters(source, 1, 4) == "MH?HM"
  expect letters(source, 2, 4) == "MHHHM"
}

test "a return only leads back to its own call" {
  // If f could return from its first call to after the second, line 2 could be missing there.
  source = "routine main|call f|nop|call f|halt|routine f|ret"
  expect letters(source, 8, 2) == "MHMH?"
}

test "recursion" {
  source = "routine main|jz r0 out|call main|out:|nop|ret"
  expect letters(source, 2, 2) == "?H?H"
  expect letters(source, 1, 2) == "?H?H"
  expect letters(source, 1, 1) == "MMMM"
}

test "any entry of a table may evict the caller" {
  source = "table t f g|routine main|dispatch r0 t|halt|routine f|nop|ret|routine g|ret"
  expect letters(source, 2, 2) == "M?MHM"
}

test "what must and may be cached" {
  program = assembled("routine main|jz r0 skip|call f|skip:|nop|halt|routine f|ret|ret")
  shape = Shape { slots: 2, line_words: 2 }
  either = [Resident { line: 0, is_certain: false }, Resident { line: 2, is_certain: false }]

  expect residents_at(program, shape, 0) == List<Resident>()
  expect residents_at(program, shape, 2) == copy either[..]
  expect residents_at(program, shape, 3) == either[..] + [Resident { line: 1, is_certain: true }]
  expect residents_at(program, shape, 5) is none
}

// Whether the model saw each address's line present before its fetch, and whether it saw it absent.
fn sightings(contents: model.Contents, shape: Shape) -> List<(Bool, Bool)> {
  List.filled_by(contents[0].size, address => {
    line = address / shape.line_words
    seen = contents[line % shape.slots][address]
    (seen.has(line), seen.any(content => content != line))
  })
}

// The same two, as the verdicts have them.
fn predictions(program: Image, shape: Shape) -> List<(Bool, Bool)> {
  verdicts = classify(program, shape)
  verdicts.map(verdict => match verdict {
    :hit => (true, false)
    :miss => (false, true)
    :unknown => (true, true)
    :unreached => (false, false)
  })
}

// Where the model tried every path, the two have to agree exactly. Otherwise, none of the paths
// that it did try may contradict a verdict.
fn expect_model_verdicts(program: Image, shape: Shape, deepest: Size) {
  found = model.explore(program, shape.slots, shape.line_words, deepest)
  predicted = predictions(program, shape)
  for address, seen in sightings(found.contents, shape) {
    allowed = predicted[address]
    expect (allowed.0 or not seen.0) and (allowed.1 or not seen.1)
    if found.is_complete { expect seen == allowed }
  }
}

test "verdicts are exactly those that trying every path gives" (seed: u64) {
  set_time_limit(120s)
  var rng = random.new(seed)
  program = random_program(edit rng, 5, 12, false)
  expect_model_verdicts(program, random_shape(edit rng), 5)
}

test "verdicts hold on every path through recursion, up to four calls deep" (seed: u64) {
  set_time_limit(120s)
  var rng = random.new(seed)
  program = random_program(edit rng, 3, 7, true)
  expect_model_verdicts(program, random_shape(edit rng), 4)
}

test "verdicts are exact through recursion of any depth" (seed: u64) {
  set_time_limit(120s)
  var rng = random.new(seed)
  (program, shape) = (random_program(edit rng, 5, 12, true), random_shape(edit rng))
  contents = model.explore_any_depth(program, shape.slots, shape.line_words)
  expect predictions(program, shape) == sightings(contents, shape)
}

test "verdicts are exact for programs that take several batches" {
  set_time_limit(120s)
  is_recursive = each(false, true)
  var rng = random.new(7), tried = 0
  while tried < 12 {
    program = random_program(edit rng, 3, 100, is_recursive)
    shape = Shape { slots: [1, 2, 40, 70][tried % 4], line_words: 1 }
    if accesses_of(Flow.new(program, 1), shape).size <= 128 { continue }
    if not is_recursive { expect_model_verdicts(program, shape, 3) }
    contents = model.explore_any_depth(program, shape.slots, 1)
    expect predictions(program, shape) == sightings(contents, shape)
    tried += 1
  }
}

test "verdicts are exact at the end of memory, and with the largest cache" {
  packed = assembled("routine main|top:|call f|call g|jz r0 top|halt|routine f|ret|routine g|ret")
  program = packed.with_gap(2, packed.spare_words())
  expect_model_verdicts(program, Shape { slots: 1, line_words: each(3, 65_535, 65_536) }, 1)
  expect letters("routine main|top:|nop|jz r0 top|halt", 65_536, 1) == "??M"
}

test "what must and may be cached is exactly what trying every path gives" (
  seed: u64,
  is_recursive: Bool,
) {
  set_time_limit(120s)
  var rng = random.new(seed)
  program = random_program(edit rng, 4, 10, is_recursive)
  shape = random_shape(edit rng)
  found = model.explore_any_depth(program, shape.slots, shape.line_words)

  for address in 0..program.code.size {
    var expected = List<Resident>()
    for by_address in found {
      contents = by_address[address]
      for line in contents.filter_map(content => content).sorted() {
        expected.push(Resident { line, is_certain: contents.size == 1 })
      }
    }

    is_reached = not found[0][address].is_empty()
    expect residents_at(program, shape, address) == if is_reached { some(expected) } else { none }
  }
}
