import random
import ./between_model
import ./helpers { assembled, counted_program, random_program, random_shape }
import ./image { Image, Length }

// The addresses between runs, in order, which the model has to agree with.
fn addresses(program: Image, root: Size, line_words: Length) -> List<Int> {
  flow = Flow.new(program, line_words)
  is_between = find(flow, root)
  var found = List<Int>()
  for address, fetcher in flow.node_at {
    if fetcher is some(node) and is_between[node] { found.push(address) }
  }

  expect Set.of(found) == between_model.addresses(program, root)
  found
}

fn between_runs_of(root: Str, source: Str) -> List<Int> {
  program = assembled(source)
  addresses(program, program.find_named(root) else panic("no such routine"), 4)
}

test "what only runs before the first run or after the last isn't between runs" {
  expect between_runs_of("f", "routine main|nop|top:|call f|jz r0 top|halt|routine f|ret") == [1, 2]
  expect between_runs_of("f", "routine main|call f|nop|call f|halt|routine f|ret") == [1, 2]
}

test "nor is a routine that's called both before the first run and after the last" {
  source = "routine main|call g|call f|call f|call g|halt|routine f|ret|routine g|ret"
  expect between_runs_of("f", source) == [2]
}

test "nor is a branch that halts" {
  source = "routine main|top:|call f|call g|jump top|routine f|ret|routine g|jz r0 ok|halt|ok:|ret"
  expect between_runs_of("f", source) == [0, 1, 2, 4, 6]
}

test "a routine repeats if its caller does, even through a table" {
  rest = "halt|table t f h|routine g|dispatch r0 t|ret|routine f|ret|routine h|ret"
  expect between_runs_of("f", "routine main|call g|call g|{rest}") == [1, 3, 4]

  // It takes a third dispatch for h to come between two runs.
  expect between_runs_of("f", "routine main|call g|call g|call g|{rest}") == [1, 2, 4, 5, 7]
}

test "a routine doesn't repeat if no path has two runs of it" {
  for source in [
    "routine main|jz r0 other|call f|halt|other:|call f|halt|routine f|ret",
    "routine main|top:|jz r0 top|call f|jump top|routine f|halt",
    "routine main|call f|halt|routine f|jz r0 out|call f|call f|out:|ret",
    "routine main|call f|ret|routine f|jz r0 out|call main|call main|out:|ret",
  ] {
    expect between_runs_of("f", source) == [] and between_runs_of("main", source) == []
  }
}

test "a routine can repeat inside a recursion that it's part of" {
  source = "routine main|call f|call f|ret|routine f|jz r0 out|call main|out:|ret"
  expect between_runs_of("f", source) == [1]
}

test "what's between runs is exactly what trying every path gives" (seed: u64) {
  set_time_limit(120s)
  var rng = random.new(seed)
  for program in [
    random_program(edit rng, 5, 12, false),
    random_program(edit rng, 5, 12, true),
    counted_program(edit rng),
  ] {
    line_words = random_shape(edit rng).line_words
    for root in 0..program.routines.size { _ = addresses(program, root, line_words) }
  }
}
