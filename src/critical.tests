import random
import ./helpers { assembled, random_program }

// The weight of each instruction, in order of address.
fn weights(source: Str, root: Size = 0) -> List<Int> {
  program = assembled(source)
  flow = Flow.new(program, 1)
  var by_address = List.filled(program.code.size, 0)
  for node, weight in CriticalPath.new(flow, root).weights {
    if flow.nodes[node].stretch is some(stretch) { by_address[stretch.start] = weight }
  }

  by_address
}

test "each loop multiplies by ten, and a routine adds up its calls" {
  source = "routine main|call f|top:|call f|jz r0 top|halt|nop|halt|routine f|top:|jz r0 top|ret"
  expect weights(source) == [1, 10, 10, 1, 0, 0, 110, 11]
}

test "a critical routine that repeats runs ten times, however it's called" {
  rest = "halt|routine f|top:|jz r0 top|ret"
  expect weights("routine main|call f|{rest}", 1) == [0, 0, 10, 1]

  calls = each("call f|nop|call f", "call f|a:|call f|jz r0 a", "a:|call f|jz r0 a|jz r1 a")
  expect weights("routine main|{calls}|{rest}", 1) == [0, 0, 0, 0, 100, 10]
}

test "any entry of a table may be the one that's called, however often it's listed" {
  source = "table t f g f|routine main|dispatch r0 t|halt|routine f|ret|routine g|ret"
  expect weights(source) == [1, 1, 1, 1]
}

test "all of a routine that calls itself runs ten times for each entry" {
  expect weights("routine main|jz r0 out|call main|nop|ret|out:|ret") == [10, 10, 10, 10, 10]
  expect weights("routine main|call f|call f|halt|routine f|jz r0 top|call f|top:|jz r0 top|ret")
    == [1, 1, 1, 20, 20, 200, 20]
}

test "a recursion starts where the critical path enters it, and calls back add nothing" {
  source = "routine main|call f|halt|routine f|top:|call g|jz r0 top|call g|ret"
    + "|routine g|jz r0 out|call f|out:|ret"
  expect weights(source) == [1, 1, 100, 100, 10, 10, 110, 110, 110]
  expect weights(source, 2) == [0, 0, 1000, 1000, 100, 100, 100, 100, 100]
}

test "a recursion that's left without the calls back is nested" {
  source = "routine main|call f|ret|routine f|jz r0 out|call main|call f|out:|ret"
  expect weights(source) == [10, 10, 100, 100, 100, 100]
}

test "a recursion's start runs ten times for an entry by another way too" {
  source = "routine main|call f|top:|call g|jz r0 top|halt"
    + "|routine f|jz r0 out|call g|out:|ret|routine g|call f|ret"
  expect weights(source) == [1, 10, 10, 1, 110, 110, 110, 120, 120]
}

test "a chain of calls that doubles at each step stops at a billion" {
  chain = List.filled_by(70, n => "routine f{n}|call f{n + 1}|call f{n + 1}|ret").join("|")
  all = weights("routine main|call f0|halt|{chain}|routine f70|ret")
  expect all[2 + 3 * 20] == 1 << 20 and all.last() == 1_000_000_000
}

test "the links out of a scope come before the links into it" (seed: u64, is_recursive: Bool) {
  var rng = random.new(seed)
  flow = Flow.new(random_program(edit rng, 5, 12, is_recursive), 2)
  links = CriticalPath.new(flow, flow.main).links
  for index, link in links {
    expect links[index..].all(later => later.outer != link.inner)
  }
}
