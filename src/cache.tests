import ./helpers { assembled }
import ./image { Length }

// One letter for each address: H is a certain hit, M a certain miss, and a dot is never fetched.
fn letters(source: Str, slots: Length, line_words: Length) -> Text {
  program = assembled(source)
  verdicts = classify(Flow.new(program, line_words), Shape { slots, line_words }, program.code.size)
  verdicts
    .map(verdict => match verdict {
      :hit => "H"
      :miss => "M"
      :unknown => "?"
      :unreached => "."
    })
    .join("")
}

test "straight code misses once in each line" {
  expect letters("routine main|nop|nop|nop|nop|halt|nop|halt", 8, 2) == "MHMHM.."
}

test "a loop's new line misses at first and then hits, unless the loop evicts it" {
  source = "routine main|nop|nop|top:|nop|nop|nop|jz r0 top|halt"
  expect letters(source, 2, 2) == "MH?H?HM"
  expect letters(source, 1, 2) == "MHMHMHM"
}

test "a line that only one branch evicts is unknown afterward" {
  source = "routine main|jz r0 skip|call f|skip:|nop|halt|routine f|ret"
  expect letters(source, 1, 4) == "MH?HM"
  expect letters(source, 2, 4) == "MHHHM"
}

test "a return only leads back to its own call" {
  // If f could return from its first call to after the second, line 2 could be missing there.
  source = "routine main|call f|nop|call f|halt|routine f|ret"
  expect letters(source, 8, 2) == "MHMH?"
}

test "recursion" {
  source = "routine main|jz r0 out|call main|out:|nop|ret"
  expect letters(source, 2, 2) == "?H?H"
  expect letters(source, 1, 2) == "?H?H"
  expect letters(source, 1, 1) == "MMMM"
}

test "any entry of a table may evict the caller" {
  source = "table t f g|routine main|dispatch r0 t|halt|routine f|nop|ret|routine g|ret"
  expect letters(source, 2, 2) == "M?MHM"
}

test "what must and may be cached" {
  program = assembled("routine main|jz r0 skip|call f|skip:|nop|halt|routine f|ret|ret")
  flow = Flow.new(program, 2)
  shape = Shape { slots: 2, line_words: 2 }
  either = [Resident { line: 0, is_certain: false }, Resident { line: 2, is_certain: false }]

  expect residents_at(flow, shape, 0) == List<Resident>()
  expect residents_at(flow, shape, 2) == copy either[..]
  expect residents_at(flow, shape, 3) == either[..] + [Resident { line: 1, is_certain: true }]
  expect residents_at(flow, shape, 5) is none
}
