import ./helpers { assembled }

// The start of each stretch that can be reached, in order.
fn reached_stretches(source: Str, line_words: Length = 64) -> List<Address> {
  flow = Flow.new(assembled(source), line_words)
  var starts = List<Address>()
  for index, node in flow.nodes {
    if flow.is_reached[index] and node.stretch is some(stretch) { starts.push(stretch.start) }
  }

  starts.sorted()
}

test "a stretch ends at a branch, a label or the end of a line" {
  source = "routine main|nop|top:|nop|nop|nop|nop|jz r0 top|nop|halt"
  expect reached_stretches(source) == [0, 1, 6]
  expect reached_stretches(source, 4) == [0, 1, 4, 6]
}

test "a branch has two successors, and a return leads to the exit" {
  flow = Flow.new(assembled("routine main|top:|jz r0 top|ret"), 64)
  expect flow.procedures == [Procedure { entry: 0, exit: 2 }]
  expect flow.edges.successors(0) == [1, 0] and flow.edges.successors(1) == [2]
}

test "a callee's nodes come before its caller's" {
  flow = Flow.new(assembled("routine main|call f|ret|routine f|ret"), 64)
  expect flow.procedures == [Procedure { entry: 2, exit: 4 }, Procedure { entry: 0, exit: 1 }]
  expect flow.call_sites[1] == [2]
}

test "what follows a call is reached only if the call can return" {
  expect reached_stretches("routine main|call f|call f|halt|routine f|ret") == [0, 1, 2, 3]
  expect reached_stretches("routine main|call f|halt|routine f|halt|routine g|ret") == [0, 2]
  expect reached_stretches("routine main|call main|ret") == [0]
  expect reached_stretches("routine main|jz r0 out|call main|nop|out:|ret") == [0, 1, 2, 3]
}

test "a dispatch reaches every entry of its table" {
  routines = "routine main|dispatch r0 t|halt|routine f|halt|routine g|ret|routine h|ret"
  expect reached_stretches("table t f g f|{routines}") == [0, 1, 2, 3]
  expect reached_stretches("table t f|{routines}") == [0, 2]
}
