import ./helpers { assembled }

// Whether the first program's flow would pass for the second's. They have lines of four words.
fn passes_for(built: Str, checked: Str) -> Bool {
  follows(Flow.new(assembled(built), 4), assembled(checked), 4)
}

test "a flow that lacks one of the program's steps is refused" {
  (built, checked) = each(
    ("nop|halt|nop|halt", "nop|nop|nop|halt"),
    ("halt|out:|halt", "jump out|out:|halt"),
    ("jump out|halt|out:|halt", "jz r0 out|halt|out:|halt"),
    ("top:|jz r0 top|halt|halt", "jnz r0 out|halt|out:|halt"),
    ("call f|halt|routine f|halt", "call f|halt|routine f|ret"),
    ("nop|halt|routine f|ret", "call f|halt|routine f|ret"),
    ("call f|halt|routine f|ret|routine g|ret", "call g|halt|routine f|ret|routine g|ret"),
  )

  expect passes_for("routine main|{built}", "routine main|{built}")
  expect not passes_for("routine main|{built}", "routine main|{checked}")
}

test "a flow that lacks one of a table's entries is refused" {
  routines = "routine main|dispatch r0 t|halt|routine f|ret|routine g|ret"
  expect passes_for("table t f g|{routines}", "table t g f g|{routines}")
  expect not passes_for("table t f|{routines}", "table t f g|{routines}")
}

test "a flow that starts elsewhere, or has a stretch in two lines, is refused" {
  expect not passes_for("routine main|ret|routine f|ret", "routine f|ret|routine main|ret")

  program = assembled("routine main|nop|nop|nop|halt")
  expect not follows(Flow.new(program, 4), program, 3)
}
