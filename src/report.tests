import ./helpers { assembled }

test "a conflict says who evicts whom" {
  program = assembled("routine main|ret|routine f|ret")
  found = [
    Conflict { first: 0, second: 1, first_evicts_second: true, weight: 3000 },
    Conflict { first: 0, second: 1, second_evicts_first: true, weight: 2 },
    Conflict {
      first: 1,
      second: 1,
      first_evicts_second: true,
      second_evicts_first: true,
      weight: 1,
    },
  ]

  expect conflict_table(program, found, 3) == """
    weight  conflict
     3,000  main evicts f
         2  f evicts main
         1  f evicts itself

    """
}
