import ./helpers { assembled }

test "a conflict says who evicts whom" {
  program = assembled("routine main|ret|routine f|ret")
  found = [
    Conflict { first: 0, second: 1, first_evicts_second: true, weight: 3000 },
    Conflict { first: 0, second: 1, second_evicts_first: true, weight: 2 },
    Conflict {
      first: 1,
      second: 1,
      first_evicts_second: true,
      second_evicts_first: true,
      weight: 1,
    },
  ]

  expect conflict_table(program, found, 3) == """
    weight  conflict
     3,000  main evicts f
         2  f evicts main
         1  f evicts itself

    """
}

fn spread_of(by_run: List<Int>) -> Text { spread(by_run).trim_prefix("Misses in a run: ") }

test "ranks are rounded up, and the first of the worst runs is named" {
  expect spread_of([7]) == "median 7, 99th percentile 7, worst 7 (run 1)\n"
  expect spread_of([1, 9, 9, 2]) == "median 2, 99th percentile 9, worst 9 (run 2)\n"
  expect spread_of([5, 1, 3]) == "median 3, 99th percentile 5, worst 5 (run 1)\n"

  rising = List.filled_by(2000, index => index + 1)
  expect spread_of(rising[..99]) == "median 50, 99th percentile 99, worst 99 (run 99)\n"
  expect spread_of(rising[..100]) == "median 50, 99th percentile 99, worst 100 (run 100)\n"
  expect spread_of(rising[..101]) == "median 51, 99th percentile 100, worst 101 (run 101)\n"
  expect spread_of(rising) == "median 1,000, 99th percentile 1,980, worst 2,000 (run 2,000)\n"
}
