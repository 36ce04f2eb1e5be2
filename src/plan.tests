import ./cache_shape { Shape }
import ./helpers { assembled, idle }
import ./isa

// With 4 slots of 2 words, a and b share slot 2. One line of padding takes b to the free slot 3.
fn rivals() -> Image {
  callees = "{idle("a", 2)}|{idle("unused", 6)}|{idle("b", 2)}"
  assembled("routine main|top:|call a|call b|jnz r1 top|halt|{callees}")
}

const question = Question { shape: Shape { slots: 4, line_words: 2 }, critical: 0 }

test "a move that lowers the count is kept" {
  var plan = Plan.new(rivals(), question, 2)
  expect plan.survey.total() == 22
  expect plan.try_move(3, 2)
  expect plan.moves == [Move { routine: 3, words: 2, misses: 4 }]
  expect plan.image.routines[3].start == 14 and plan.room() == 0
}

test "a move that ties or does worse is dropped" {
  var plan = Plan.new(rivals(), question, 100)
  expect not plan.try_move(3, each(0, 1, 8))
  expect plan.image == rivals() and plan.moves.is_empty()
}

test "a move is dropped if it's one word over the allowance" {
  var plan = Plan.new(rivals(), question, 1)
  expect not plan.try_move(3, 2)
}

test "a move is dropped if it would go past the end of memory" {
  near_end = rivals().with_gap(0, isa.memory_words - 16)
  var plan = Plan.new(near_end, question, 1 << 20)
  expect plan.room() == 2
  expect not plan.try_move(3, 10)
  expect plan.try_move(3, 2)
}

test "the gaps that an image already has count against the allowance" {
  padded = rivals().with_gap(0, 8)
  expect Plan.new(padded, question, 7) fails :own_gaps(8)
  expect Plan.new(padded, question, 9).room() == 1
}

test "the cache's size comes off a move and goes back to the allowance, but an old gap stays" {
  had = each(0, 8, 16)
  var plan = Plan.new(rivals().with_gap(3, had), question, had + 14)
  expect plan.net_change(3, 7) == 7 and plan.try_move(3, 10)
  expect [5, 6, 7].map(words => plan.net_change(3, words)) == [5, -2, -1]
  expect plan.moves == [Move { routine: 3, words: 2, misses: 4 }]
  expect plan.image == rivals().with_gap(3, had + 2) and plan.room() == 12
}

test "a fill follows the moves, and isn't one" {
  var plan = Plan.new(rivals(), question, 100)
  plan.reserve_fill(32)
  expect plan.try_move(3, 2)
  plan.fill_last_page()
  expect plan.image == rivals().with_gap(3, 2).with_fill(16) and plan.fill == 16
  expect plan.moves.size == 1 and plan.survey.total() == 4
}

test "a fill shares the allowance with the moves, and with the gaps that the image had" {
  allowance = each(17, 18)
  var plan = Plan.new(rivals().with_gap(0, 8), question, allowance)
  expect plan.try_move(3, 2)
  if allowance == 18 {
    plan.reserve_fill(32)
  } else {
    expect plan.reserve_fill(32) fails :with_fill(18)
  }

  plan.fill_last_page()
  expect (plan.image.code.size, plan.fill) == if allowance == 18 { (32, 8) } else { (24, 0) }
}

test "a move can't begin a page that the allowance couldn't fill" {
  // The code is already whole pages, and the move would need 2 words of the next 16.
  allowance = each(2, 17, 18)
  var plan = Plan.new(rivals().with_fill(2), question, allowance)
  plan.reserve_fill(16)
  expect plan.room() == if allowance == 18 { 16 } else { 0 }
  expect plan.try_move(3, 2) == (allowance == 18)
}

test "code that's already whole pages needs no allowance" {
  var plan = Plan.new(rivals(), question, 0)
  plan.reserve_fill(each(1, 2))
  plan.fill_last_page()
  expect plan.image == rivals() and plan.fill == 0
}
