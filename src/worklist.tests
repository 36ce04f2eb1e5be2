import random

test "it takes what a plain set would" (seed: u64) {
  var rng = random.new(seed)
  limit = [1, 63, 64, 4095, 4096, 9000][rng.below(6)]
  var worklist = Worklist.new(limit), plain = Set<Int>()
  for _ in 0..40 {
    number = if rng.below(4) == 0 { limit - 1 } else { rng.below(limit) }
    worklist.add(number)
    plain.add(number)
    if rng.below(2) == 0 { continue }

    start = rng.between(0, limit)
    end = rng.between(start, limit)
    lowest = plain.keys().filter(each => start <= each < end).min()
    expect worklist.take_lowest_in(start, end) == lowest
    if lowest is some(taken) { _ = plain.swap_remove(taken) }
  }

  // It goes one way from the position for as long as it can, and then the other.
  var position = rng.between(0, limit), is_rising = rng.below(2) == 0
  above = plain.keys().filter(each => each >= position).sorted()
  below = plain.keys().filter(each => each < position).sorted().reversed()
  for number in if is_rising { above + below } else { below + above } {
    expect worklist.take_next(position, edit is_rising) == number
    position = number
  }

  expect worklist.take_next(position, edit is_rising) is none
}
