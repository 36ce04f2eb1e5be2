// A set of numbers below a limit, which are taken out in order.

// `numbers` has a bit for each number, and `busy` has one for each of its words that isn't zero.
pub type Worklist { limit: Size, numbers: List<u64>, busy: List<u64> }
  claim @numbers.size == @limit / 64 + 1 and @busy.size == @numbers.size / 64 + 1
  claim every word in 0..@numbers.size {
    if @numbers[word] != 0 { is_set(@busy, word) }
  }
  claim every word in 0..@busy.size * 64 {
    if is_set(@busy, word) { word < @numbers.size and @numbers[word] != 0 }
  }
  claim every number in 0..@numbers.size * 64 {
    if is_set(@numbers, number) { number < @limit }
  }

pub spec fn Worklist.has(self, number: Int) -> Bool { is_set(@numbers, number) }

spec fn is_set(words: [u64], position: Int) -> Bool {
  0 <= position < words.size * 64 and has_bit(words[position / 64], position % 64)
}

pub fn Worklist.new(limit: Size) -> Worklist {
  words = limit / 64 + 1
  Worklist { limit, numbers: List.filled(words, u64(0)), busy: List.filled(words / 64 + 1, u64(0)) }
}

pub fn Worklist.add(edit self, number: Size) {
  require number < @limit
  claim every other: Int { @has(other) == (other == number or (old self).has(other)) }

  @numbers[number / 64] |= bit(number)
  @busy[number / 64 / 64] |= bit(number / 64)
}

// Takes the next number as a lift would: it goes on from `position` in the same direction, and only
// turns round when there's nothing left that way.
pub fn Worklist.take_next(edit self, position: Size, edit is_rising: Bool) -> Size? {
  require position <= @limit
  claim every other: Int { @has(other) == (result != other and (old self).has(other)) }
  claim if result is none {
    every other: Int { not @has(other) }
  }

  if is_rising and @take_lowest_in(position, @limit) is some(above) { return above }
  below = @highest_below(position)
  is_rising = below is none
  @take_lowest_in(below else 0, @limit)
}

fn Worklist.highest_below(self, end: Size) -> Size? {
  require end <= @limit
  claim if result is some(found) { @has(found) }

  for word in reverse 0..=end / 64 {
    bits = if word == end / 64 { @numbers[word] & (bit(end) - 1) } else { @numbers[word] }
    if bits != 0 { return word * 64 + 63 - bits.leading_zeros() }
  }

  none
}

// Takes the lowest number in `start..end`.
pub fn Worklist.take_lowest_in(edit self, start: Size, end: Size) -> Size? {
  require start <= end <= @limit
  claim @limit == old @limit
  claim every other: Int { @has(other) == (result != other and (old self).has(other)) }
  claim if result is none {
    every other in start..end { not @has(other) }
  }

  var word = start / 64, bits = from_bit(@numbers[word], start)
  if bits == 0 {
    word = try first_set(@busy, word + 1)
    bits = @numbers[word]
  }

  number = word * 64 + bits.trailing_zeros()
  if number >= end { return none }
  @numbers[word] &= ~bit(number)
  if @numbers[word] == 0 { @busy[word / 64] &= ~bit(word) }
  number
}

fn bit(position: Size) -> u64 { u64(1) << (position % 64) }

// Clears the word's bits below a position.
fn from_bit(word: u64, position: Size) -> u64 {
  claim every at in 0..64 {
    has_bit(result, at) == (at >= position % 64 and has_bit(word, at))
  }

  word & ~(bit(position) - 1)
}

fn first_set(words: [u64], start: Size) -> Size? {
  claim if result is some(found) { start <= found and is_set(words, found) }
  claim every position in start..(result else words.size * 64) { not is_set(words, position) }

  for index in start / 64..words.size {
    bits = if index == start / 64 { from_bit(words[index], start) } else { words[index] }

    if bits != 0 { return index * 64 + bits.trailing_zeros() }
  }

  none
}
