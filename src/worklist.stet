// A set of numbers below a limit, which are taken out in order.

// `numbers` has a bit for each number, and `busy` has one for each of its words that isn't zero.
pub type Worklist { limit: Size, numbers: List<u64>, busy: List<u64> }

pub fn Worklist.new(limit: Size) -> Worklist {
  words = limit / 64 + 1
  Worklist { limit, numbers: List.filled(words, u64(0)), busy: List.filled(words / 64 + 1, u64(0)) }
}

pub fn Worklist.add(edit self, number: Size) {
  require number < @limit

  @numbers[number / 64] |= bit(number)
  @busy[number / 64 / 64] |= bit(number / 64)
}

pub fn Worklist.take_lowest(edit self) -> Size? { @take_lowest_in(0, @limit) }

// Takes the lowest number in `start..end`.
pub fn Worklist.take_lowest_in(edit self, start: Size, end: Size) -> Size? {
  require start <= end <= @limit

  var word = start / 64, bits = from_bit(@numbers[word], start)
  if bits == 0 {
    word = try first_set(@busy, word + 1)
    bits = @numbers[word]
  }

  number = word * 64 + bits.trailing_zeros()
  if number >= end { return none }
  @numbers[word] &= ~bit(number)
  if @numbers[word] == 0 { @busy[word / 64] &= ~bit(word) }
  number
}

fn bit(position: Size) -> u64 { u64(1) << (position % 64) }

// Clears the word's bits below a position.
fn from_bit(word: u64, position: Size) -> u64 { word & ~(bit(position) - 1) }

fn first_set(words: [u64], start: Size) -> Size? {
  for index in start / 64..words.size {
    bits = if index == start / 64 { from_bit(words[index], start) } else { words[index] }
    if bits != 0 { return index * 64 + bits.trailing_zeros() }
  }

  none
}
