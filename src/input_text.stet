// What assembly and traffic have in common: their lines, comments, numbers and mistakes. The place
// that's given to `state` has the same numbers.

pub data Mistake { line: Int?, message: Text }

pub Mistake is Shown {
  fn text(self) -> Text {
    if @line is some(line) { "line {line}: {@message}" } else { @message }
  }
}

// Visits each line with its number, counting from 1, and without its comment.
pub fn each_line(text: Str, visit: fn(Int, Str) fails Mistake) fails Mistake {
  var number = 0

  // LF, CR LF and a bare CR each end one line. `lines` only knows the first two.
  for part in text.lines() {
    for line in part.split('\r') {
      number += 1
      visit(number, line.cut(';').0)
    }
  }
}

pub fn parse_u16(word: Str, line: Int) -> u16 fails Mistake {
  if parse_number(word) is some(number) and number <= 0xffff { return u16(number) }
  fail Mistake { line, message: "{word} isn't a number from 0 to 65535" }
}

// Reads a decimal number, or a hexadecimal one that begins with 0x.
pub fn parse_number(word: Str) -> Int? {
  if word.strip_prefix("0x") is some(hex) { hex.parse_digits(16) } else { word.parse_digits(10) }
}
