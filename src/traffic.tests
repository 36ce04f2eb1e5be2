import random
import ./helpers { with_random_endings }

test "each port delivers its own values, in the file's order" {
  traffic = Traffic.parse("; a comment\n2 7 0x10\n\n0 65535 ; 5\r\n \t\n0x2\t0 0xFFff;")
  expect traffic.by_port == [[65535], [], [7, 16, 0, 65535]]
}

test "a file may be empty, or name the last port" {
  expect Traffic.parse("").by_port.is_empty()
  expect Traffic.parse("65535 9").by_port[65535] == [9]
}

test "a word that isn't a 16-bit number is refused by its line" {
  word = each("65536", "0x10000", "-1", "+1", "1,000", "0x", "r1", "1.5", "99999999999999999999")
  expect Traffic.parse("; first\n\n0 1\n{each("{word} 1", "1 2 {word}")}\n0 1") fails Mistake {
    line: 4,
    message: "{word} isn't a number from 0 to 65535",
  }
}

test "a port with no value is refused by its line" {
  expect Traffic.parse("0 1\n3 ; 4") fails Mistake {
    line: 2,
    message: "expected a port and then at least one value",
  }
}

test "each line is read and numbered, however the lines end" (seed: u64) {
  var rng = random.new(seed), lines: List<Text> = ["2 0"], by_port: List<List<u16>> = [[], [], [0]]
  for value in 0..rng.below(12) {
    port = rng.below(3)
    lines.grow_by(rng.below(3), "")
    lines.push("{port} {value}")
    by_port[port].push(u16(value))
  }

  expect Traffic.parse(with_random_endings(edit rng, lines)).by_port == by_port

  bad = rng.below(lines.size)
  lines[bad] = "7"
  expect Traffic.parse(with_random_endings(edit rng, lines)) fails Mistake {
    line: bad + 1,
    message: "expected a port and then at least one value",
  }
}
