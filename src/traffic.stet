// Reads captured input. Each line is a port, and then one or more values for it to deliver.
//
//   1 1                ; the radio locks
//   0 1 3 7 0x64 0x65
import ./input_text { Mistake, each_line, parse_u16 }

// By port, up to the highest that has any: its values, in the order that it delivers them.
pub data Traffic { by_port: List<List<u16>> }

pub fn Traffic.parse(text: Str) -> Traffic fails Mistake {
  var by_port = List<List<u16>>()
  each_line(text, (line, content) => {
    numbers = content.words().map(word => parse_u16(word, line))
    port = numbers.first() else return
    if numbers.size == 1 {
      fail Mistake { line, message: "expected a port and then at least one value" }
    }

    by_port.grow_to(Int(port) + 1, [])
    by_port[port].extend(numbers[1..])
  })

  Traffic { by_port }
}
