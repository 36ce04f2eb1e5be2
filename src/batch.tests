import ./helpers { assembled }
import ./image { Length }

// Each node is one word and one line, so node n fetches line n.
fn straight_line(size: Size, slots: Length) -> List<Access> {
  flow = Flow.new(assembled("routine main|{"nop|".repeat(size - 1)}halt"), 1)
  accesses_of(flow, Shape { slots, line_words: 1 })
}

test "a line that isn't wanted has no lane, but is still a rival of those that are" {
  var batches = List<Batch>()
  each_batch(straight_line(7, 3), access => access.line is 0 | 4 | 6, batch => batches.push(batch))
  expect batches.size == 1 and batches[0].lines == [0, 6, 4]
  expect batches[0].touches.map(touch => (touch.node, Int(touch.own), Int(touch.rivals)))
    == [(0, 0b001, 0b010), (3, 0, 0b011), (6, 0b010, 0b001), (1, 0, 0b100), (4, 0b100, 0)]
}

test "a slot's lines can span several batches" {
  var sizes = List<(Int, Int)>()
  each_batch(
    straight_line(140, 2),
    _ => true,
    batch => { sizes.push((batch.lines.size, batch.touches.size)) },
  )
  expect sizes == [(64, 70), (64, 140), (12, 70)]
}

test "each lane is visited once, lowest first" {
  var visited = List<Size>()
  each_lane(0x8000_0000_0000_0005, lane => visited.push(lane))
  expect visited == [0, 2, 63]
}
