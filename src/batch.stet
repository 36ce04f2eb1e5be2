// Maps fetches to cache lines and slots, and deals the lines out in batches of 64 lanes.
import ./effect { lane_count }
import ./flow { Flow }
import ./image { Length }
import ./isa { Address }

// A direct-mapped cache. Line n is the words from `n * line_words`, and can only be in one slot.
pub data Shape { slots: Length, line_words: Length }

pub fn Shape.line_of(self, address: Address) -> Size { address / @line_words }
pub fn Shape.slot_of(self, line: Size) -> Size { line % @slots }

// A node's fetch from the cache.
pub data Access { node: Size, line: Size, slot: Size }

// Sorts by slot, and then by line.
pub fn sort(edit accesses: [Access]) {
  accesses.sort_by_int(access => access.slot * isa.memory_words + access.line)
}

// Returns the fetches that can be reached, sorted.
pub fn accesses_of(flow: Flow, shape: Shape) -> List<Access> {
  var accesses = List<Access>()
  for index, node in flow.nodes {
    run = node.run else continue
    line = shape.line_of(run.start)
    if flow.is_reached[index] {
      accesses.push(Access { node: index, line, slot: shape.slot_of(line) })
    }
  }

  sort(edit accesses)
  accesses
}

// How a node's fetch meets a batch: the lane of its line, which is 0 if that isn't in the batch,
// and the lanes of the other lines in its slot.
pub data Touch { node: Size, own: u64, rivals: u64 }

// `lines` is by lane. `touches` has every fetch in any of their slots.
pub data Batch { lines: List<Size> = [], touches: List<Touch> = [] }

// Calls `visit` with each lane that's set.
pub fn each_lane(lanes: u64, visit: fn(Size)) {
  var left = lanes
  while left != 0 {
    visit(left.trailing_zeros())
    left &= left - 1
  }
}

// Visits batches that hold each line with a wanted access. The accesses have to be sorted.
//
// Lines are dealt out by slot, and not by address, so that most of a program has no effect on any
// one batch.
pub fn each_batch(accesses: [Access], is_wanted: fn(Access) -> Bool, visit: fn(Batch)) {
  var wanted = accesses.filter(is_wanted), batch = Batch {}
  wanted.dedup_by(access => access.line)
  for lanes in wanted.chunks(lane_count) {
    batch.lines = lanes.map(access => access.line)
    batch.touches.clear()
    var first = 0
    while first < lanes.size {
      end = lanes.partition_point(access => access.slot <= lanes[first].slot)
      batch.add_slot(in_slot(accesses, lanes[first].slot), first, end)
      first = end
    }

    visit(batch)
  }
}

fn in_slot(accesses: [Access], slot: Size) -> [Access] {
  rest = accesses[accesses.partition_point(access => access.slot < slot)..]
  rest[..rest.partition_point(access => access.slot == slot)]
}

// Adds the accesses of the slot whose lines have the lanes `first..end`.
fn Batch.add_slot(edit self, accesses: [Access], first: Size, end: Size) {
  slot_lanes = (~u64(0) >> (lane_count - (end - first))) << first
  var lane = first
  for access in accesses {
    while lane < end and @lines[lane] < access.line { lane += 1 }
    own = if lane < end and @lines[lane] == access.line { u64(1) << lane } else { 0 }
    @touches.push(Touch { node: access.node, own, rivals: slot_lanes & ~own })
  }
}
