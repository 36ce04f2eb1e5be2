// Maps fetches to cache lines and slots, and deals the lines out in batches of 64 lanes.
part proofs/batch

import ./cache_shape { Shape }
import ./effect { lane_count }
import ./flow { Flow }
import ./isa

// A node's fetch from the cache.
pub data Access { node: Size, line: Size, slot: Size }

// Sorts by slot, and then by line.
pub fn sort(edit accesses: [Access]) {
  accesses.sort_by_int(access => access.slot * isa.memory_words + access.line)
}

// Returns the fetches that can be reached, sorted.
pub fn accesses_of(flow: Flow, shape: Shape) -> List<Access> {
  claim is_sorted(result) and are_accesses_of(result, flow, shape)

  var accesses = List<Access>()
  for index, node in flow.nodes {
    invariant every access in accesses { is_access_of(access, flow, shape) }
    invariant every earlier in 0..index {
      if flow.is_reached[earlier] and flow.nodes[earlier].stretch is not none {
        any access in accesses { access.node == earlier }
      }
    }

    stretch = node.stretch else continue
    line = shape.line_of(stretch.start)
    if flow.is_reached[index] {
      accesses.push(Access { node: index, line, slot: shape.slot_of(line) })
    }
  }

  sort(edit accesses)
  accesses
}

// How a node's fetch meets a batch: the lane of its line, which is 0 if that isn't in the batch,
// and the lanes of the other lines in its slot.
pub data Touch { node: Size, own: u64, rivals: u64 }

// `lines` is by lane. `touches` has every fetch in any of their slots.
pub data Batch {
  lines: List<Size> = [],
  touches: List<Touch> = [],
  samples: ProofOnly<List<Access>> = proof_only([]),  // By lane: one access of its line.
}

// Calls `visit` with each lane that's set in the mask.
pub fn each_lane(lanes: u64, visit: fn(Size)) {
  var left = lanes
  while left != 0 {
    visit(left.trailing_zeros())
    left &= left - 1
  }
}

// Visits batches that hold each line with a wanted access. The accesses have to be sorted.
//
// Lines are dealt out by slot, and not by address, so that most of a program has no effect on any
// one batch.
pub fn each_batch(accesses: [Access], is_wanted: fn(Access) -> Bool, visit: fn(Batch)) {
  var wanted = accesses.filter(is_wanted), batch = Batch {}
  spec repeated = wanted
  wanted.dedup_by(access => access.line)
  proof if is_sorted(accesses) { deduping_leaves_no_ties(repeated) }
  for samples in wanted.chunks(lane_count) {
    batch.fill(accesses, samples)

    // A proof about `visit` can rely on this.
    prove if is_sorted(accesses) { batch.is_right(accesses) }
    visit(batch)
  }
}

// Replaces the batch with one that has a lane for each sample's line.
fn Batch.fill(edit self, accesses: [Access], samples: [Access]) {
  require samples.size <= lane_count
  claim if is_sorted(accesses)
      and is_ascending(samples)
      and (every sample in samples { accesses.has(sample) }) {
    @is_right(accesses)
  }

  @lines = samples.map(access => access.line)
  @samples = proof_only(samples)
  @touches.clear()
  var first = 0
  while first < samples.size {
    invariant if is_sorted(accesses) and is_ascending(samples) {
      @has_right_touches(accesses)
        and (first == 0 or first == samples.size or samples[first - 1].slot < samples[first].slot)
        and every lane in 0..first { @has_slot(accesses, samples[lane].slot) }
    }

    end = samples.partition_point(access => access.slot <= samples[first].slot)
    @add_slot(in_slot(accesses, samples[first].slot), first, end)
    first = end
  }
}

fn in_slot(accesses: [Access], slot: Size) -> [Access] {
  claim if is_sorted(accesses) {
    is_sorted(result)
      and (every access in result { access.slot == slot and accesses.has(access) })
      and every access in accesses {
        if access.slot == slot { result.has(access) }
      }
  }

  rest = accesses[accesses.partition_point(access => access.slot < slot)..]
  rest[..rest.partition_point(access => access.slot == slot)]
}

// Adds the accesses of the slot whose lines have the lanes `first..end`.
fn Batch.add_slot(edit self, accesses: [Access], first: Size, end: Size) {
  claim @lines == old @lines and @samples == old @samples
  claim @touches.size == (old @touches).size + accesses.size
    and (old @touches).is_prefix_of(@touches)
  spec is_slot = first < end and (old self).is_slot(accesses, first, end)
  claim every index, access in accesses {
    @touches[(old @touches).size + index].node == access.node
  }

  claim if is_slot {
    every index, access in accesses {
      is_touch_of(@touches[(old @touches).size + index], access, @samples)
    }
  }

  slot_lanes = (~u64(0) >> (lane_count - (end - first))) << first
  var lane = first
  for done, access in accesses {
    invariant @touches.size == (old @touches).size + done and (old @touches).is_prefix_of(@touches)
    invariant if is_slot {
      first <= lane <= end
        and (lane == first or (done > 0 and @lines[lane - 1] < accesses[done - 1].line))
        and every index in 0..done {
          is_touch_of(@touches[(old @touches).size + index], accesses[index], @samples)
        }
    }

    while lane < end and @lines[lane] < access.line {
      invariant if is_slot {
        first <= lane <= end and (lane == first or @lines[lane - 1] < access.line)
      }

      lane += 1
    }

    own = if lane < end and @lines[lane] == access.line { u64(1) << lane } else { 0 }
    prove if is_slot {
      every each in 0..lane_count {
        has_bit(own, each) == (first <= each < end and @lines[each] == access.line)
      }
    }

    touch = Touch { node: access.node, own, rivals: slot_lanes & ~own }
    @touches.push(touch)
  }
}
