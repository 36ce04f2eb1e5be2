// What it means for accesses and batches to be right.
part of batch

spec fn is_before(one: Access, other: Access) -> Bool {
  one.slot < other.slot or (one.slot == other.slot and one.line < other.line)
}

pub spec fn is_sorted(accesses: [Access]) -> Bool {
  every later in 0..accesses.size {
    every earlier in 0..later { not is_before(accesses[later], accesses[earlier]) }
  }
}

// Sorted, with no line twice.
spec fn is_ascending(accesses: [Access]) -> Bool {
  every later in 0..accesses.size {
    every earlier in 0..later { is_before(accesses[earlier], accesses[later]) }
  }
}

proof fn deduping_leaves_no_ties(accesses: [Access]) {
  require is_sorted(accesses)
  decreases accesses.size

  spec kept = accesses.deduped_by(access => access.line)
  claim is_ascending(kept) and every access in kept { accesses.has(access) }

  if accesses.size > 0 { deduping_leaves_no_ties(accesses[..accesses.size - 1]) }
}

pub spec fn is_access_of(access: Access, flow: Flow, shape: Shape) -> Bool {
  flow.nodes.get(access.node) is some(node)
    and node.stretch is some(stretch)
    and access.line == stretch.start / shape.line_words
    and access.slot == access.line % shape.slots
}

// Each is a node's fetch, and no reached node's is missing.
pub spec fn are_accesses_of(accesses: [Access], flow: Flow, shape: Shape) -> Bool {
  (every access in accesses { is_access_of(access, flow, shape) })
    and every index, node in flow.nodes {
      if flow.is_reached[index] and node.stretch is not none {
        any access in accesses { access.node == index }
      }
    }
}

// `own` has just the lane of the access's line, and `rivals` just the other lanes of its slot.
pub spec fn is_touch_of(touch: Touch, access: Access, samples: [Access]) -> Bool {
  touch.node == access.node and every lane in 0..lane_count {
    if lane < samples.size and samples[lane].slot == access.slot {
      has_bit(touch.own, lane) == (samples[lane].line == access.line)
        and has_bit(touch.rivals, lane) == (samples[lane].line != access.line)
    } else {
      not has_bit(touch.own, lane) and not has_bit(touch.rivals, lane)
    }
  }
}

pub spec fn Batch.has_right_touches(self, accesses: [Access]) -> Bool {
  every touch in @touches {
    any access in accesses { is_touch_of(touch, access, @samples) }
  }
}

// Each access in the slot has a touch.
pub spec fn Batch.has_slot(self, accesses: [Access], slot: Size) -> Bool {
  every access in accesses {
    if access.slot == slot {
      any touch in @touches { touch.node == access.node }
    }
  }
}

pub spec fn Batch.is_right(self, accesses: [Access]) -> Bool {
  @samples.size <= lane_count
    and @lines == @samples.map(access => access.line)
    and @has_right_touches(accesses)
    and every sample in @samples { accesses.has(sample) and @has_slot(accesses, sample.slot) }
}

// The accesses are sorted, and are in one slot, whose lanes are just `first..end`.
spec fn Batch.is_slot(self, accesses: [Access], first: Size, end: Size) -> Bool {
  first < end <= @samples.size <= lane_count
    and @lines == @samples.map(access => access.line)
    and is_sorted(accesses)
    and is_ascending(@samples)
    and (every access in accesses { access.slot == @samples[first].slot })
    and every lane, access in @samples {
      (access.slot == @samples[first].slot) == (first <= lane < end)
    }
}
