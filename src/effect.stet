// What a set of paths can do to 64 cache lines at once. Each line has one bit, its lane.
//
// A line has just one possible slot, so a single path does one of three things to it, according to
// its last fetch in that slot: there was none, it was this line, or it was another line. Keeping a
// bit for each of those loses nothing, which is why the analysis is exact.

must not panic

pub data Effect {
  keeps: u64,   // Some path leaves the line as it was.
  loads: u64,   // Some path ends with the line present.
  evicts: u64,  // Some path ends with the line absent.
}

pub const lane_count = 64
const all_lanes = ~u64(0)

pub const no_paths = Effect { keeps: 0, loads: 0, evicts: 0 }
pub const nothing = Effect { keeps: all_lanes, loads: 0, evicts: 0 }

// After this, `loads` is the lines that may be present, and `evicts` those that may be absent.
pub const reset = Effect { keeps: 0, loads: 0, evicts: all_lanes }

// One fetch. `own` is its line's lane, if it has one, and `rivals` the other lines of its slot.
pub fn fetch(own: u64, rivals: u64) -> Effect {
  Effect { keeps: ~(own | rivals), loads: own, evicts: rivals }
}

// Each of these paths, followed by each of `next`'s. There has to be at least one of these.
pub fn Effect.then(self, next: Effect) -> Effect {
  Effect {
    keeps: @keeps & next.keeps,
    loads: next.loads | (@loads & next.keeps),
    evicts: next.evicts | (@evicts & next.keeps),
  }
}

// The paths of both.
pub fn Effect.union(self, other: Effect) -> Effect {
  Effect {
    keeps: @keeps | other.keeps,
    loads: @loads | other.loads,
    evicts: @evicts | other.evicts,
  }
}

// Whether these paths can do all that the others can.
pub spec fn Effect.includes(self, other: Effect) -> Bool {
  opaque

  claim if self == other { result }

  @union(other) == self
}

pub proof fn includes_is_transitive(most: Effect, more: Effect, least: Effect) {
  about most.includes(more), more.includes(least)
  claim if most.includes(more) and more.includes(least) { most.includes(least) }
}

pub type Lane = Int where 0 <= it < lane_count

pub spec fn has(lanes: u64, lane: Lane) -> Bool { (lanes >> lane) & 1 == 1 }

// The meaning of an Effect: whether some path takes a line from one state to the other.
pub spec fn can_take(effect: Effect, lane: Lane, was_present: Bool, is_present: Bool) -> Bool {
  has(if is_present { effect.loads } else { effect.evicts }, lane)
    or (has(effect.keeps, lane) and was_present == is_present)
}

pub proof fn a_fetch_replaces_its_slot(own: u64, rivals: u64, lane: Lane, was: Bool, now: Bool) {
  require own & rivals == 0

  claim can_take(fetch(own, rivals), lane, was, now)
    == (now == (has(own, lane) or (was and not has(rivals, lane))))
}

pub proof fn then_follows_paths(first: Effect, next: Effect, lane: Lane, was: Bool, now: Bool) {
  require can_take(first, lane, was, true) or can_take(first, lane, was, false)

  claim can_take(first.then(next), lane, was, now)
    == ((can_take(first, lane, was, true) and can_take(next, lane, true, now))
      or (can_take(first, lane, was, false) and can_take(next, lane, false, now)))
}

pub proof fn union_keeps_every_path(one: Effect, other: Effect, lane: Lane, was: Bool, now: Bool) {
  claim can_take(one.union(other), lane, was, now)
    == (can_take(one, lane, was, now) or can_take(other, lane, was, now))
}

pub proof fn includes_keeps_every_path(
  more: Effect,
  less: Effect,
  lane: Lane,
  was: Bool,
  now: Bool,
) {
  require more.includes(less), can_take(less, lane, was, now)
  claim can_take(more, lane, was, now) and more != no_paths
}
