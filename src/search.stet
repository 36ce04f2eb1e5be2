// Chooses the moves to offer to a Plan.
//
// It takes the conflicts heaviest first, and looks for a gap between the two routines. Gaps are
// whole cache lines. That leaves the flow and the critical path as they are and only renumbers the
// later lines, so a gap can be weighed without building its image.
import parallel
import ./batch { Access }
import ./conflicts { Conflict }
import ./misses
import ./plan { Plan }

// How many sizes of gap are weighed at once.
const grid = 16

pub type Ending = no_move_helps | no_room | out_of_tries

// Tries gaps at up to `tries` places. A move can open the way for another at a place that has been
// tried, so it goes round until a whole round keeps none.
pub fn improve(edit plan: Plan, tries: Size) -> Ending {
  var found = plan.survey.conflicts(), tried = Set<Size>(), has_moved = false, left = tries
  loop {
    routine = next_place(found, tried) else {
      if not has_moved { return :no_move_helps }
      tried.clear()
      has_moved = false
      continue
    }

    if plan.room() < plan.question.shape.line_words { return :no_room }
    if left == 0 { return :out_of_tries }
    left -= 1
    tried.add(routine)

    lines = best_gap(plan, routine) else continue
    if plan.try_move(routine, lines * plan.question.shape.line_words) {
      found = plan.survey.conflicts()
      has_moved = true
    }
  }
}

// Returns a routine to put a gap before. The routines that lie between two rivals can stay with
// the first or go with the second.
fn next_place(found: [Conflict], tried: Set<Size>) -> Size? {
  for conflict in found {
    if conflict.first == conflict.second { continue }
    for routine in [conflict.second, conflict.first + 1] {
      if not tried.has(routine) { return routine }
    }
  }

  none
}

data Trial { lines: Size, merit: F64 }

// Returns how many lines to put before a routine, or none if no gap that's weighed would help.
// It weighs evenly spaced sizes, and then closer ones around the best of those.
fn best_gap(plan: Plan, routine: Size) -> Size? {
  shape = plan.question.shape
  room = plan.room() / shape.line_words

  // A gap as large as the cache brings every line back to its slot.
  largest = min(room, shape.slots - 1)
  var best = Trial { lines: 0, merit: 0.0 }, low = 1, high = largest
  while low <= high {
    step = (high - low + 1).ceil_div(grid)
    (first, count) = (low, (high - low) / step + 1)
    trials = parallel.filled_by(count, index => trial(plan, routine, first + index * step, room))
    for each in trials {
      if each.merit > best.merit { best = each }
    }

    if step == 1 or best.lines == 0 { break }
    low = max(best.lines - step + 1, 1)
    high = min(best.lines + step - 1, largest)
  }

  if best.lines == 0 { none } else { best.lines }
}

// Padding that's spent here can't be spent on the next conflict. So a gap's gain is discounted by
// its size, down to half for one that takes all the room.
fn trial(plan: Plan, routine: Size, lines: Size, room: Size) -> Trial {
  gain = plan.survey.misses.total - misses_with_gap(plan, routine, lines)
  Trial { lines, merit: F64(gain) / F64(room + lines) }
}

fn misses_with_gap(plan: Plan, routine: Size, lines: Size) -> Int {
  flow = plan.survey.flow
  var accesses = plan.survey.accesses.map(access => {
    if flow.nodes[access.node].procedure < routine { return access }
    line = access.line + lines
    Access { node: access.node, line, slot: plan.question.shape.slot_of(line) }
  })

  batch.sort(edit accesses)
  misses.count(flow, plan.survey.path, accesses).total
}
