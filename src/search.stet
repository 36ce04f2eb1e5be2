// Chooses the moves to offer to a Plan.
//
// It takes the conflicts heaviest first, and looks for a gap between the two routines. Gaps are
// whole cache lines. That leaves the flow, the critical path and a replay's fetches as they are
// and only renumbers the later lines, so a gap can be weighed without building its image.
import parallel
import ./batch { Access }
import ./cache_shape { Shape }
import ./conflicts { Conflict }
import ./isa { Address }
import ./misses
import ./plan { Plan }
import ./replay { Replay }
import ./survey { Estimate }

// How many evenly spaced sizes of gap stand for all of them, in a round that isn't thorough.
const grid = 16

// A thorough round uses a try for this many sizes, so that a try takes about as long in any round.
const sizes_per_try = 64

// Padding that's spent on one conflict can't be spent on the next, so a thrifty round only takes
// gaps that are worth their size. The others take any that helps. The grid can step over the only
// free slots of a crowded cache, so a thorough round weighs every size.
type Round = thrifty | quick | thorough

pub type Ending = no_move_helps | no_room | out_of_tries

// Tries gaps at up to `tries` places, or fewer if it has to weigh many sizes at each.
//
// The first round is thrifty, and has up to half of the tries. Quick rounds follow, and then
// thorough ones.
pub fn improve(edit plan: Plan, tries: Int) -> Ending {
  require tries >= 0
  claim plan.continues(old plan)

  var left = tries / 2
  _ = run_round(edit plan, edit left, :thrifty)
  left += tries - tries / 2

  ending = run_rounds(edit plan, edit left, :quick)
  has_skipped_sizes = largest_gap(plan) > grid
  if ending is :no_move_helps and has_skipped_sizes {
    run_rounds(edit plan, edit left, :thorough)
  } else {
    ending
  }
}

// A move can open the way for another, so this goes on until a whole round keeps none.
fn run_rounds(edit plan: Plan, edit tries: Int, round: Round) -> Ending {
  claim plan.continues(old plan)

  loop {
    kept = plan.moves.size
    if run_round(edit plan, edit tries, round) is some(ending) { return ending }
    if plan.moves.size == kept { return :no_move_helps }
  }
}

// Tries each place once. Returns why, if it couldn't.
fn run_round(edit plan: Plan, edit tries: Int, round: Round) -> Ending? {
  claim plan.continues(old plan)

  line_words = plan.question.shape.line_words
  var found = plan.survey.conflicts(), tried = Set<Size>()
  while next_place(found, tried) is some(routine) {
    room = plan.room() / line_words
    if room == 0 { return :no_room }
    cost = if round is :thorough { largest_gap(plan).ceil_div(sizes_per_try) } else { 1 }
    if tries < cost { return :out_of_tries }
    tries -= cost
    tried.add(routine)

    // At this price for a line, a gap that takes all the room has to remove an eighth of the
    // misses.
    price = if round is :thrifty { plan.survey.total() / (8 * room) } else { 0 }
    lines = best_gap(plan, routine, round, price) else continue
    if plan.try_move(routine, lines * line_words) { found = plan.survey.conflicts() }
  }

  none
}

// Returns a routine to put a gap before. The routines that lie between two rivals can stay with
// the first or go with the second.
fn next_place(found: [Conflict], tried: Set<Size>) -> Size? {
  for conflict in found {
    if conflict.first == conflict.second { continue }
    for routine in [conflict.second, conflict.first + 1] {
      if not tried.has(routine) { return routine }
    }
  }

  none
}

// In lines. A gap as large as the cache would bring every line back to its slot.
fn largest_gap(plan: Plan) -> Size {
  shape = plan.question.shape
  min(plan.room() / shape.line_words, shape.slots - 1)
}

// `profit` is the misses that a gap removes, less the price of its lines.
data Trial { lines: Size, profit: Int }

// Returns how many lines to put before a routine, or none if no gap that's weighed would pay.
// It weighs evenly spaced sizes, and then closer ones around the best of those.
fn best_gap(plan: Plan, routine: Size, round: Round, price: Int) -> Size? {
  largest = largest_gap(plan)
  var best = Trial { lines: 0, profit: 0 }, low = 1, high = largest
  while low <= high {
    step = if round is :thorough { 1 } else { (high - low + 1).ceil_div(grid) }
    (first, count) = (low, (high - low) / step + 1)
    trials = parallel.filled_by(count, index => trial(plan, routine, first + index * step, price))

    // The smaller gap wins a tie.
    for each in trials {
      if (each.profit, best.lines) > (best.profit, each.lines) { best = each }
    }

    if step == 1 or best.lines == 0 { break }
    low = max(best.lines - step + 1, 1)
    high = min(best.lines + step - 1, largest)
  }

  if best.lines == 0 { none } else { best.lines }
}

// It's the net change that's weighed, since closing a gap can let two routines share a line again.
fn trial(plan: Plan, routine: Size, lines: Size, price: Int) -> Trial {
  line_words = plan.question.shape.line_words
  net_lines = plan.net_change(routine, lines * line_words) / line_words
  gain = plan.survey.total() - misses_with_gap(plan, routine, net_lines)
  Trial { lines, profit: gain - price * lines }
}

// `lines` is negative to narrow a gap.
fn misses_with_gap(plan: Plan, routine: Size, lines: Int) -> Int {
  shape = plan.question.shape
  match plan.survey {
    :estimated(estimate) => estimate_with_gap(estimate, shape, routine, lines)
    :replayed(replay) => replay_with_gap(replay, shape, plan.image.routines[routine].start, lines)
  }
}

fn estimate_with_gap(estimate: Estimate, shape: Shape, routine: Size, lines: Int) -> Int {
  flow = estimate.flow
  var accesses = estimate.accesses.map(access => {
    if flow.nodes[access.node].procedure < routine { return access }
    line = access.line + lines
    Access { node: access.node, line, slot: shape.slot_of(line) }
  })

  batch.sort(edit accesses)
  misses.count(flow, estimate.path, accesses).total
}

// The gap goes before the address `cut`. This is where a search on traffic spends its time, so it
// divides in 32 bits, with the shift in two's complement.
fn replay_with_gap(replay: Replay, shape: Shape, cut: Address, lines: Int) -> Int {
  (line_words, slots, shift) = (u32(shape.line_words), u32(shape.slots), u32.wrap(lines))
  var cached = List.filled(shape.slots, u32.max_value()), total = 0
  for crossing in replay.crossings {
    line = (crossing.address / line_words) +% if crossing.address >= cut { shift } else { 0 }
    is_miss = replace(edit cached[line % slots], line) != line
    total += Int(is_miss & crossing.is_in_run)
  }

  total
}
