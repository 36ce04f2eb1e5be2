// Finds the routines that evict each other on the critical path, or evict it between its runs.
import ./batch { Access, each_batch, each_lane }
import ./critical { CriticalPath }
import ./flow { Flow }
import ./misses { Misses }
import ./solver { Solver }

// `first` and `second` are the indexes of routines, in order. They're the same if a routine evicts
// itself. `weight` is the misses at stake. Unless they were replayed, it's only for ranking.
pub data Conflict {
  first: Size,
  second: Size,
  first_evicts_second: Bool = false,
  second_evicts_first: Bool = false,
  weight: Int = 0,
}

// Returns the conflicts, heaviest first.
//
// A routine evicts a line if, on some path, it fetches another line into the slot while that one is
// there. That only matters if the line is expected to miss more than once. Its victims are the
// routines that may miss in the line on the path.
pub fn find(flow: Flow, path: CriticalPath, misses: Misses, accesses: [Access]) -> List<Conflict> {
  var line_of: List<Size?> = List.filled(flow.nodes.size, none)  // By node, if it may miss.
  for access in misses.possible { line_of[access.node] = access.line }

  shares = find_shares(flow, path, misses)
  var victims = Map<Size, List<Victim>>()  // By line.
  for (routine, line), share in shares {
    if misses.by_line[line] > 1 {
      victims.get_or_insert(line, []).push(Victim { routine, share })
    }
  }

  var tally = Tally.new(), solver = Solver.new(flow)
  each_batch(
    accesses,
    access => victims.has(access.line),
    batch => {
      solver.solve(batch.touches)

      // A routine can enter a line at several places, but each pair of lines should count once.
      var evicted = Map<(Size, Size), u64>()
      for touch in batch.touches {
        line = line_of[touch.node] else continue
        evictor = flow.nodes[touch.node].procedure
        evicted.get_or_insert((evictor, line), 0) |= solver.before(touch.node).loads & touch.rivals
      }

      for (evictor, line), lost in evicted {
        // A routine that's only between runs is taken to miss in its line once a pass.
        missed = if shares.get((evictor, line)) is some(share) {
          min(misses.by_line[line], share)
        } else {
          path.runs
        }

        each_lane(lost, lane => {
          // Each eviction takes a miss of the one line, and can cost a repeated miss of the other.
          weight = min(missed, misses.by_line[batch.lines[lane]] - 1)
          for victim in victims[batch.lines[lane]] {
            tally.add(evictor, victim.routine, min(weight, victim.share))
          }
        })
      }
    },
  )

  tally.ranked()
}

type Victim { routine: Size, share: Int }

// By routine and line: how often the routine's possible misses in the line are expected to run. It
// can't be blamed for more than that, however busy the line's other routines are.
fn find_shares(flow: Flow, path: CriticalPath, misses: Misses) -> Map<(Size, Size), Int> {
  var shares = Map<(Size, Size), Int>()
  for access in misses.possible {
    if not path.has(access.node) { continue }
    routine = flow.nodes[access.node].procedure
    shares.get_or_insert((routine, access.line), 0) += path.weights[access.node]
  }

  shares
}

pub type Tally { by_pair: Map<(Size, Size), Conflict> }

pub fn Tally.new() -> Tally { Tally { by_pair: Map() } }

pub fn Tally.add(edit self, evictor: Size, victim: Size, weight: Int) {
  (first, second) = (min(evictor, victim), max(evictor, victim))
  edit conflict = @by_pair.get_or_insert((first, second), Conflict { first, second })
  if evictor == first { conflict.first_evicts_second = true }
  if evictor == second { conflict.second_evicts_first = true }
  conflict.weight += weight
}

// Returns the conflicts, heaviest first.
pub fn Tally.ranked(self) -> List<Conflict> {
  var conflicts = @by_pair.values()
  conflicts.sort_by(conflict => (-conflict.weight, conflict.first, conflict.second))
  conflicts
}
