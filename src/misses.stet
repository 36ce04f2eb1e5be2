// The weighted count of possible misses on the critical path, in all the runs that are weighed.
//
// A possible miss is a fetch on the path that isn't a certain hit, and it counts as often as it's
// expected to run. There's one exception. If nothing in a loop or a routine can evict a line, then
// all the fetches of the line there count once each time it's entered. Without that, a loop's first
// pass would make its fetches count in full whatever the layout, and no move could help.
//
// A fetch between runs can evict a line, but doesn't count itself.
import ./batch { Access, Batch, each_batch, each_lane }
import ./cache
import ./critical { CriticalPath }
import ./effect { lane_count }
import ./flow { Flow }

// `possible` is in the order of the accesses that it was taken from. It includes those between runs
// that are in the path's slots. `by_line` only has the lines that may miss on the path.
pub data Misses { possible: List<Access>, by_line: Map<Size, Int>, total: Int }

pub fn count(flow: Flow, path: CriticalPath, accesses: [Access]) -> Misses {
  matters = fetches_that_matter(path, accesses)
  verdicts = cache.verdicts_by_node(flow, accesses, access => matters[access.node])

  // A certain hit evicts nothing, so only these can be each other's rivals.
  possible = accesses.filter(access => matters[access.node] and verdicts[access.node] != :hit)
  var by_line = Map<Size, Int>(), total = 0
  var scopes = List.filled(path.scope_count, Usage {})
  each_batch(
    possible,
    access => path.has(access.node),
    batch => {
      find_usage(path, batch, edit scopes)
      by_lane = count_by_lane(path, batch, scopes)
      for lane, line in batch.lines {
        by_line[line] = by_lane[lane]
        total += by_lane[lane]
      }
    },
  )

  Misses { possible, by_line, total }
}

// By node: whether it fetches on the path, or between runs into a slot that the path uses. Leaving
// out the other slots keeps a short path quick to weigh, however much code is between its runs.
fn fetches_that_matter(path: CriticalPath, accesses: [Access]) -> List<Bool> {
  var matters = List.filled(path.weights.size, false)
  for in_slot in accesses.chunks_by(access => access.slot) {
    if not in_slot.any(access => path.has(access.node)) { continue }
    for access in in_slot {
      matters[access.node] = path.has(access.node) or path.is_between[access.node]
    }
  }

  matters
}

// The lines that may miss in a scope, and those whose slot another line may take there. Both
// include the scopes that it enters.
type Usage { missed: u64 = 0, contested: u64 = 0 }

fn Usage.add(edit self, other: Usage) {
  @missed |= other.missed
  @contested |= other.contested
}

// The lines that miss at most once each time the scope is entered.
fn Usage.settled(self) -> u64 { @missed & ~@contested }

fn find_usage(path: CriticalPath, batch: Batch, edit scopes: [Usage]) {
  scopes.fill(Usage {})
  for touch in batch.touches {
    scopes[path.scopes[touch.node]].add(Usage { missed: touch.own, contested: touch.rivals })
  }

  for link in path.links {
    inner = scopes[link.inner]
    scopes[link.outer].add(inner)
  }
}

// Each line is charged at the outermost scopes where it's settled, and else at its own fetches.
fn count_by_lane(path: CriticalPath, batch: Batch, scopes: [Usage]) -> [Int; lane_count] {
  var counts = [0; lane_count]
  each_lane(scopes[path.root_scope].settled(), lane => counts[lane] += 1)
  for link in path.links {
    charged = scopes[link.inner].settled() & scopes[link.outer].contested
    each_lane(charged, lane => counts[lane] += link.times)
  }

  for touch in batch.touches {
    charged = touch.own & scopes[path.scopes[touch.node]].contested
    each_lane(charged, lane => counts[lane] += path.weights[touch.node])
  }

  counts
}
