// Looks for the conflicts to settle next. The shortest go first, since their rules are short too,
// and often settle the longer conflicts at no cost to the budget.
import ./confluence { is_complete }
import ./overlaps { Conflict, Overlap, overlaps_into, settled_is_complete }
import ./rule_set { RuleSet }
import ./words { Word }

// The most conflicts to hold at once, since n rules can have n * n. The rest are found again later.
pub const batch_size = 10_000

// For each left side, the size up to which its overlaps have been tried. That's only a hint, since
// the rules keep changing, so it never decides that there are no conflicts.
pub type Search { tried: Map<Word, Int> = Map() }

pub fn Search.new() -> Search { Search {} }

// Returns some short conflicts. It's empty only if there are none at all.
pub fn Search.next(edit self, set: RuleSet) -> List<Conflict> {
  claim every conflict in result { conflict.is_real(set.rules) }
  claim if result.is_empty() { is_complete(set.rules) }

  tried = set.rules.map(rule => @tried.get(rule.left) else 0)
  var conflicts = shortest_conflicts(set, tried)
  if conflicts.is_empty() and tried.any(size => size != 0) {
    conflicts = shortest_conflicts(set, List.filled(set.rules.size, 0))
  }

  if conflicts.first() is some(conflict) {
    reached = conflict.overlap.size(set) - Int(conflicts.size == batch_size)
    @tried = Map()
    for at, rule in set.rules { @tried[rule.left] = max(tried[at], reached) }
  }

  conflicts
}

// Returns the conflicts whose overlaps are the shortest, of those that haven't been tried.
fn shortest_conflicts(set: RuleSet, tried: [Int]) -> List<Conflict> {
  require tried.size == set.rules.size
  spec is_fresh = every size in tried { size == 0 }
  claim every conflict in result { conflict.is_real(set.rules) }
  claim if result.is_empty() and is_fresh { is_complete(set.rules) }

  var conflicts = List<Conflict>(), shortest = 0
  for second in 0..set.rules.size {
    invariant if conflicts.is_empty() and is_fresh {
      every overlap: Overlap {
        if overlap.second < second and overlap.is_real(set.rules) { overlap.is_settled(set.rules) }
      }
    }

    spec was_empty = conflicts.is_empty()
    overlaps = overlaps_into(set, second)
    for at, overlap in overlaps {
      invariant if conflicts.is_empty() and is_fresh {
        was_empty and every earlier in overlaps[..at] { earlier.is_settled(set.rules) }
      }

      size = overlap.size(set)
      if size <= min(tried[overlap.first], tried[second]) { continue }
      has_room = size == shortest and conflicts.size < batch_size
      if not (conflicts.is_empty() or size < shortest or has_room) { continue }

      conflict = overlap.conflict(set) else continue
      if size < shortest { conflicts.clear() }
      conflicts.push(conflict)
      shortest = size
    }
  }

  proof if conflicts.is_empty() and is_fresh { settled_is_complete(set.rules) }
  conflicts
}
