// Looks for the conflicts to settle next. The shortest go first, since their rules are short too,
// and often settle the longer conflicts at no cost to the budget.
import ./overlaps { Conflict, overlaps_into }
import ./rule_set { RuleSet }

// Returns the conflicts whose overlaps are the shortest. It's empty only if there are none at all.
pub fn shortest_conflicts(set: RuleSet) -> List<Conflict> {
  var conflicts = List<Conflict>(), shortest = 0
  for second in 0..set.rules.size {
    for overlap in overlaps_into(set, second) {
      size = overlap.size(set)
      if not conflicts.is_empty() and size > shortest { continue }
      conflict = overlap.conflict(set) else continue
      if size < shortest { conflicts.clear() }
      conflicts.push(conflict)
      shortest = size
    }
  }

  conflicts
}
