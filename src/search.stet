// Looks for the conflicts to settle next. The shortest go first, since their rules are short too,
// and often settle the longer conflicts at no cost to the budget. That goes by length under any
// order. Going by weight finishes no more tables, and takes a round for each different weight.
import ./confluence { is_complete }
import ./overlaps {
  Conflict, OverlapSite, conflict_is_incomplete, overlaps_into, settled_is_complete,
}
import ./pairs { Pair }
import ./rule_set { RuleSet }
import ./tried { Tried }

// The most conflicts to hold at once, since n rules can have n * n. The rest are found again later.
pub const batch_size = 10_000

// A batch of long conflicts is smaller, since each takes time and memory by its length, and the
// budget may only have room for a few. This many symbols are enough for a whole batch of ordinary
// ones.
const batch_symbols = 4_000_000

// Each batch costs a round over the whole table, so beside a large table, a small batch would spend
// most of its time on that. It gets this many more symbols for each one in the table's left sides.
// The exact number is a matter of tuning, but it can change which rules a budget is spent on.
const extra_per_table_symbol = 8

// There can be n * n overlaps too, so they're sorted and tried whenever this many are waiting.
const most_waiting = 100_000

// Returns some short conflicts, and adds what it tried to `tried`, for the next round. The list is
// empty only if there are no conflicts at all.
pub fn next_conflicts(edit set: RuleSet, edit tried: Tried) -> List<Conflict> {
  claim set.rules == old set.rules and set.order == old set.order
  claim every conflict in result { conflict.is_real(set.rules) }
  claim if result.is_empty() { is_complete(set.order, set.rules) }

  tried = tried.carried_to(set)
  var batch = shortest_conflicts(edit set, tried, batch_size)
  if batch.conflicts.is_empty() and not tried.is_nothing() {
    nothing = Tried.nothing(set)
    batch = shortest_conflicts(edit set, nothing, batch_size)
  }

  batch.record_in(edit tried, set)
  batch.conflicts
}

// Returns one of the shortest conflicts, if there are any. It holds no others on the way.
pub fn first_conflict(edit set: RuleSet) -> Conflict? {
  claim set.rules == old set.rules and set.order == old set.order
  claim if result is some(conflict) { conflict.is_real(set.rules) }
  claim (result is none) == is_complete(set.order, set.rules)

  nothing = Tried.nothing(set)
  conflict = try shortest_conflicts(edit set, nothing, 1).conflicts.first()
  proof conflict_is_incomplete(set.order, set.rules, conflict)
  conflict
}

// Returns up to `room` conflicts whose overlaps are the shortest, of those that haven't been tried.
// It only edits the set to sort its index, which lets it pass over long overlaps without listing
// them.
fn shortest_conflicts(edit set: RuleSet, tried: Tried, room: Size) -> Batch {
  require tried.sizes.size == set.rules.size
  spec is_fresh = tried.is_nothing()
  claim set.rules == old set.rules and set.order == old set.order
  claim every conflict in result.conflicts { conflict.is_real(set.rules) }
  claim if result.conflicts.is_empty() and is_fresh { is_complete(set.order, set.rules) }

  set.sort_index()
  var batch = Batch.new(set, room), waiting = List<OverlapSite>()
  for second in 0..set.rules.size {
    invariant if batch.conflicts.is_empty() and is_fresh { is_covered(set.rules, second, waiting) }

    spec earlier = waiting
    overlaps = overlaps_into(set, second, batch.longest_wanted())
    for at, overlap in overlaps {
      invariant if batch.conflicts.is_empty() and is_fresh { waiting == earlier + overlaps[..at] }

      size = overlap.size(set)
      if batch.wants(size) and not tried.has(overlap, size) { waiting.push(overlap) }
    }

    if waiting.size >= most_waiting {
      batch.look_through(set, waiting)
      waiting.clear()
    }
  }

  batch.look_through(set, waiting)
  proof if batch.conflicts.is_empty() and is_fresh { settled_is_complete(set.order, set.rules) }
  batch
}

// The shortest conflicts so far, the size of their overlaps, and how many symbols they come to.
type Batch {
  room: Size,
  symbol_room: i128,
  conflicts: List<Conflict> = [],
  shortest: Size = 1,
  symbols: Int = 0,
} where shortest > 0

fn Batch.new(set: RuleSet, room: Size) -> Batch {
  table_size = set.rules.sum(rule => i128(rule.left.size))
  Batch { room, symbol_room: batch_symbols + extra_per_table_symbol * table_size }
}

fn Batch.is_full(self) -> Bool { @conflicts.size >= @room or @symbols >= @symbol_room }

// The size up to which the batch misses no conflict. A full one may have had no room for others of
// its own size, so it can only answer for the shorter ones.
fn Batch.covered_size(self) -> Size {
  if @is_full() { @shortest - 1 } else { @shortest }
}

// The largest size of a conflict that would be kept, or none if any would be.
fn Batch.longest_wanted(self) -> Size? {
  if @conflicts.is_empty() { none } else { @covered_size() }
}

fn Batch.wants(self, size: Int) -> Bool { size <= (@longest_wanted() else size) }

// Tries the shortest overlaps first, since the long ones are by far the slowest to rewrite, and
// aren't wanted once a shorter one is in conflict. The sort is stable, so those of one size stay in
// the sequence of `OverlapSite.turn`.
fn Batch.look_through(edit self, set: RuleSet, overlaps: [OverlapSite]) {
  proved require every overlap in overlaps { overlap.is_real(set.rules) }
  proved require every conflict in @conflicts { conflict.is_real(set.rules) }
  claim every conflict in @conflicts { conflict.is_real(set.rules) }
  claim if @conflicts.is_empty() {
    (old @conflicts).is_empty() and every overlap in overlaps { overlap.is_settled(set.rules) }
  }

  var sized = overlaps.map(overlap => (overlap.size(set), overlap))
  sized.sort_by_int(((size, _)) => size)
  for at, (size, overlap) in sized {
    invariant if @conflicts.is_empty() {
      (old @conflicts).is_empty()
        and every earlier in sized[..at] { earlier.1.is_settled(set.rules) }
    }

    if not @wants(size) { break }

    conflict = overlap.conflict(set) else continue
    if size < @shortest {
      @conflicts.clear()
      @symbols = 0
    }

    @symbols.add_capped(size + conflict.first_form.size + conflict.second_form.size)
    @conflicts.push(conflict)
    @shortest = size
  }
}

fn Batch.record_in(self, edit tried: Tried, set: RuleSet) {
  require tried.sizes.size == set.rules.size

  last = @conflicts.last() else return
  tried.record(set, @covered_size())
  if @is_full() { tried.set_bookmark(last.overlap, @shortest) }
}

// Each overlap into the first `count` rules is settled, or is still waiting to be tried.
spec fn is_covered(rules: [Pair], count: Int, waiting: [OverlapSite]) -> Bool {
  every overlap: OverlapSite {
    if overlap.second < count and overlap.is_real(rules) {
      overlap.is_settled(rules) or waiting.has(overlap)
    }
  }
}
