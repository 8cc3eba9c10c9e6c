// Looks for the conflicts to settle next. The shortest go first, since their rules are short too,
// and often settle the longer conflicts at no cost to the budget. That goes by length under any
// order. Going by weight finishes no more tables, and takes a round for each different weight.
import ./confluence { is_complete }
import ./overlaps {
  Conflict, OverlapSite, conflict_is_incomplete, overlaps_into, settled_is_complete,
}
import ./pairs { Pair }
import ./rule_set { RuleSet }
import ./words { Word }

// The most conflicts to hold at once, since n rules can have n * n. The rest are found again later.
pub const batch_size = 10_000

// A batch of long conflicts is smaller, since each takes time and memory by its length, and the
// budget may only have room for a few. This many symbols are enough for a whole batch of ordinary
// ones.
const batch_symbols = 4_000_000

// There can be n * n overlaps too, so they're sorted and tried whenever this many are waiting.
const most_waiting = 100_000

// What's been tried in earlier rounds. That's only a hint, since the rules keep changing, so it
// never decides that there are no conflicts.
pub type Search { progress: Map<Word, Progress> = Map(), bookmark: Bookmark? = none }

// The size up to which a left side's overlaps have been tried, and its position among the rules
// when the bookmark was made.
type Progress { size: Int = 0, position: Size? = none }

// The overlap at which the latest full batch ended. Without it, each batch of that size would first
// rewrite all that the batches before it had settled.
type Bookmark { size: Int, overlap: OverlapSite }

// A Search's hints, with the progress of each rule in a set.
type Tried { progress: List<Progress>, bookmark: Bookmark? }

pub fn Search.new() -> Search { Search {} }

// Returns some short conflicts. It's empty only if there are none at all.
pub fn Search.next(edit self, edit set: RuleSet) -> List<Conflict> {
  claim set.rules == old set.rules and set.order == old set.order
  claim every conflict in result { conflict.is_real(set.rules) }
  claim if result.is_empty() { is_complete(set.order, set.rules) }

  progress = set.rules.map(rule => @progress.get(rule.left) else Progress {})
  tried = Tried { progress, bookmark: @bookmark }
  var batch = shortest_conflicts(edit set, tried, batch_size)
  if batch.conflicts.is_empty() and not tried.is_nothing() {
    nothing = Tried.nothing(set)
    batch = shortest_conflicts(edit set, nothing, batch_size)
  }

  if batch.conflicts.last() is some(last) {
    size = last.overlap.size(set)
    if batch.is_full() { @bookmark = Bookmark { size, overlap: last.overlap } }
    @progress = Map()
    for at, rule in set.rules {
      @progress[rule.left] = Progress {
        size: max(tried.progress[at].size, size - Int(batch.is_full())),
        position: if batch.is_full() { at } else { tried.progress[at].position },
      }
    }
  }

  batch.conflicts
}

// Returns one of the shortest conflicts, if there are any. It holds no others on the way.
pub fn first_conflict(edit set: RuleSet) -> Conflict? {
  claim set.rules == old set.rules and set.order == old set.order
  claim if result is some(conflict) { conflict.is_real(set.rules) }
  claim (result is none) == is_complete(set.order, set.rules)

  nothing = Tried.nothing(set)
  conflict = try shortest_conflicts(edit set, nothing, 1).conflicts.first()
  proof conflict_is_incomplete(set.order, set.rules, conflict)
  conflict
}

fn Tried.nothing(set: RuleSet) -> Tried {
  Tried { progress: List.filled(set.rules.size, Progress {}), bookmark: none }
}

fn Tried.is_nothing(self) -> Bool { @bookmark is none and @progress.all(each => each.size == 0) }

fn Tried.has(self, overlap: OverlapSite, size: Int) -> Bool {
  require overlap.first < @progress.size, overlap.second < @progress.size

  (first, second) = (@progress[overlap.first], @progress[overlap.second])
  if size <= min(first.size, second.size) { return true }

  // Overlaps of one size are tried in this sequence.
  @bookmark is some(mark)
    and size == mark.size
    and first.position is some(first_at)
    and second.position is some(second_at)
    and (second_at, overlap.end, first_at)
      <= (mark.overlap.second, mark.overlap.end, mark.overlap.first)
}

// Returns up to `room` conflicts whose overlaps are the shortest, of those that haven't been tried.
// It only edits the set to sort its index, which lets it pass over long overlaps without listing
// them.
fn shortest_conflicts(edit set: RuleSet, tried: Tried, room: Size) -> Batch {
  require tried.progress.size == set.rules.size
  spec is_fresh = tried.is_nothing()
  claim set.rules == old set.rules and set.order == old set.order
  claim every conflict in result.conflicts { conflict.is_real(set.rules) }
  claim if result.conflicts.is_empty() and is_fresh { is_complete(set.order, set.rules) }

  set.sort_index()
  var batch = Batch.new(set, room), waiting = List<OverlapSite>()
  for second in 0..set.rules.size {
    invariant if batch.conflicts.is_empty() and is_fresh { is_covered(set.rules, second, waiting) }

    spec earlier = waiting
    overlaps = overlaps_into(set, second, batch.longest_wanted())
    for at, overlap in overlaps {
      invariant if batch.conflicts.is_empty() and is_fresh { waiting == earlier + overlaps[..at] }

      size = overlap.size(set)
      if batch.wants(size) and not tried.has(overlap, size) { waiting.push(overlap) }
    }

    if waiting.size >= most_waiting {
      batch.look_through(set, waiting)
      waiting.clear()
    }
  }

  batch.look_through(set, waiting)
  proof if batch.conflicts.is_empty() and is_fresh { settled_is_complete(set.order, set.rules) }
  batch
}

// The shortest conflicts so far, the size of their overlaps, and how many symbols they come to.
type Batch {
  room: Size,
  symbol_room: i128,
  conflicts: List<Conflict> = [],
  shortest: Size = 1,
  symbols: Int = 0,
} where shortest > 0

// Each batch costs a round over all the rules, so there's more room beside a larger table.
fn Batch.new(set: RuleSet, room: Size) -> Batch {
  table_size = set.rules.sum(rule => i128(rule.left.size))
  Batch { room, symbol_room: batch_symbols + 8 * table_size }
}

fn Batch.is_full(self) -> Bool { @conflicts.size >= @room or @symbols >= @symbol_room }

// The largest size of a conflict that would be kept, or none if any would be.
fn Batch.longest_wanted(self) -> Size? {
  if @conflicts.is_empty() { none } else { @shortest - Int(@is_full()) }
}

fn Batch.wants(self, size: Int) -> Bool { size <= (@longest_wanted() else size) }

// Tries the shortest overlaps first, since the long ones are by far the slowest to rewrite, and
// aren't wanted once a shorter one is in conflict.
fn Batch.look_through(edit self, set: RuleSet, overlaps: [OverlapSite]) {
  proved require every overlap in overlaps { overlap.is_real(set.rules) }
  proved require every conflict in @conflicts { conflict.is_real(set.rules) }
  claim every conflict in @conflicts { conflict.is_real(set.rules) }
  claim if @conflicts.is_empty() {
    (old @conflicts).is_empty() and every overlap in overlaps { overlap.is_settled(set.rules) }
  }

  var sized = overlaps.map(overlap => (overlap.size(set), overlap))
  sized.sort_by_int(((size, _)) => size)
  for at, (size, overlap) in sized {
    invariant if @conflicts.is_empty() {
      (old @conflicts).is_empty()
        and every earlier in sized[..at] { earlier.1.is_settled(set.rules) }
    }

    if not @wants(size) { break }

    conflict = overlap.conflict(set) else continue
    if size < @shortest {
      @conflicts.clear()
      @symbols = 0
    }

    @symbols.add_capped(size + conflict.first_form.size + conflict.second_form.size)
    @conflicts.push(conflict)
    @shortest = size
  }
}

// Each overlap into the first `count` rules is settled, or is still waiting to be tried.
spec fn is_covered(rules: [Pair], count: Int, waiting: [OverlapSite]) -> Bool {
  every overlap: OverlapSite {
    if overlap.second < count and overlap.is_real(rules) {
      overlap.is_settled(rules) or waiting.has(overlap)
    }
  }
}
