// Which overlaps the search has tried in earlier rounds. That's only a hint, since the rules keep
// changing, so it never decides that there are no conflicts.
import ./overlaps { OverlapSite }
import ./rule_set { RuleSet }
import ./words { Word }

// `sizes` has the size up to which each rule's overlaps have been tried, by the rule's position.
// Positions change between rounds, so `recorded` has the one that each left side had in the last.
pub type Tried {
  pub readonly sizes: List<Int> = [],
  bookmark: Bookmark? = none,
  recorded: Map<Word, Size> = Map(),
}
  claim if @bookmark is some(mark) { mark.positions.size == @sizes.size }
  claim every _, position in @recorded { position < @sizes.size }

// The overlap at which the latest full batch ended. Without it, each batch of that size would first
// rewrite all that the batches before it had settled. It names its rules by their positions at that
// time, so `positions` has that for each rule, or none for a newer one.
type Bookmark { size: Int, overlap: OverlapSite, positions: List<Size?> }

pub fn Tried.new() -> Tried { Tried {} }

// None of this set's overlaps.
pub fn Tried.nothing(set: RuleSet) -> Tried {
  claim result.sizes.size == set.rules.size and result.is_nothing()

  Tried { sizes: List.filled(set.rules.size, 0) }
}

pub fn Tried.is_nothing(self) -> Bool { @bookmark is none and @sizes.all(size => size == 0) }

// Returns what was last recorded, for the rules of this set. A rule is known by its left side.
pub fn Tried.carried_to(self, set: RuleSet) -> Tried {
  claim result.sizes.size == set.rules.size

  earlier = set.rules.map(rule => @recorded.get(rule.left))
  sizes = earlier.map(position => if position is some(at) { @sizes[at] } else { 0 })
  mark = @bookmark else return Tried { sizes }
  positions = earlier.map(position => mark.positions[try position])
  Tried { sizes, bookmark: Bookmark { size: mark.size, overlap: mark.overlap, positions } }
}

pub fn Tried.has(self, overlap: OverlapSite, size: Int) -> Bool {
  require overlap.first < @sizes.size, overlap.second < @sizes.size

  if size <= min(@sizes[overlap.first], @sizes[overlap.second]) { return true }
  @bookmark is some(mark)
    and size == mark.size
    and mark.positions[overlap.first] is some(first)
    and mark.positions[overlap.second] is some(second)
    and OverlapSite { first, second, end: overlap.end }.turn() <= mark.overlap.turn()
}

// Records that all of the set's overlaps have been tried, up to this size.
pub fn Tried.record(edit self, set: RuleSet, size: Int) {
  require @sizes.size == set.rules.size

  for edit each in @sizes { each = max(each, size) }
  @recorded = Map()
  for at, rule in set.rules { @recorded[rule.left] = at }
}

// Records that the overlaps of this size have been tried as far as this one.
pub fn Tried.set_bookmark(edit self, overlap: OverlapSite, size: Int) {
  @bookmark = Bookmark { size, overlap, positions: List.filled_by(@sizes.size, at => some(at)) }
}
