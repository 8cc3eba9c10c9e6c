// The places where two rules compete for the same symbols. Only there can their order matter.
import ./rule_set { RuleSet }
import ./words { Word }

// The first rule's left side ends `end` symbols into the second's. It may start within that too, or
// in front of it. Both rules are given by their positions in a RuleSet.
pub data Overlap { first: Size, second: Size, end: Size }

// An overlap whose two rewrites lead to different forms, which no rule can take further.
pub data Conflict { overlap: Overlap, first_form: Word, second_form: Word }

// Returns the overlaps in which this rule is the second, including those with itself.
pub fn overlaps_into(set: RuleSet, second: Size) -> List<Overlap> {
  left = set.rules[second].left
  var overlaps = List<Overlap>()
  for end in 1..left.size + 1 {
    for first in set.index.aligned_with(left[..end]) {
      overlaps.push(Overlap { first, second, end })
    }
  }

  overlaps
}

// How many symbols of the first left side are in front of the second.
fn Overlap.overhang(self, set: RuleSet) -> Size { max(set.rules[@first].left.size - @end, 0) }

// The shortest word that has both left sides in these positions.
pub fn Overlap.word(self, set: RuleSet) -> Word {
  set.rules[@first].left[..@overhang(set)] + set.rules[@second].left
}

pub fn Overlap.size(self, set: RuleSet) -> Int { @overhang(set) + set.rules[@second].left.size }

// Whether a third left side lies strictly inside the word, across the part that the two share. If
// both rules agree with that one on their shorter overlaps, they agree with each other here.
fn Overlap.is_bridged(self, set: RuleSet) -> Bool {
  if @overhang(set) == 0 { return false }
  word = @word(set)
  for end in set.rules[@first].left.size + 1..word.size {
    if set.index.find_ending(word[1..end]) is not none { return true }
  }

  false
}

// Applies each rule to the overlap's word, and returns a conflict unless the results reduce to the
// same form, or the overlap can be left to shorter ones.
pub fn Overlap.conflict(self, set: RuleSet) -> Conflict? {
  first = set.rules[@first]
  second = set.rules[@second]
  by_first = second.left[..max(@end - first.left.size, 0)] + first.right + second.left[@end..]
  by_second = first.left[..@overhang(set)] + second.right
  if by_first == by_second or @is_bridged(set) { return none }

  first_form = set.reduce(by_first)
  second_form = set.reduce(by_second)
  if first_form == second_form { return none }
  Conflict { overlap: self, first_form, second_form }
}
