// The places where two rules compete for the same symbols. Only there can their order matter.
import ./confluence
import ./confluence { is_complete, is_settled, overlap_at }
import ./equivalence
import ./equivalence { are_equivalent }
import ./ordering { Order, weigh, weight }
import ./pairs { Pair }
import ./rewriting
import ./rewriting { Step, are_rules, is_reduced, leads_to, occurs_at }
import ./rule_set { RuleSet }
import ./words { Word, share_end, shared_start }

// Where two rules overlap, which a user is shown in full as a canonical.Overlap. The first rule's
// left side ends `end` symbols into the second's. It may start within that too, or in front of it.
// Both rules are given by their positions in a RuleSet.
pub data OverlapSite { first: Size, second: Size, end: Size }

// An overlap whose two rewrites lead to different forms, which no rule can take further.
pub data Conflict { overlap: OverlapSite, first_form: Word, second_form: Word }

pub fn Conflict.equation(self) -> Pair { Pair { left: @first_form, right: @second_form } }

// The weight of the heavier side of the rule that would settle the conflict.
pub fn Conflict.rule_size(self, order: Order) -> Int {
  claim result == max(weight(order, @first_form), weight(order, @second_form))

  max(weigh(order, @first_form), weigh(order, @second_form))
}

// The sequence of the overlaps of one size, as `overlaps_into` lists them for each rule in turn. A
// search's bookmark goes by this. It's off in one way, which a hint can afford: at one `second` and
// `end`, the first rules that leave the shared symbols in place are listed ahead of the others.
pub fn OverlapSite.turn(self) -> (Size, Size, Size) { (@second, @end, @first) }

// Returns the overlaps in which this rule is the second, including those with itself. It leaves out
// those where both rules leave the shared symbols in place, since neither then gets in the other's
// way. A table of whole words has one of those for each pair, in the space between them. With a
// `max_size`, it may also leave out those of a larger size.
pub fn overlaps_into(set: RuleSet, second: Size, max_size: Size? = none) -> List<OverlapSite> {
  require second < set.rules.size, max_size is none or set.index.is_sorted
  claim every overlap in result { overlap.second == second and overlap.is_real(set.rules) }
  claim every overlap: OverlapSite {
    if max_size is none and overlap.second == second and overlap.is_real(set.rules) {
      result.has(overlap) or overlap.is_settled(set.rules)
    }
  } by {
    if overlap.is_harmless(set.rules) { harmless_is_settled(set.rules, overlap) }
  }

  left = set.rules[second].left
  kept = shared_start(left, set.rules[second].right)
  var overlaps = List<OverlapSite>()
  for end in 1..left.size + 1 {
    invariant every overlap: OverlapSite {
      if max_size is none
          and overlap.second == second
          and overlap.end < end
          and overlap.is_real(set.rules) {
        overlaps.has(overlap) or overlap.is_harmless(set.rules)
      }
    }

    // What the index skips is harmless. Each user's proof is quicker for this.
    prove every first, rule in set.rules {
      if end <= set.index.margins[first] { share_end(rule.left, rule.right, end) }
    }

    prove if end <= kept { set.rules[second].right[..end] == left[..end] }
    longest_first = max_size.map(size => size - (left.size - end))
    for first in set.index.aligned_with(
      left[..end],
      skips_margins: end <= kept,
      max_length: longest_first,
    ) {
      overlaps.push(OverlapSite { first, second, end })
    }
  }

  overlaps
}

// How many symbols of the first left side are in front of the second.
fn OverlapSite.overhang(self, set: RuleSet) -> Size {
  proved require @is_real(set.rules)

  max(set.rules[@first].left.size - @end, 0)
}

// The shortest word that has both left sides in these positions.
pub fn OverlapSite.word(self, set: RuleSet) -> Word {
  proved require @is_real(set.rules)

  set.rules[@first].left[..@overhang(set)] + set.rules[@second].left
}

pub fn OverlapSite.size(self, set: RuleSet) -> Size {
  proved require @is_real(set.rules)

  @overhang(set) + set.rules[@second].left.size
}

// Whether a third left side lies strictly inside the word, across the part that the two share. If
// both rules agree with that one on their shorter overlaps, they agree with each other here.
fn OverlapSite.is_bridged(self, set: RuleSet) -> Bool {
  proved require @is_real(set.rules)
  claim if result { @is_settled(set.rules) }

  if @overhang(set) == 0 { return false }
  word = @word(set)
  for end in set.rules[@first].left.size + 1..word.size {
    if set.index.find_ending(word[1..end]) is some(third) {
      prove occurs_at(set.rules[third].left, word, end - set.rules[third].left.size)
      return true
    }
  }

  false
}

// Applies each rule to the overlap's word, and returns a conflict unless the results reduce to the
// same form, or the overlap can be left to shorter ones.
pub fn OverlapSite.conflict(self, set: RuleSet) -> Conflict? {
  proved require @is_real(set.rules)
  claim if result is none { @is_settled(set.rules) }
  claim if result is some(conflict) { conflict.overlap == self and conflict.is_real(set.rules) }

  first = set.rules[@first]
  second = set.rules[@second]
  by_first = second.left[..max(@end - first.left.size, 0)] + first.right + second.left[@end..]
  by_second = first.left[..@overhang(set)] + second.right
  proof rewriting.leads_to_itself(set.rules, by_first)
  if by_first == by_second or @is_bridged(set) { return none }

  first_form = set.reduce(by_first)
  second_form = set.reduce(by_second)
  if first_form == second_form { return none }
  Conflict { overlap: self, first_form, second_form }
}

pub spec fn OverlapSite.is_real(self, rules: [Pair]) -> Bool {
  @first < rules.size and @second < rules.size and overlap_at(rules[@first], rules[@second], @end)
}

pub spec fn OverlapSite.is_settled(self, rules: [Pair]) -> Bool {
  @is_real(rules) and is_settled(rules, rules[@first], rules[@second], @end)
}

// Both rules leave the symbols that they share in place.
spec fn OverlapSite.is_harmless(self, rules: [Pair]) -> Bool {
  @is_real(rules)
    and share_end(rules[@first].left, rules[@first].right, @end)
    and @end <= rules[@second].right.size
    and rules[@second].right[..@end] == rules[@second].left[..@end]
}

pub spec fn OverlapSite.first_step(self, rules: [Pair]) -> Step {
  require @is_real(rules)

  around = rules[@second].left
  pair = rules[@first]
  Step { before: around[..max(@end - pair.left.size, 0)], pair, after: around[@end..] }
}

pub spec fn OverlapSite.second_step(self, rules: [Pair]) -> Step {
  require @is_real(rules)
  claim result.source() == @first_step(rules).source()

  other = rules[@first].left
  Step { before: other[..max(other.size - @end, 0)], pair: rules[@second], after: [] }
}

pub spec fn Conflict.is_real(self, rules: [Pair]) -> Bool {
  @overlap.is_real(rules)
    and @overlap.first_step(rules).target() != @overlap.second_step(rules).target()
    and leads_to(rules, @overlap.first_step(rules).target(), @first_form)
    and leads_to(rules, @overlap.second_step(rules).target(), @second_form)
    and is_reduced(rules, @first_form)
    and is_reduced(rules, @second_form)
    and @first_form != @second_form
}

proof fn harmless_is_settled(rules: [Pair], overlap: OverlapSite) {
  require overlap.is_harmless(rules)
  claim overlap.is_settled(rules)

  first = rules[overlap.first]
  second = rules[overlap.second]
  then_second = Step {
    before: first.right[..first.right.size - overlap.end],
    pair: second,
    after: [],
  }

  then_first = Step { before: [], pair: first, after: second.right[overlap.end..] }

  // After either rule the other still applies, and both orders give the same word.
  prove then_first.target() == then_second.target()
  rewriting.step_leads(rules, then_second)
  rewriting.step_leads(rules, then_first)
}

pub proof fn settled_is_complete(order: Order, rules: [Pair]) {
  require are_rules(order, rules), rules.size <= 1 << 48
  require every overlap: OverlapSite {
    if overlap.is_real(rules) { overlap.is_settled(rules) }
  }

  claim is_complete(order, rules)

  prove every first in 0..rules.size {
    every second in 0..rules.size {
      every end in 1..rules[second].left.size + 1 {
        if overlap_at(rules[first], rules[second], end) {
          is_settled(rules, rules[first], rules[second], end)
        }
      }
    }
  } by {
    prove OverlapSite { first, second, end }.is_settled(rules)
  }
}

// Both forms came from one word, so a rule between them says nothing new.
pub proof fn forms_are_equivalent(rules: [Pair], conflict: Conflict) {
  require conflict.is_real(rules)
  claim are_equivalent(rules, conflict.first_form, conflict.second_form)

  first = conflict.overlap.first_step(rules)
  second = conflict.overlap.second_step(rules)

  // The overlap's word leads to each form.
  prove leads_to(rules, first.source(), conflict.first_form)
      and leads_to(rules, first.source(), conflict.second_form) by {
    rewriting.step_leads(rules, second)
    rewriting.leads_on(rules, first.source(), first.target(), conflict.first_form)
  }

  // So it's equivalent to the first.
  equivalence.rewriting_is_sound(rules, first.source(), conflict.first_form)

  // And to the second.
  equivalence.rewriting_is_sound(rules, first.source(), conflict.second_form)
}

// Complete rules would have taken both forms to the same word.
pub proof fn conflict_is_incomplete(order: Order, rules: [Pair], conflict: Conflict) {
  require conflict.is_real(rules)
  claim not is_complete(order, rules)

  if is_complete(order, rules) {
    forms_are_equivalent(rules, conflict)
    confluence.normal_decides(order, rules, conflict.first_form, conflict.second_form)
  }
}
