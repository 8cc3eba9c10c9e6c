// What it means for rules to stand for others, which each step in simplifying them has to keep.
// None of this is compiled.
import ./equivalence
import ./equivalence { are_equivalent, flipped, is_among, say_the_same }
import ./ordering { Order, precedes, weight }
import ./pairs { Pair, count_heavier }
import ./ranks
import ./ranks { rank }
import ./rewriting
import ./rewriting { Step, are_rules, covers, is_reduced, occurs_at }

// Simplifying ends because this falls whenever a rule changes.
pub spec fn total_rank(order: Order, pairs: [Pair]) -> Int {
  claim result >= 0

  pairs.sum(pair => 1 + rank(order, pair.left) + rank(order, pair.right))
}

// The rules say the same as those that were given, can rewrite all that those could, and are no
// more and no heavier.
pub spec fn stand_for(order: Order, rules: [Pair], given: [Pair]) -> Bool {
  opaque

  are_rules(order, rules)
    and say_the_same(rules, given)
    and covers(rules, given)
    and rules.size <= given.size
    and total_rank(order, rules) <= total_rank(order, given)
    and every cutoff: Size {
      count_heavier(order, rules, cutoff) <= count_heavier(order, given, cutoff)
    }
}

pub proof fn in_any_sequence(order: Order, rules: [Pair], given: [Pair]) {
  require are_rules(order, given), is_permutation(rules, given)
  claim stand_for(order, rules, given)

  equivalence.same_if_turned(rules, given)
  rewriting.covers_itself(given)
}

// Rules stand for themselves.
pub proof fn is_reflexive(order: Order, rules: [Pair]) {
  require are_rules(order, rules)
  claim stand_for(order, rules, rules)

  in_any_sequence(order, rules, rules)
}

pub proof fn is_transitive(order: Order, first: [Pair], second: [Pair], third: [Pair]) {
  require stand_for(order, first, second), stand_for(order, second, third)
  claim stand_for(order, first, third)

  equivalence.same_is_transitive(first, second, third)
  rewriting.covers_is_transitive(first, second, third)
}

pub proof fn beside(order: Order, rules: [Pair], given: [Pair], others: [Pair]) {
  require stand_for(order, rules, given), are_rules(order, others)
  claim stand_for(order, rules + others, given + others)

  equivalence.follow_beside(rules, given, others)
  rewriting.covers_itself(others)
}

// These are the facts that `RuleSet.equate` claims, when its equation is a rule already.
pub proof fn with_rule_equated(order: Order, others: [Pair], rule: Pair, grown: [Pair]) {
  require are_rules(order, grown), precedes(order, rule.right, rule.left)
  require say_the_same(grown, others + [rule]), not is_reduced(grown, rule.left)
  require grown == others
    or (grown.last() is some(added)
      and grown == others + [added]
      and weight(order, added.left) <= weight(order, rule.left)
      and total_rank(order, [added]) <= total_rank(order, [rule]))
  claim stand_for(order, grown, others + [rule])

  rewriting.covers_itself(grown)
}

// `form` is `word` itself, or else a simpler word that the rules make equal to it.
pub spec fn descends_to(order: Order, rules: [Pair], word: [Char], form: [Char]) -> Bool {
  are_equivalent(rules, word, form) and (form == word or rank(order, form) < rank(order, word))
}

pub proof fn step_descends(order: Order, rules: [Pair], rule: Pair, word: [Char], at: Int) {
  require are_rules(order, rules), rules.has(rule), occurs_at(rule.left, word, at)

  spec form = word[..at] + rule.right + word[at + rule.left.size..]
  claim are_equivalent(rules, word, form) and rank(order, form) < rank(order, word)
  claim not is_reduced(rules, word)

  step = Step { before: word[..at], pair: rule, after: word[at + rule.left.size..] }
  rewriting.step_is_simpler(order, rules, step)
  rewriting.step_leads(rules, step)
  equivalence.rewriting_is_sound(rules, word, form)
}

// A rule can give way to one between simpler forms of its sides, or to none if those are the same.
pub proof fn with_sides_rewritten(
  order: Order,
  others: [Pair],
  rule: Pair,
  forms: Pair,
  grown: [Pair],
) {
  require are_rules(order, others), precedes(order, rule.right, rule.left)
  require descends_to(order, others, rule.left, forms.left),
    descends_to(order, others, rule.right, forms.right)
  require forms.left == rule.left or not is_reduced(others, rule.left)
  require is_among(forms, grown), are_rules(order, grown)
  require grown == others or grown == others + [forms] or grown == others + [flipped(forms)]
  claim stand_for(order, grown, others + [rule])
  claim total_rank(order, grown) < total_rank(order, others + [rule])
    or grown == others
    or grown == others + [rule]

  ranks.rank_decides(order, rule.right, rule.left)
  ranks.rank_decides(order, forms.left, rule.left)
  ranks.rank_decides(order, forms.right, rule.right)
  ranks.rank_decides(order, forms.right, forms.left)
  equivalence.same_if_reduced(others, rule, forms, grown)
  rewriting.covers_itself(grown)
  prove covers(grown, others + [rule])
}
