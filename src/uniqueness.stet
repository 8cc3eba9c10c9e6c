// Why it doesn't matter how completion gets to its end: under one order, equations have only one
// list of rules that's both complete and simplified. None of this is compiled.
import ./confluence
import ./confluence { is_complete }
import ./equivalence
import ./equivalence { are_equivalent, say_the_same }
import ./normal_form
import ./normal_form { first_step, normal }
import ./ordering { Order }
import ./pairs { Pair, ranks_before }
import ./ranks
import ./ranks { rank }
import ./rewriting
import ./rewriting { covers, is_reduced, occurs_at }
import ./simplified_rules { are_simplified }

// Either list could be the finished rules for the same equations.
spec fn are_rivals(order: Order, a: [Pair], b: [Pair]) -> Bool {
  is_complete(order, a)
    and are_simplified(order, a)
    and is_complete(order, b)
    and are_simplified(order, b)
    and say_the_same(a, b)
}

pub proof fn rules_are_unique(order: Order, a: [Pair], b: [Pair]) {
  require is_complete(order, a),
    are_simplified(order, a),
    is_complete(order, b),
    are_simplified(order, b),
    say_the_same(a, b)
  claim a == b

  prove every rule in a { b.has(rule) } by { rule_is_shared(order, a, b, rule) }
  prove every rule in b { a.has(rule) } by { rule_is_shared(order, b, a, rule) }

  same_members_sorted(a, b, (x, y) => ranks_before(order, x, y))
}

// A word's normal form is the simplest that's equivalent to it, so both lists give the same one.
proof fn forms_agree(order: Order, a: [Pair], b: [Pair], word: [Char]) {
  require are_rivals(order, a, b)
  claim normal(order, a, word) == normal(order, b, word)

  // Neither form is simpler than the other.
  is_no_simpler(order, a, b, word)
  is_no_simpler(order, b, a, word)
  ranks.rank_decides(order, normal(order, a, word), normal(order, b, word))
}

proof fn is_no_simpler(order: Order, a: [Pair], b: [Pair], word: [Char]) {
  require are_rivals(order, a, b)
  claim rank(order, normal(order, a, word)) >= rank(order, normal(order, b, word))

  form = normal(order, a, word)
  equivalence.rewriting_is_sound(a, word, form)
  equivalence.is_inherited(a, b, word, form)
  confluence.normal_decides(order, b, word, form)
  normal_form.leads_to_normal(order, b, form)
}

// Both lists take a rule's left side to its right.
proof fn rule_gives_form(order: Order, a: [Pair], b: [Pair], rule: Pair) {
  require are_rivals(order, a, b), a.has(rule)
  claim normal(order, a, rule.left) == rule.right and normal(order, b, rule.left) == rule.right
  claim not is_reduced(b, rule.left)

  confluence.normal_decides(order, a, rule.left, rule.right)
  forms_agree(order, a, b, rule.left)
}

// The rule's left side contains one of b's, which contains one of a's. That can only be the rule's
// own, so all three are the same.
proof fn rule_is_shared(order: Order, a: [Pair], b: [Pair], rule: Pair) {
  require are_rivals(order, a, b), a.has(rule)
  claim b.has(rule)

  rule_gives_form(order, a, b, rule)
  if first_step(b, rule.left) is some(outer) {
    rule_gives_form(order, b, a, outer.pair)
    if first_step(a, outer.pair.left) is some(inner) {
      prove occurs_at(inner.pair.left, rule.left, outer.before.size + inner.before.size)
      prove inner.pair == rule
    }
  }
}
