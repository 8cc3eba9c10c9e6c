// Why it doesn't matter how completion gets to its end: equations have only one list of rules
// that's both complete and tidy. None of this is compiled.
import ./confluence
import ./confluence { is_complete }
import ./equivalence
import ./equivalence { are_equivalent, say_the_same }
import ./normal_form
import ./normal_form { first_step, normal }
import ./pairs { Pair, ranks_before }
import ./rewriting
import ./rewriting { covers, is_reduced, occurs_at }
import ./tidiness { are_tidy }
import ./words
import ./words { rank }

// Either list could be the finished rules for the same equations.
spec fn are_rivals(a: [Pair], b: [Pair]) -> Bool {
  is_complete(a) and are_tidy(a) and is_complete(b) and are_tidy(b) and say_the_same(a, b)
}

pub proof fn rules_are_unique(a: [Pair], b: [Pair]) {
  require is_complete(a), are_tidy(a), is_complete(b), are_tidy(b), say_the_same(a, b)
  claim a == b

  prove every rule in a { b.has(rule) } by { rule_is_shared(a, b, rule) }
  prove every rule in b { a.has(rule) } by { rule_is_shared(b, a, rule) }

  same_members_sorted(a, b, ranks_before)
}

// A word's normal form is the simplest that's equivalent to it, so both lists give the same one.
proof fn forms_agree(a: [Pair], b: [Pair], word: [Char]) {
  require are_rivals(a, b)
  claim normal(a, word) == normal(b, word)

  // Neither form is simpler than the other.
  is_no_simpler(a, b, word)
  is_no_simpler(b, a, word)
  words.rank_decides(normal(a, word), normal(b, word))
}

proof fn is_no_simpler(a: [Pair], b: [Pair], word: [Char]) {
  require are_rivals(a, b)
  claim rank(normal(a, word)) >= rank(normal(b, word))

  form = normal(a, word)
  equivalence.rewriting_is_sound(a, word, form)
  equivalence.is_inherited(a, b, word, form)
  confluence.normal_decides(b, word, form)
  normal_form.leads_to_normal(b, form)
}

// Both lists take a rule's left side to its right.
proof fn rule_gives_form(a: [Pair], b: [Pair], rule: Pair) {
  require are_rivals(a, b), a.has(rule)
  claim normal(a, rule.left) == rule.right and normal(b, rule.left) == rule.right
  claim not is_reduced(b, rule.left)

  confluence.normal_decides(a, rule.left, rule.right)
  forms_agree(a, b, rule.left)
}

// The rule's left side contains one of b's, which contains one of a's. That can only be the rule's
// own, so all three are the same.
proof fn rule_is_shared(a: [Pair], b: [Pair], rule: Pair) {
  require are_rivals(a, b), a.has(rule)
  claim b.has(rule)

  rule_gives_form(a, b, rule)
  if first_step(b, rule.left) is some(outer) {
    rule_gives_form(b, a, outer.pair)
    if first_step(a, outer.pair.left) is some(inner) {
      prove occurs_at(inner.pair.left, rule.left, outer.before.size + inner.before.size)
      prove inner.pair == rule
    }
  }
}
