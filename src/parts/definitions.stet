// The terms in which the public calls' claims are written, and two lemmas about normalizers. None
// of this is compiled.
part of canonical

import ../completion { are_gains }
import ../normal_form { normal }
import ../uniqueness

internal spec fn Rule.pair(self) -> Pair { Pair { left: symbols(@from), right: symbols(@to) } }

internal spec fn rules_as_pairs(rules: [Rule]) -> [Pair] { rules.map(rule => rule.pair()) }

internal spec fn Outcome.pairs(self) -> [Pair] {
  match self {
    :finished(normalizer) => normalizer.set.rules
    :unfinished(partial) => rules_as_pairs(partial.rules)
  }
}

internal spec fn Outcome.order(self) -> Order {
  match self {
    :finished(normalizer) => normalizer.order
    :unfinished(partial) => partial.order
  }
}

spec data Additions { rules: List<Pair> }

// Each added rule was a gain, they're all within the budget, and completion only gave up if the
// overlap's rule would break the limit that it names.
internal spec fn Outcome.keeps_to(self, budget: Budget, equations: [Pair], added: [Pair]) -> Bool {
  are_gains(added, equations, @pairs())
    and added.size <= budget.added_rules
    and fit(@order(), added, budget.rule_size)
    and match self {
      :finished(_) => true
      :unfinished(partial) => match partial.limit {
        :added_rules => added.size == budget.added_rules
        :rule_size => added.size < budget.added_rules
          and partial.overlap.rule_size(partial.order) > budget.rule_size
      }
    }
}

internal spec fn Normalizer.form_of(self, word: [Char]) -> [Char] {
  normal(@order, @set.rules, word)
}

// The list has just the rows that get another form than they ask for, once each and in turn.
spec fn Normalizer.lists_mismatches(self, rows: [(Str, Str)], found: [Mismatch]) -> Bool {
  found.strictly_sorted((a, b) => a.position < b.position)
    and (every listed in found {
      rows.get(listed.position) is some((from, to))
        and listed.from == from
        and listed.to == to
        and symbols(listed.form) == @form_of(symbols(from))
        and listed.form != to
    })
    and every position, (from, to) in rows {
      @form_of(symbols(from)) == symbols(to) or any listed in found { listed.position == position }
    }
}

// The two rules apply to the text where they share a symbol, rewrite it differently, and lead to
// different forms that no rule applies to.
internal spec fn Overlap.is_unresolved(self, rules: [Pair]) -> Bool {
  @first_form != @second_form
    and is_reduced(rules, symbols(@first_form))
    and is_reduced(rules, symbols(@second_form))
    and rules.has(@first.pair())
    and rules.has(@second.pair())
    and any first: Step {
      any second: Step { @branches(rules, first, second) }
    }
}

// The weight of the heavier side of the rule that would settle the overlap.
spec fn Overlap.rule_size(self, order: Order) -> Int {
  max(weight(order, symbols(@first_form)), weight(order, symbols(@second_form)))
}

spec fn Overlap.branches(self, rules: [Pair], first: Step, second: Step) -> Bool {
  first.pair == @first.pair()
    and second.pair == @second.pair()
    and first.source() == symbols(@text)
    and second.source() == symbols(@text)
    and first.target() != second.target()
    and max(first.before.size, second.before.size) + max(first.after.size, second.after.size)
      < symbols(@text).size
    and leads_to(rules, first.target(), symbols(@first_form))
    and leads_to(rules, second.target(), symbols(@second_form))
}

internal proof fn Normalizer.decides(self, a: [Char], b: [Char]) {
  claim (@form_of(a) == @form_of(b)) == are_equivalent(@equations, a, b)

  confluence.normal_decides(@order, @set.rules, a, b)

  // What the equations make equal, so do the rules.
  if are_equivalent(@equations, a, b) { equivalence.is_inherited(@equations, @set.rules, a, b) }

  // And the rules make nothing else equal.
  if are_equivalent(@set.rules, a, b) { equivalence.is_inherited(@set.rules, @equations, a, b) }
}

internal proof fn Normalizer.has_same_rules(self, other: Normalizer) {
  require say_the_same(@equations, other.equations), @order == other.order
  claim @set.rules == other.set.rules

  uniqueness.rules_are_unique(@order, @set.rules, other.set.rules)
}
