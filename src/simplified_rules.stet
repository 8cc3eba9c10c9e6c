// What simplified rules look like. None of this is compiled.
import ./equivalence { is_among }
import ./ordering { Order, precedes }
import ./pairs { Pair, one_listing, ranks_before }
import ./ranks
import ./rewriting { are_rules, is_reduced, occurs_at }

// The rules are in order of their left sides. None can rewrite a right side, or another's left.
pub spec fn are_simplified(order: Order, rules: [Pair]) -> Bool {
  every i, rule in rules {
    is_reduced(rules, rule.right) and every j, other in rules {
      (j <= i or precedes(order, rule.left, other.left))
        and (j == i or is_reduced([other], rule.left))
    }
  }
}

// No rule can rewrite a side of a later one.
pub spec fn are_reduced_by_earlier(rules: [Pair]) -> Bool {
  every at, rule in rules {
    is_reduced(rules[..at], rule.left) and is_reduced(rules[..at], rule.right)
  }
}

// In sorted rules, a later left side is too heavy to be within either side of an earlier rule.
pub proof fn simplified_if_sorted(order: Order, rules: [Pair]) {
  require are_rules(order, rules),
    are_reduced_by_earlier(rules),
    rules.sorted((x, y) => ranks_before(order, x, y))
  claim are_simplified(order, rules)

  prove every i, rule in rules {
    every j, other in rules {
      is_reduced([other], rule.right)
        and (j <= i or precedes(order, rule.left, other.left))
        and (j == i or is_reduced([other], rule.left))
    }
  } by {
    if j >= i { ranks.rank_decides(order, rule.left, other.left) }
  }
}

// Sorting simplified rules and dropping their repeats changes nothing.
pub proof fn are_listed_once(order: Order, simplified: [Pair], sorted: [Pair]) {
  require are_rules(order, simplified), are_simplified(order, simplified)
  require are_rules(order, sorted), sorted.strictly_sorted((x, y) => ranks_before(order, x, y))
  require every rule in simplified { is_among(rule, sorted) },
    every rule in sorted { is_among(rule, simplified) }
  claim sorted == simplified

  prove every at in 1..simplified.size {
    ranks_before(order, simplified[at - 1], simplified[at])
  } by {
    ranks.rank_decides(order, simplified[at - 1].left, simplified[at].left)
  }

  one_listing(order, simplified, sorted)
}
