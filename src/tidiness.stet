// What simplified rules look like. None of this is compiled.
import ./ordering { Order, precedes }
import ./equivalence { is_among }
import ./pairs { Pair, one_listing, ranks_before }
import ./ranks
import ./rewriting { are_rules, is_reduced, occurs_at }

// The rules are in order of their left sides. None can rewrite a right side, or another's left.
pub spec fn are_tidy(order: Order, rules: [Pair]) -> Bool {
  every i, rule in rules {
    is_reduced(rules, rule.right) and every j, other in rules {
      (j <= i or precedes(order, rule.left, other.left))
        and (j == i or is_reduced([other], rule.left))
    }
  }
}

// No rule can rewrite a side of a later one.
pub spec fn are_reduced_in_turn(rules: [Pair]) -> Bool {
  every at, rule in rules {
    is_reduced(rules[..at], rule.left) and is_reduced(rules[..at], rule.right)
  }
}

// In sorted rules, a later left side is too heavy to be within either side of an earlier rule.
pub proof fn tidy_if_sorted(order: Order, rules: [Pair]) {
  require are_rules(order, rules),
    are_reduced_in_turn(rules),
    rules.sorted((x, y) => ranks_before(order, x, y))
  claim are_tidy(order, rules)

  prove every i, rule in rules {
    every j, other in rules {
      is_reduced([other], rule.right)
        and (j <= i or precedes(order, rule.left, other.left))
        and (j == i or is_reduced([other], rule.left))
    }
  } by {
    if j >= i { ranks.rank_decides(order, rule.left, other.left) }
  }
}

// Sorting tidy rules and dropping their repeats changes nothing.
pub proof fn tidy_is_listed_once(order: Order, tidy: [Pair], sorted: [Pair]) {
  require are_rules(order, tidy), are_tidy(order, tidy)
  require are_rules(order, sorted), sorted.strictly_sorted((x, y) => ranks_before(order, x, y))
  require every rule in tidy { is_among(rule, sorted) },
    every rule in sorted { is_among(rule, tidy) }
  claim sorted == tidy

  prove every at in 1..tidy.size { ranks_before(order, tidy[at - 1], tidy[at]) } by {
    ranks.rank_decides(order, tidy[at - 1].left, tidy[at].left)
  }

  one_listing(order, tidy, sorted)
}
