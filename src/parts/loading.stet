// Checks that a saved text's rules are finished, and says what's wrong if they aren't.
part of canonical

import ../loaded_rules
import ../loaded_rules { Rewritable }
import ../search
import ../simplified_rules

// Makes a normalizer of rules that are finished already. That takes as long as completion's last
// round, which finds nothing to add.
fn from_finished_rules(order: Order, listed: [Pair]) -> Normalizer fails LoadError {
  claim if succeeds {
    result.order == order
      and result.equations == listed
      and have_same_members(result.set.rules, listed)
  }

  claim if fails error { error.is_true_of(order, listed) }
  claim if is_complete(order, listed) and are_simplified(order, listed) {
    succeeds and result.set.rules == listed
  }

  claim terminates
  claim never panics

  if listed.first_where(rule => not is_simpler(order, rule.right, rule.left)) is some(rule) {
    fail LoadError.not_simpler(rule_of(rule))
  }

  rules = distinct_rules(order, listed)
  prove have_same_members(rules, listed)
  proof {
    equivalence.same_if_turned(rules, listed)
    if are_simplified(order, listed) { simplified_rules.are_listed_once(order, listed, rules) }
  }

  var set = loaded_rules.set_of(order, rules) catch rewritable {
    fail LoadError.rewritable(rule_of(rewritable.rule), rule_of(rewritable.by))
  }

  if search.first_conflict(edit set) is some(conflict) {
    fail LoadError.unresolved(overlap_of(set, conflict))
  }

  Normalizer { set, order, equations: proof_only(listed) }
}

// Each list has all of the other's rules, the same way around.
internal spec fn have_same_members(rules: [Pair], others: [Pair]) -> Bool {
  (every rule in rules { others.has(rule) }) and every other in others { rules.has(other) }
}

spec data Listing { rules: List<Pair> }

// The error shows something that really is wrong with these rules.
internal spec fn LoadError.is_true_of(self, order: Order, listed: [Pair]) -> Bool {
  match self {
    :malformed(_) | :bad_order(_) => false
    :not_simpler(rule) =>
      listed.has(rule.pair()) and not precedes(order, symbols(rule.to), symbols(rule.from))
    :rewritable(rule, by) => Rewritable { rule: rule.pair(), by: by.pair() }.is_real(listed)
    :unresolved(overlap) => any tried: Listing {
      have_same_members(tried.rules, listed) and overlap.is_unresolved(tried.rules)
    }
  }
}
