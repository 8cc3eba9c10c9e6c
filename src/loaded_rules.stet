// Checks that the rules of a saved text are simplified as they stand.
import ./ordering { Order }
import ./pairs { Pair, ranks_before }
import ./rewriting { are_rules, is_reduced }
import ./rule_set { RuleSet }
import ./simplified_rules
import ./simplified_rules { are_simplified }

// A rule that has a side which another rule can rewrite.
pub data Rewritable { rule: Pair, by: Pair }

// Returns a set of just these rules, which have to be sorted, or fails if they aren't simplified
// already. It never rewrites a side to find that out, since that can take exponentially long.
pub fn set_of(order: Order, rules: [Pair]) -> RuleSet fails Rewritable {
  proved require are_rules(order, rules), rules.strictly_sorted((x, y) => ranks_before(order, x, y))
  claim if succeeds {
    result.order == order and result.rules == rules and are_simplified(order, rules)
  }

  claim if fails rewritable { rewritable.is_real(rules) }
  claim terminates
  claim never panics

  var set = RuleSet.new(order)
  for at, rule in rules {
    invariant set.order == order and set.rules == rules[..at]

    found = find_rule(set, rule.left) else find_rule(set, rule.right)
    if found is some(by) { fail Rewritable { rule, by: set.rules[by] } }
    set.add(rule)
  }

  proof simplified_rules.simplified_if_sorted(order, rules)
  set
}

// Returns the position of a rule that applies somewhere in the word, if there is one.
fn find_rule(set: RuleSet, word: [Char]) -> Size? {
  claim if result is some(found) {
    found < set.rules.size and not is_reduced([set.rules[found]], word)
  }

  claim if result is none { is_reduced(set.rules, word) }

  set.index.next_match(word, done: 0, is_wanted: _ => true)?.number
}

pub spec fn Rewritable.is_real(self, rules: [Pair]) -> Bool {
  rules.has(@rule)
    and rules.has(@by)
    and @rule != @by
    and not (is_reduced([@by], @rule.left) and is_reduced([@by], @rule.right))
}
