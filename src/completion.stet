// Knuth-Bendix completion, which adds a rule for each conflict until none is left.
import ./confluence { is_complete }
import ./equivalence
import ./equivalence { say_the_same }
import ./ordering { Order, weight }
import ./overlaps
import ./overlaps { Conflict }
import ./pairs { Pair, count_heavier, fit }
import ./rewriting
import ./rewriting { are_rules, covers, is_reduced }
import ./rule_set { RuleSet }
import ./search
import ./simplified_rules { are_simplified }
import ./simplifying { simplify }
import ./tried { Tried }

// How many rules completion may add, and how much a side of one may weigh, which without weights is
// its number of characters. The equations themselves are free, but an added rule counts even if a
// later one makes it unnecessary.
pub data Budget { added_rules: Size = 1000, rule_size: Size = 100 }

// The part of a Budget that ran out.
pub type Limit = added_rules | rule_size

// A conflict that's still open, and why no rule was added for it.
pub data Stop { conflict: Conflict, limit: Limit }

// `added` has each rule as it was when it was added, even if it was simplified away afterward.
pub data Completion { set: RuleSet, added_rules: Size, added: ProofOnly<List<Pair>>, stop: Stop? }

pub fn run(order: Order, equations: [Pair], budget: Budget) -> Completion {
  proved require are_rules(order, equations)
  claim result.set.order == order
  claim say_the_same(result.set.rules, equations) and are_simplified(order, result.set.rules)
  claim match result.stop {
    none => is_complete(order, result.set.rules)
    some(stop) => stop.conflict.is_real(result.set.rules) and match stop.limit {
      :added_rules => result.added_rules == budget.added_rules
      :rule_size => result.added_rules < budget.added_rules
        and max(weight(order, stop.conflict.first_form), weight(order, stop.conflict.second_form))
          > budget.rule_size
    }
  }

  claim result.added.size == result.added_rules and fit(order, result.added, budget.rule_size)
  claim are_gains(result.added, equations, result.set.rules)
  claim result.added_rules <= budget.added_rules
    and result.set.rules.size <= equations.size + result.added_rules
  claim every cutoff: Size {
    if cutoff >= budget.rule_size {
      count_heavier(order, result.set.rules, cutoff) <= count_heavier(order, equations, cutoff)
    }
  }

  claim terminates

  var set = simplify(order, equations), tried = Tried.new(), added_rules: Size = 0
  spec var added: [Pair] = []
  loop {
    // Each round changes the rules, but never what they make equal.
    invariant set.order == order
      and say_the_same(set.rules, equations)
      and are_simplified(order, set.rules)

    decreases budget.added_rules - added_rules

    conflicts = search.next_conflicts(edit set, edit tried)
    next = conflicts.first()
      else return Completion { set, added_rules, added: proof_only(added), stop: none }
    if budget.refusal(order, added_rules, next) is some(limit) {
      return Completion {
        set,
        added_rules,
        added: proof_only(added),
        stop: Stop { conflict: next, limit },
      }
    }

    spec searched = set.rules
    spec added_before = added_rules
    for at, conflict in conflicts {
      invariant set.order == order and say_the_same(set.rules, equations)
      invariant are_gains(added, equations, set.rules)
      invariant added_rules <= budget.added_rules and set.rules.size <= equations.size + added_rules
      invariant every cutoff: Size {
        if cutoff >= budget.rule_size {
          count_heavier(order, set.rules, cutoff) <= count_heavier(order, equations, cutoff)
        }
      }

      invariant if at == 0 {
        set.rules == searched and added_rules == added_before
      } else {
        added_rules > added_before
      }

      // This isn't the end yet, since the rules that were just added may settle all that's left.
      if budget.refusal(order, added_rules, conflict) is not none { break }
      spec earlier = set.rules
      if set.equate(order, conflict.equation()).is_added { added_rules += 1 }
      proof {
        overlaps.forms_are_equivalent(searched, conflict)
        equivalence.is_inherited(searched, equations, conflict.first_form, conflict.second_form)
        equivalence.same_with_consequence(earlier, conflict.equation(), equations)
        if set.rules.size > earlier.size {
          // The new rule is within the limit on size. Each user's proof is quicker for this.
          prove every cutoff: Size {
            if cutoff >= budget.rule_size {
              count_heavier(order, set.rules, cutoff) == count_heavier(order, earlier, cutoff)
            }
          }

          one_more_gain(added, equations, earlier, set.rules[earlier.size])
        }
      }

      // This is read from the rules themselves, so the count has to agree with them.
      spec added += set.rules[earlier.size..]
    }

    spec grown = set.rules
    set = simplify(order, set.rules)

    // Simplifying may drop an added rule, but the others can still rewrite its left side.
    proof rewriting.covers_is_transitive(set.rules, grown, equations + added)
  }
}

// Says which limit, if any, rules out adding a rule for this conflict.
fn Budget.refusal(self, order: Order, spent: Size, conflict: Conflict) -> Limit? {
  if spent >= @added_rules { return :added_rules }
  if conflict.rule_size(order) > @rule_size { return :rule_size }
  none
}

// The budget bought something each time: neither the equations nor the rules added earlier could
// rewrite an added rule's left side, and the rules can now rewrite all of those.
pub spec fn are_gains(added: [Pair], equations: [Pair], rules: [Pair]) -> Bool {
  covers(rules, equations + added)
    and every at, rule in added { is_reduced(equations + added[..at], rule.left) }
}

proof fn one_more_gain(added: [Pair], equations: [Pair], rules: [Pair], rule: Pair) {
  require are_gains(added, equations, rules), is_reduced(rules, rule.left)
  claim are_gains(added + [rule], equations, rules + [rule])

  rewriting.reduced_if_covered(rules, equations + added, rule.left)
}
