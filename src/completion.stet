// Knuth-Bendix completion, which adds a rule for each conflict until none is left.
import ./overlaps { Conflict }
import ./pairs { Pair }
import ./rule_set { RuleSet }
import ./search { Search }

// How many rules completion may add, and how many characters a side of one may have. The equations
// themselves are free, but an added rule counts even if a later one makes it unnecessary.
pub data Budget { added_rules: Size = 1000, rule_size: Size = 100 }

// The part of a Budget that ran out.
pub type Limit = added_rules | rule_size

// A conflict that's still open, and why no rule was added for it.
pub data Stop { conflict: Conflict, limit: Limit }

pub data Completion { set: RuleSet, added_rules: Size, stop: Stop? }

pub fn run(equations: [Pair], budget: Budget) -> Completion {
  var set = RuleSet.simplified(equations), search = Search.new(), added_rules: Size = 0
  loop {
    conflicts = search.next(set)
    next = conflicts.first() else return Completion { set, added_rules, stop: none }
    if budget.refusal(added_rules, next) is some(limit) {
      return Completion { set, added_rules, stop: Stop { conflict: next, limit } }
    }

    for conflict in conflicts {
      // This isn't the end yet, since the rules that were just added may settle all that's left.
      if budget.refusal(added_rules, conflict) is not none { break }
      if set.equate(conflict.equation()) { added_rules += 1 }
    }

    set = RuleSet.simplified(set.rules)
  }
}

// Says which limit, if any, rules out adding a rule for this conflict.
fn Budget.refusal(self, spent: Size, conflict: Conflict) -> Limit? {
  if spent >= @added_rules { return :added_rules }
  if max(conflict.first_form.size, conflict.second_form.size) > @rule_size { return :rule_size }
  none
}
