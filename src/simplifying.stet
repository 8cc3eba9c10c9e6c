// Simplifies rules by each other, until none can rewrite a side of another.
import ./equivalence
import ./equivalence { say_the_same }
import ./ordering { Order }
import ./pairs { Pair, as_rules, count_heavier, sorted_rules }
import ./rewriting { are_rules, covers }
import ./rule_set { RuleSet }
import ./simplified_rules
import ./simplified_rules { are_simplified }
import ./standing_for
import ./standing_for { stand_for, total_rank }
import ./worklist

// Most tables are simplified in this many passes. One that isn't may need a pass for each rule, so
// it's handed to the worklist.
const few_passes = 4

// So is one whose pass takes more rewrites than this and one for each symbol of its left sides. Its
// rules may be forming a chain, which each new one would have to follow to its end.
const few_rewrites = 100_000

// Returns rules that say just what the equations say, in which no rule can rewrite a side of
// another. They're in order of their left sides, and don't depend on the equations' order. But a
// repeat can change them, since the first copy may rewrite the second into a new rule.
pub fn simplify(order: Order, equations: [Pair]) -> RuleSet {
  claim result.order == order
  claim say_the_same(result.rules, equations) and are_simplified(order, result.rules)
  claim if are_rules(order, equations) { covers(result.rules, equations) }
  claim result.rules.size <= equations.size
  claim every cutoff: Size {
    count_heavier(order, result.rules, cutoff) <= count_heavier(order, equations, cutoff)
  }

  claim terminates

  rules = as_rules(order, equations)
  spec given = rules
  set = simplify_rules(order, rules)
  proof {
    equivalence.same_if_turned(given, equations)
    equivalence.same_is_transitive(set.rules, given, equations)
    if are_rules(order, equations) {
      prove every equation in equations { given.has(equation) }
    }
  }

  set
}

fn simplify_rules(order: Order, take rules: List<Pair>) -> RuleSet {
  proved require are_rules(order, rules)
  claim result.order == order and are_simplified(order, result.rules)
  claim stand_for(order, result.rules, rules)
  claim terminates

  spec given = rules
  proof standing_for.is_reflexive(order, given)
  for _ in 0..few_passes {
    // Every stage keeps this, so the stages only differ in how quickly they get there.
    invariant stand_for(order, rules, given)

    match take run_pass(order, rules, may_stop: true, proof_only(given)) {
      :unchanged(set) => return set
      :changed(next) => rules = next
      :cut_short(next) => {
        rules = next
        break
      }
    }
  }

  spec passed = rules
  rules = worklist.run(order, rules)
  proof standing_for.is_transitive(order, rules, passed, given)

  // The worklist does most of what's left, but only a pass can tell that the rules are simplified.
  loop {
    decreases total_rank(order, rules)

    match take run_pass(order, rules, may_stop: false, proof_only(given)) {
      :unchanged(set) => return set
      :changed(next) | :cut_short(next) => rules = next
    }
  }
}

// How a pass ended. One that changes no rule shows that they're simplified. Any other has the rules
// to go on with.
type Pass = unchanged(RuleSet) | changed(List<Pair>) | cut_short(List<Pair>)

// Reduces each rule by the simpler ones. If it `may_stop`, it's cut short once that has taken too
// many rewrites, and leaves the rest as they are. `given` is what the rules have to go on standing
// for.
fn run_pass(
  order: Order,
  take rules: List<Pair>,
  may_stop: Bool,
  given: ProofOnly<List<Pair>>,
) -> Pass {
  proved require stand_for(order, rules, given)
  claim match result {
    :unchanged(set) =>
      set.order == order and stand_for(order, set.rules, given) and are_simplified(order, set.rules)
    :changed(next) =>
      stand_for(order, next, given) and total_rank(order, next) < total_rank(order, rules)
    :cut_short(next) => may_stop and stand_for(order, next, given)
  }

  // A rule can only apply within a side that's no simpler than its left. So in this order, each
  // rule meets all that could rewrite it, unless one of them changes on the way.
  spec unsorted = rules
  sorted = sorted_rules(order, rules)
  proof {
    standing_for.in_any_sequence(order, sorted, unsorted)
    standing_for.is_transitive(order, sorted, unsorted, given)
  }

  var set = RuleSet.new(order), rewrites = 0, allowed = few_rewrites
  for at, rule in sorted {
    // The set stands for the rules so far, and is simpler than them if it differs.
    invariant stand_for(order, set.rules, sorted[..at])
    invariant set.rules == sorted[..at]
      or total_rank(order, set.rules) < total_rank(order, sorted[..at])

    if may_stop and rewrites > allowed {
      proof standing_for.beside(order, set.rules, sorted[..at], sorted[at..])
      return :cut_short(set.rules + sorted[at..])
    }

    spec earlier = set.rules
    rewrites = rewrites.saturating_add(set.equate(order, rule).rewrites)
    allowed.add_capped(rule.left.size)
    proof {
      standing_for.with_rule_equated(order, earlier, rule, set.rules)
      standing_for.beside(order, earlier, sorted[..at], [rule])
      standing_for.is_transitive(order, set.rules, earlier + [rule], sorted[..at + 1])
    }
  }

  if set.rules != sorted { return :changed(set.rules) }
  proof simplified_rules.simplified_if_sorted(order, sorted)
  :unchanged(set)
}
