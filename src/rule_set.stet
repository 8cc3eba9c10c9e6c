// A set of rewrite rules, and rewriting with it.
import ./equivalence
import ./equivalence { flipped, say_the_same }
import ./index { Index }
import ./ordering { Order, precedes, weight }
import ./pairs { Pair, as_rules, count_heavier, oriented, sorted_rules }
import ./ranks
import ./ranks { rank }
import ./rewriting
import ./rewriting { Step, are_rules, covers, is_reduced, leads_to, occurs_at }
import ./simplified_rules
import ./simplified_rules { are_reduced_by_earlier, are_simplified }
import ./standing_for
import ./standing_for { stand_for, total_rank }
import ./words { Word, share_end, shared_end }
import ./worklist

// The index has each rule's left side, under the rule's position. Its margin is the symbols at its
// end that the rule leaves in place. The order is passed to the calls that need it, since it may be
// large, and completion makes a new set in each round. `rewrites` counts the steps that `equate`
// has taken.
pub type RuleSet {
  pub readonly rules: List<Pair>,
  pub readonly index: Index,
  pub readonly order: ProofOnly<Order>,
  rewrites: Int = 0,
}
  claim are_rules(@order, @rules) and are_reduced_by_earlier(@rules)
  claim @index.words.size == @rules.size
    and every at, rule in @rules { @index.words[at] == rule.left }
  claim @index.margins.size == @rules.size
    and every at, rule in @rules { share_end(rule.left, rule.right, @index.margins[at]) }

pub fn RuleSet.new(order: Order) -> RuleSet {
  claim result.rules.is_empty() and result.order == order

  RuleSet { rules: [], index: Index.new(), order: proof_only(order) }
}

// Most tables are simplified in this many passes. One that isn't may need a pass for each rule, so
// it's handed to the worklist. Passes still have the last word on whether it's simplified.
const few_passes = 4

// So is one whose pass takes more rewrites than this and one for each symbol of its left sides. Its
// rules may be forming a chain, which each new one would have to follow to its end.
const few_rewrites = 100_000

// Returns rules that say just what the equations say, in which no rule can rewrite a side of
// another. They're in order of their left sides, and don't depend on the equations' order. But a
// repeat can change them, since the first copy may rewrite the second into a new rule.
pub fn RuleSet.simplified(order: Order, equations: [Pair]) -> RuleSet {
  claim result.order == order
  claim say_the_same(result.rules, equations) and are_simplified(order, result.rules)
  claim if are_rules(order, equations) { covers(result.rules, equations) }
  claim result.rules.size <= equations.size
  claim every cutoff: Size {
    count_heavier(order, result.rules, cutoff) <= count_heavier(order, equations, cutoff)
  }

  claim terminates

  var rules = as_rules(order, equations), passes_left: Size = few_passes
  spec given = rules
  proof standing_for.is_reflexive(order, rules)
  loop {
    invariant stand_for(order, rules, given)
    decreases (passes_left, total_rank(order, rules))

    // A rule can only apply within a side that's no simpler than its left. So in this order, each
    // rule meets all that could rewrite it, unless one of them changes on the way.
    spec unsorted = rules
    rules = sorted_rules(order, rules)
    proof {
      standing_for.in_any_sequence(order, rules, unsorted)
      standing_for.is_transitive(order, rules, unsorted, given)
    }

    var (set, taken) = RuleSet.pass(order, rules, may_stop: passes_left > 0)
    if set.rules == rules {
      proof {
        simplified_rules.simplified_if_sorted(order, rules)
        equivalence.same_if_turned(given, equations)
        if are_rules(order, equations) {
          prove every equation in equations { given.has(equation) }
        }
      }

      return set
    }

    proof {
      standing_for.beside(order, set.rules, rules[..taken], rules[taken..])
      standing_for.is_transitive(order, set.rules + rules[taken..], rules, given)
    }

    is_cut_short = taken < rules.size
    rules = set.rules + rules[taken..]
    if passes_left > 0 {
      passes_left = if is_cut_short { 0 } else { passes_left - 1 }
      if passes_left == 0 { rules = worklist.run(order, rules) }
    }
  }
}

// Adds each rule after reducing it by those before it. Also returns how many it got through, which
// is all of them unless it `may_stop` and has taken too many rewrites.
fn RuleSet.pass(order: Order, rules: [Pair], may_stop: Bool) -> (RuleSet, Size) {
  proved require are_rules(order, rules)
  claim result.0.order == order and result.1 <= rules.size and (may_stop or result.1 == rules.size)
  claim stand_for(order, result.0.rules, rules[..result.1])
  claim result.0.rules == rules[..result.1]
    or total_rank(order, result.0.rules) < total_rank(order, rules[..result.1])

  var set = RuleSet.new(order), allowed = few_rewrites
  for at, rule in rules {
    // The set says just what the rules so far said.
    invariant say_the_same(set.rules, rules[..at])
    invariant set.rules.size <= at and covers(set.rules, rules[..at])
    invariant every cutoff: Size {
      count_heavier(order, set.rules, cutoff) <= count_heavier(order, rules[..at], cutoff)
    }

    invariant set.rules == rules[..at]
      or total_rank(order, set.rules) < total_rank(order, rules[..at])

    if may_stop and set.rewrites > allowed { return (set, at) }
    allowed.add_capped(rule.left.size)
    spec earlier = set.rules
    _ = set.equate(order, rule)
    proof {
      equivalence.follow_beside(earlier, rules[..at], [rule])
      equivalence.follow_beside(rules[..at], earlier, [rule])
      prove rules[..at + 1] == rules[..at] + [rule]
      equivalence.same_is_transitive(set.rules, earlier + [rule], rules[..at + 1])
    }
  }

  (set, rules.size)
}

// Adds a rule between the reduced forms of an equation's sides, unless those are the same.
// Returns whether it added one.
pub fn RuleSet.equate(edit self, order: Order, equation: Pair) -> Bool {
  proved require order == @order
  claim @order == order
  claim say_the_same(@rules, old @rules + [equation])
  claim if result {
    @rules.last() is some(rule)
      and @rules == old @rules + [rule]
      and is_reduced(old @rules, rule.left)
      and weight(order, rule.left)
        <= max(weight(order, equation.left), weight(order, equation.right))
      and (rule == equation
        or rule == flipped(equation)
        or total_rank(order, [rule]) < total_rank(order, [equation]))
  } else {
    @rules == old @rules
  }

  claim if precedes(order, equation.right, equation.left) { not is_reduced(@rules, equation.left) }
  claim if is_reduced(old @rules, equation.left) and is_reduced(old @rules, equation.right) {
    result == (equation.left != equation.right)
  }

  var rewrites = @rewrites
  left = @reduce_counting(equation.left, edit rewrites)
  right = @reduce_counting(equation.right, edit rewrites)
  @rewrites = rewrites
  spec reduced = Pair { left, right }
  spec earlier = @rules
  proof {
    ranks.rank_decides(order, equation.right, equation.left)
    ranks.rank_decides(order, left, right)
    prove occurs_at(left, left, 0)
    equivalence.rewriting_is_sound(earlier, equation.left, left)
  }

  rule = oriented(order, left, right) else {
    proof equivalence.same_if_reduced(earlier, equation, reduced, earlier)
    return false
  }

  @add(rule)
  proof equivalence.same_if_reduced(earlier, equation, reduced, @rules)
  true
}

// Adds a rule that none of the others can rewrite.
pub fn RuleSet.add(edit self, take rule: Pair) {
  proved require precedes(@order, rule.right, rule.left)
  proved require is_reduced(@rules, rule.left), is_reduced(@rules, rule.right)
  claim @rules == old @rules + [old rule] and @order == old @order

  @index.add(rule.left, shared_end(rule.left, rule.right))
  @rules.push(rule)
}

pub fn RuleSet.sort_index(edit self) {
  claim @index.is_sorted and @rules == old @rules and @order == old @order

  @index.sort()
}

// Rewrites a word until no rule applies.
pub fn RuleSet.reduce(self, take word: Word) -> Word {
  claim leads_to(@rules, word, result) and is_reduced(@rules, result)
  claim if is_reduced(@rules, word) { result == word }
  claim terminates
  claim never panics

  var rewrites = 0
  @reduce_counting(word, edit rewrites)
}

fn RuleSet.reduce_counting(self, take word: Word, edit rewrites: Int) -> Word {
  claim leads_to(@rules, word, result) and is_reduced(@rules, result)
  claim weight(@order, result) <= weight(@order, word)
    and (result == word or rank(@order, result) < rank(@order, word))
  claim if is_reduced(@rules, word) { result == word }
  claim terminates
  claim never panics

  // No rule applies within word[..done], and word[next..] is still to be read. A replacement goes
  // in the gap between the two.
  var done: Size = 0, next: Size = 0
  while next < word.size {
    invariant done <= next <= word.size

    // Any new match has to end at the symbol that's read next.
    invariant is_reduced(@rules, word[..done])

    // The two parts, without the gap, are the word as it's been rewritten so far.
    invariant leads_to(@rules, old word, word[..done] + word[next..])
    invariant word[..done] + word[next..] == old word
      or (rank(@order, word[..done] + word[next..]) < rank(@order, old word)
        and not is_reduced(@rules, old word))
    decreases (rank(@order, word[..done] + word[next..]), word.size - next)

    spec current = word[..done] + word[next..]
    word[done] = word[next]
    done += 1
    next += 1

    if @index.find_ending(word[..done]) is some(found) {
      rule = @rules[found]
      spec step = Step { before: word[..done - rule.left.size], pair: rule, after: word[next..] }
      prove step.source() == current
      prove occurs_at(rule.left, current, step.before.size)
      proof {
        rewriting.step_is_simpler(@order, @rules, step)
        rewriting.step_leads(@rules, step)
        rewriting.leads_on(@rules, old word, current, step.target())
      }

      rewrites.increment_capped()
      done -= rule.left.size
      if next - done < rule.right.size { (word, next) = widen_gap(word, next, rule.right.size) }
      next -= rule.right.size
      word[next..next + rule.right.size].copy_from(rule.right)
      prove word[..done] + word[next..] == step.target()
    }
  }

  word.truncate(done)
  proof ranks.rank_decides(@order, word, old word)
  word
}

// Makes room in front of word[next..], and returns where that now starts. It has to move all of
// that part, so it leaves as much room again for later replacements. It takes the word, since
// editing it would slow down the loop in `reduce`, even where no rule needs this.
fn widen_gap(take word: Word, next: Size, needed: Size) -> (Word, Size) {
  require next <= word.size

  room = needed + word.size - next
  word.replace_range(next, next, List.filled(room, ' '))
  (word, next + room)
}
