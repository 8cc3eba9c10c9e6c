// A set of rewrite rules, and rewriting with it.
import ./equivalence
import ./equivalence { flipped, say_the_same }
import ./index { Index }
import ./ordering { Order, precedes, weight }
import ./pairs { Pair, oriented }
import ./ranks
import ./ranks { rank }
import ./rewriting
import ./rewriting { Step, are_rules, is_reduced, leads_to, occurs_at }
import ./simplified_rules { are_reduced_by_earlier }
import ./standing_for { total_rank }
import ./words { Word, share_end, shared_end }

// The index has each rule's left side, under the rule's position. Its margin is the symbols at its
// end that the rule leaves in place. The order is passed to the calls that need it, since it may be
// large, and completion makes a new set in each round.
pub type RuleSet {
  pub readonly rules: List<Pair>,
  pub readonly index: Index,
  pub readonly order: ProofOnly<Order>,
}
  claim are_rules(@order, @rules) and are_reduced_by_earlier(@rules)
  claim @index.words.size == @rules.size
    and every at, rule in @rules { @index.words[at] == rule.left }
  claim @index.margins.size == @rules.size
    and every at, rule in @rules { share_end(rule.left, rule.right, @index.margins[at]) }

pub fn RuleSet.new(order: Order) -> RuleSet {
  claim result.rules.is_empty() and result.order == order

  RuleSet { rules: [], index: Index.new(), order: proof_only(order) }
}

// Whether an equation needed a rule, and how many rewrites it took to reduce its sides.
pub data Equated { is_added: Bool, rewrites: Int }

// Adds a rule between the reduced forms of an equation's sides, unless those are the same.
pub fn RuleSet.equate(edit self, order: Order, equation: Pair) -> Equated {
  proved require order == @order
  claim @order == order
  claim say_the_same(@rules, old @rules + [equation])
  claim if result.is_added {
    @rules.last() is some(rule)
      and @rules == old @rules + [rule]
      and is_reduced(old @rules, rule.left)
      and weight(order, rule.left)
        <= max(weight(order, equation.left), weight(order, equation.right))
      and (rule == equation
        or rule == flipped(equation)
        or total_rank(order, [rule]) < total_rank(order, [equation]))
  } else {
    @rules == old @rules
  }

  claim if precedes(order, equation.right, equation.left) { not is_reduced(@rules, equation.left) }
  claim if is_reduced(old @rules, equation.left) and is_reduced(old @rules, equation.right) {
    result.is_added == (equation.left != equation.right)
  }

  Reduction { form: left, rewrites: left_rewrites } = take @reduction(equation.left)
  Reduction { form: right, rewrites: right_rewrites } = take @reduction(equation.right)
  rewrites = left_rewrites.saturating_add(right_rewrites)
  spec reduced = Pair { left, right }
  spec earlier = @rules
  proof {
    ranks.rank_decides(order, equation.right, equation.left)
    ranks.rank_decides(order, left, right)
    prove occurs_at(left, left, 0)
    equivalence.rewriting_is_sound(earlier, equation.left, left)
  }

  rule = oriented(order, left, right) else {
    proof equivalence.same_if_reduced(earlier, equation, reduced, earlier)
    return Equated { is_added: false, rewrites }
  }

  @add(rule)
  proof equivalence.same_if_reduced(earlier, equation, reduced, @rules)
  Equated { is_added: true, rewrites }
}

// Adds a rule that none of the others can rewrite.
pub fn RuleSet.add(edit self, take rule: Pair) {
  proved require precedes(@order, rule.right, rule.left)
  proved require is_reduced(@rules, rule.left), is_reduced(@rules, rule.right)
  claim @rules == old @rules + [old rule] and @order == old @order

  @index.add(rule.left, shared_end(rule.left, rule.right))
  @rules.push(rule)
}

pub fn RuleSet.sort_index(edit self) {
  claim @index.is_sorted and @rules == old @rules and @order == old @order

  @index.sort()
}

// Rewrites a word until no rule applies.
pub fn RuleSet.reduce(self, take word: Word) -> Word {
  claim leads_to(@rules, word, result) and is_reduced(@rules, result)
  claim if is_reduced(@rules, word) { result == word }
  claim terminates
  claim never panics

  @reduction(word).form
}

// A word's reduced form, and how many rewrites led to it.
type Reduction { form: Word, rewrites: Int }

fn RuleSet.reduction(self, take word: Word) -> Reduction {
  claim leads_to(@rules, word, result.form) and is_reduced(@rules, result.form)
  claim weight(@order, result.form) <= weight(@order, word)
    and (result.form == word or rank(@order, result.form) < rank(@order, word))
  claim if is_reduced(@rules, word) { result.form == word }
  claim terminates
  claim never panics

  // No rule applies within word[..done], and word[next..] is still to be read. A replacement goes
  // in the gap between the two.
  var done: Size = 0, next: Size = 0, rewrites = 0
  while next < word.size {
    invariant done <= next <= word.size

    // Any new match has to end at the symbol that's read next.
    invariant is_reduced(@rules, word[..done])

    // The two parts, without the gap, are the word as it's been rewritten so far.
    invariant leads_to(@rules, old word, word[..done] + word[next..])
    invariant word[..done] + word[next..] == old word
      or (rank(@order, word[..done] + word[next..]) < rank(@order, old word)
        and not is_reduced(@rules, old word))
    decreases (rank(@order, word[..done] + word[next..]), word.size - next)

    spec current = word[..done] + word[next..]
    word[done] = word[next]
    done += 1
    next += 1

    if @index.find_ending(word[..done]) is some(found) {
      rule = @rules[found]
      spec step = Step { before: word[..done - rule.left.size], pair: rule, after: word[next..] }
      prove step.source() == current
      prove occurs_at(rule.left, current, step.before.size)
      proof {
        rewriting.step_is_simpler(@order, @rules, step)
        rewriting.step_leads(@rules, step)
        rewriting.leads_on(@rules, old word, current, step.target())
      }

      rewrites.increment_capped()
      done -= rule.left.size
      if next - done < rule.right.size { (word, next) = widen_gap(word, next, rule.right.size) }
      next -= rule.right.size
      word[next..next + rule.right.size].copy_from(rule.right)
      prove word[..done] + word[next..] == step.target()
    }
  }

  word.truncate(done)
  proof ranks.rank_decides(@order, word, old word)
  Reduction { form: word, rewrites }
}

// Makes room in front of word[next..], and returns where that now starts. It has to move all of
// that part, so it leaves as much room again for later replacements. It takes the word, since
// editing it would slow down the loop in `reduction`, even where no rule needs this.
fn widen_gap(take word: Word, next: Size, needed: Size) -> (Word, Size) {
  require next <= word.size

  room = needed + word.size - next
  word.replace_range(next, next, List.filled(room, ' '))
  (word, next + room)
}
