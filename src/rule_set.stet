// A set of rewrite rules, and rewriting with it.
import ./index { Index }
import ./pairs { Pair, oriented }
import ./rewriting
import ./rewriting { Step, are_rules, is_reduced, leads_to, occurs_at }
import ./words { Word, ends_with, is_simpler, rank }

// The index has each rule's left side, under the rule's position.
pub type RuleSet { pub readonly rules: List<Pair>, pub readonly index: Index }
  claim are_rules(@rules)
  claim @index.words.size == @rules.size
    and every at, rule in @rules { @index.words[at] == rule.left }

pub fn RuleSet.new() -> RuleSet { RuleSet { rules: [], index: Index.new() } }

// Returns rules that say just what the equations say, in which no rule can rewrite a side of
// another. They're in order of their left sides, and don't depend on how the equations were listed.
pub fn RuleSet.simplified(equations: [Pair]) -> RuleSet {
  var rules = equations.filter_map(equation => oriented(equation.left, equation.right))
  loop {
    // A rule can only apply within a side that's no simpler than its left. So in this order, each
    // rule meets all that could rewrite it, unless one of them changes on the way.
    rules.sort_with(comes_before)
    var set = RuleSet.new()
    for rule in rules { _ = set.equate(rule.left, rule.right) }
    if set.rules == rules { return set }
    rules = set.rules
  }
}

fn comes_before(a: Pair, b: Pair) -> Bool {
  if a.left == b.left { is_simpler(a.right, b.right) } else { is_simpler(a.left, b.left) }
}

// Makes two words equal by adding a rule between their reduced forms, unless those are the same.
// Returns whether it added one.
pub fn RuleSet.equate(edit self, take a: Word, take b: Word) -> Bool {
  rule = oriented(@reduce(a), @reduce(b)) else return false
  @index.add(rule.left)
  @rules.push(rule)
  true
}

// Rewrites a word until no rule applies.
pub fn RuleSet.reduce(self, take word: Word) -> Word {
  claim leads_to(@rules, word, result) and is_reduced(@rules, result)
  claim terminates
  claim never panics

  proof rewriting.leads_to_itself(@rules, word)

  // No rule applies within word[..done], and word[next..] is still to be read. No rule makes a word
  // longer, so a replacement always fits in the gap between the two.
  var done: Size = 0, next: Size = 0
  while next < word.size {
    invariant done <= next <= word.size
    invariant is_reduced(@rules, word[..done])
    invariant leads_to(@rules, old word, word[..done] + word[next..])
    decreases (rank(word[..done] + word[next..]), word.size - next)

    spec current = word[..done] + word[next..]
    spec reduced = word[..done]
    word[done] = word[next]
    done += 1
    next += 1
    prove word[..done] + word[next..] == current
    prove word[..done - 1] == reduced

    if @index.find_ending(word[..done]) is some(found) {
      rule = @rules[found]
      spec step = Step { before: word[..done - rule.left.size], pair: rule, after: word[next..] }
      prove step.source() == current
      proof {
        rewriting.step_is_simpler(@rules, step)
        rewriting.step_leads(@rules, step)
        rewriting.leads_on(@rules, old word, current, step.target())
      }

      done -= rule.left.size
      next -= rule.right.size
      word[next..next + rule.right.size].copy_from(rule.right)
      prove word[..done] + word[next..] == step.target()
    }
  }

  word.truncate(done)
  word
}
