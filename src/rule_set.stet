// A set of rewrite rules, and rewriting with it.
import ./index { Index }
import ./pairs { Pair, oriented }
import ./words { Word, is_simpler }

// The index has each rule's left side, under the rule's position.
pub type RuleSet { pub readonly rules: List<Pair>, pub readonly index: Index }

pub fn RuleSet.new() -> RuleSet { RuleSet { rules: [], index: Index.new() } }

// Returns rules that say just what the equations say, in which no rule can rewrite a side of
// another. They're in order of their left sides, and don't depend on how the equations were listed.
pub fn RuleSet.simplified(equations: [Pair]) -> RuleSet {
  var rules = equations.filter_map(equation => oriented(equation.left, equation.right))
  loop {
    // A rule can only apply within a side that's no simpler than its left. So in this order, each
    // rule meets all that could rewrite it, unless one of them changes on the way.
    rules.sort_with(comes_before)
    var set = RuleSet.new()
    for rule in rules { _ = set.equate(rule.left, rule.right) }
    if set.rules == rules { return set }
    rules = set.rules
  }
}

fn comes_before(a: Pair, b: Pair) -> Bool {
  if a.left == b.left { is_simpler(a.right, b.right) } else { is_simpler(a.left, b.left) }
}

// Makes two words equal by adding a rule between their reduced forms, unless those are the same.
// Returns whether it added one.
pub fn RuleSet.equate(edit self, take a: Word, take b: Word) -> Bool {
  rule = oriented(@reduce(a), @reduce(b)) else return false
  @index.add(rule.left)
  @rules.push(rule)
  true
}

// Rewrites a word until no rule applies.
pub fn RuleSet.reduce(self, take word: Word) -> Word {
  // No rule applies within word[..done], and word[next..] is still to be read. No rule makes a word
  // longer, so a replacement always fits in the gap between the two.
  var done: Size = 0, next: Size = 0
  while next < word.size {
    word[done] = word[next]
    done += 1
    next += 1

    if @index.find_ending(word[..done]) is some(found) {
      rule = @rules[found]
      done -= rule.left.size
      next -= rule.right.size
      word[next..next + rule.right.size].copy_from(rule.right)
    }
  }

  word.truncate(done)
  word
}
