// A set of rewrite rules, and rewriting with it.
import ./index { Index }
import ./pairs { Pair, oriented }
import ./words { Word }

// The index has each rule's left side, under the rule's position.
pub type RuleSet { pub readonly rules: List<Pair>, pub readonly index: Index }

pub fn RuleSet.new() -> RuleSet { RuleSet { rules: [], index: Index.new() } }

// Makes two words equal by adding a rule between their reduced forms, unless those are the same.
pub fn RuleSet.equate(edit self, take a: Word, take b: Word) {
  rule = oriented(@reduce(a), @reduce(b)) else return
  @index.add(rule.left)
  @rules.push(rule)
}

// Rewrites a word until no rule applies.
pub fn RuleSet.reduce(self, take word: Word) -> Word {
  // No rule applies within word[..done], and word[next..] is still to be read. No rule makes a word
  // longer, so a replacement always fits in the gap between the two.
  var done: Size = 0, next: Size = 0
  while next < word.size {
    word[done] = word[next]
    done += 1
    next += 1

    if @index.find_ending(word[..done]) is some(found) {
      rule = @rules[found]
      done -= rule.left.size
      next -= rule.right.size
      word[next..next + rule.right.size].copy_from(rule.right)
    }
  }

  word.truncate(done)
  word
}
