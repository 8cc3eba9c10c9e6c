// Equations between words, and the rules that they become once they have a direction.
import ./words { Word, is_simpler, precedes }

pub data Pair { left: Word, right: Word }

// Points an equation toward its simpler side, so that it can be used to rewrite `left` to `right`.
// Returns none if the sides are the same, since that needs no rule.
pub fn oriented(take a: Word, take b: Word) -> Pair? {
  claim (result is none) == (a == b)
  claim if result is some(rule) {
    precedes(rule.right, rule.left)
      and ((rule.left == a and rule.right == b) or (rule.left == b and rule.right == a))
  }

  if is_simpler(b, a) { return Pair { left: a, right: b } }
  if is_simpler(a, b) { return Pair { left: b, right: a } }
  none
}

// No side has more symbols than this.
pub spec fn fit(pairs: [Pair], limit: Int) -> Bool {
  every pair in pairs { pair.left.size <= limit and pair.right.size <= limit }
}
