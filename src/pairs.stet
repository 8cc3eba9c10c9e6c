// Equations between words, and the rules that they become once they have a direction.
import ./equivalence { is_among }
import ./rewriting { are_rules }
import ./words
import ./words { Word, is_simpler, precedes, rank }

pub data Pair { left: Word, right: Word }

// Points an equation toward its simpler side, so that it can be used to rewrite `left` to `right`.
// Returns none if the sides are the same, since that needs no rule.
pub fn oriented(take a: Word, take b: Word) -> Pair? {
  claim (result is none) == (a == b)
  claim if result is some(rule) {
    precedes(rule.right, rule.left)
      and ((rule.left == a and rule.right == b) or (rule.left == b and rule.right == a))
  }

  if is_simpler(b, a) { return Pair { left: a, right: b } }
  if is_simpler(a, b) { return Pair { left: b, right: a } }
  none
}

// Points each equation toward its simpler side, and leaves out those that need no rule.
pub fn as_rules(equations: [Pair]) -> List<Pair> {
  claim are_rules(result) and result.size <= equations.size
  claim every rule in result { is_among(rule, equations) }
  claim every equation in equations { is_among(equation, result) }
  claim every limit: Size {
    count_longer(result, limit) <= count_longer(equations, limit)
  }

  var rules = List<Pair>()
  for at, equation in equations {
    invariant every limit: Size {
      count_longer(rules, limit) <= count_longer(equations[..at], limit)
    }

    if oriented(equation.left, equation.right) is some(rule) { rules.push(rule) }
  }

  rules
}

pub fn comes_before(a: Pair, b: Pair) -> Bool {
  claim result == ranks_before(a, b)

  proof {
    words.rank_decides(a.left, b.left)
    words.rank_decides(a.right, b.right)
  }

  if a.left == b.left { is_simpler(a.right, b.right) } else { is_simpler(a.left, b.left) }
}

// Returns one rule for each different equation, in order, so that nothing is left of how they were
// listed.
pub fn distinct_rules(equations: [Pair]) -> List<Pair> {
  claim are_rules(result) and result.strictly_sorted(ranks_before)
  claim every rule in result { is_among(rule, equations) }
  claim every equation in equations { is_among(equation, result) }
  claim result.size <= equations.size
  claim every limit: Size {
    count_longer(result, limit) <= count_longer(equations, limit)
  }

  var rules = as_rules(equations)
  rules.sort_with(comes_before)
  prove every limit: Size {
    count_longer(rules.deduped(), limit) <= count_longer(rules, limit)
  } by {
    dedup_adds_none(rules, limit)
  }

  rules.dedup()
  prove every at in 1..rules.size { ranks_before(rules[at - 1], rules[at]) } by {
    words.rank_decides(rules[at - 1].left, rules[at].left)
    words.rank_decides(rules[at - 1].right, rules[at].right)
  }

  rules
}

// No side has more symbols than this.
pub spec fn fit(pairs: [Pair], limit: Int) -> Bool {
  every pair in pairs { pair.left.size <= limit and pair.right.size <= limit }
}

// How many of the pairs have a side with more symbols than this.
pub spec fn count_longer(pairs: [Pair], limit: Int) -> Int {
  pairs.count(pair => pair.left.size > limit or pair.right.size > limit)
}

pub spec fn ranks_before(a: Pair, b: Pair) -> Bool {
  rank(a.left) < rank(b.left) or (rank(a.left) == rank(b.left) and rank(a.right) < rank(b.right))
}

// The same equations can only be listed in one way as sorted, distinct rules.
pub proof fn one_listing(a: [Pair], b: [Pair]) {
  require are_rules(a), a.strictly_sorted(ranks_before), every rule in a { is_among(rule, b) }
  require are_rules(b), b.strictly_sorted(ranks_before), every rule in b { is_among(rule, a) }
  claim a == b

  // No rule is another turned around, so the two lists have the same members.
  same_members_sorted(a, b, ranks_before)
}

proof fn dedup_adds_none(pairs: [Pair], limit: Int) {
  decreases pairs.size
  claim count_longer(pairs.deduped(), limit) <= count_longer(pairs, limit)

  if pairs.size > 0 { dedup_adds_none(pairs[..pairs.size - 1], limit) }
}
