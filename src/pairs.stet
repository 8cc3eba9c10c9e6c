// Equations between words, and the rules that they become once they have a direction.
import ./equivalence { is_among }
import ./ordering { Order, has_no_weights, is_earlier, is_simpler, precedes, weigh, weight }
import ./ranks
import ./ranks { rank }
import ./rewriting { are_rules }
import ./words { Word }

pub data Pair { left: Word, right: Word }

// Points an equation toward its simpler side, so that it can be used to rewrite `left` to `right`.
// Returns none if the sides are the same, since that needs no rule.
pub fn oriented(order: Order, take a: Word, take b: Word) -> Pair? {
  claim (result is none) == (a == b)
  claim if result is some(rule) {
    precedes(order, rule.right, rule.left)
      and ((rule.left == a and rule.right == b) or (rule.left == b and rule.right == a))
  }

  if a == b { return none }
  if is_simpler(order, b, a) { Pair { left: a, right: b } } else { Pair { left: b, right: a } }
}

// Points each equation toward its simpler side, and leaves out those that need no rule.
pub fn as_rules(order: Order, equations: [Pair]) -> List<Pair> {
  claim are_rules(order, result) and result.size <= equations.size
  claim every rule in result { is_among(rule, equations) }
  claim every equation in equations { is_among(equation, result) }
  claim every cutoff: Size {
    count_heavier(order, result, cutoff) <= count_heavier(order, equations, cutoff)
  }

  var rules = List<Pair>()
  for at, equation in equations {
    invariant every cutoff: Size {
      count_heavier(order, rules, cutoff) <= count_heavier(order, equations[..at], cutoff)
    }

    if oriented(order, equation.left, equation.right) is some(rule) { rules.push(rule) }
  }

  rules
}

// Puts the simplest left side first. Each is weighed just once, since a sort may compare one long
// side with all the others.
pub fn sorted_rules(order: Order, take rules: List<Pair>) -> List<Pair> {
  claim is_permutation(result, rules) and result.sorted((x, y) => ranks_before(order, x, y))

  if has_no_weights(order) {
    prove every rule in rules { weight(order, rule.left) == rule.left.size }
    rules.sort_with((a, b) => comes_before(order, a, a.left.size, b, b.left.size))
    return rules
  }

  spec given = rules
  var weighed = List<Weighed>()
  for at, rule in take rules {
    invariant weighed.map(each => each.rule) == given[..at]
    invariant every each in weighed { each.left_weight == weight(order, each.rule.left) }

    weighed.push(Weighed { left_weight: weigh(order, rule.left), rule })
  }

  spec unsorted = weighed
  weighed.sort_with((a, b) => comes_before(order, a.rule, a.left_weight, b.rule, b.left_weight))
  proof permutation_map(weighed, unsorted, each => each.rule)

  spec in_order = weighed.map(each => each.rule)
  prove in_order.sorted((x, y) => ranks_before(order, x, y))
  var sorted = List<Pair>()
  for at, each in take weighed {
    invariant sorted == in_order[..at]

    sorted.push(take each.rule)
  }

  sorted
}

type Weighed { left_weight: Int, rule: Pair }

// Compares two rules, given the weights of their left sides.
fn comes_before(order: Order, a: Pair, a_weight: Int, b: Pair, b_weight: Int) -> Bool {
  claim if a_weight == weight(order, a.left) and b_weight == weight(order, b.left) {
    result == ranks_before(order, a, b)
  }

  proof ranks.rank_decides(order, a.left, b.left)
  if a_weight != b_weight { return a_weight < b_weight }
  if a.left == b.left {
    is_simpler(order, a.right, b.right)
  } else {
    is_earlier(order, a.left, b.left)
  }
}

// Returns one rule for each different equation, in order, so that nothing is left of how they were
// listed.
pub fn distinct_rules(order: Order, equations: [Pair]) -> List<Pair> {
  claim are_rules(order, result) and result.strictly_sorted((x, y) => ranks_before(order, x, y))
  claim every rule in result { is_among(rule, equations) }
  claim every equation in equations { is_among(equation, result) }
  claim result.size <= equations.size
  claim every cutoff: Size {
    count_heavier(order, result, cutoff) <= count_heavier(order, equations, cutoff)
  }

  var rules = as_rules(order, equations)
  rules = sorted_rules(order, rules)
  prove every cutoff: Size {
    count_heavier(order, rules.deduped(), cutoff) <= count_heavier(order, rules, cutoff)
  } by {
    dedup_adds_none(order, rules, cutoff)
  }

  rules.dedup()
  prove every at in 1..rules.size { ranks_before(order, rules[at - 1], rules[at]) } by {
    ranks.rank_decides(order, rules[at - 1].left, rules[at].left)
    ranks.rank_decides(order, rules[at - 1].right, rules[at].right)
  }

  rules
}

// No side weighs more than this.
pub spec fn fit(order: Order, pairs: [Pair], cutoff: Int) -> Bool {
  every pair in pairs {
    weight(order, pair.left) <= cutoff and weight(order, pair.right) <= cutoff
  }
}

// How many of the pairs have a side that weighs more than this.
pub spec fn count_heavier(order: Order, pairs: [Pair], cutoff: Int) -> Int {
  pairs.count(pair => weight(order, pair.left) > cutoff or weight(order, pair.right) > cutoff)
}

pub spec fn ranks_before(order: Order, a: Pair, b: Pair) -> Bool {
  rank(order, a.left) < rank(order, b.left)
    or (rank(order, a.left) == rank(order, b.left) and rank(order, a.right) < rank(order, b.right))
}

// The same equations can only be listed in one way as sorted, distinct rules.
pub proof fn one_listing(order: Order, a: [Pair], b: [Pair]) {
  require are_rules(order, a),
    a.strictly_sorted((x, y) => ranks_before(order, x, y)),
    every rule in a { is_among(rule, b) }
  require are_rules(order, b),
    b.strictly_sorted((x, y) => ranks_before(order, x, y)),
    every rule in b { is_among(rule, a) }
  claim a == b

  // No rule is another turned around, so the two lists have the same members.
  same_members_sorted(a, b, (x, y) => ranks_before(order, x, y))
}

proof fn dedup_adds_none(order: Order, pairs: [Pair], cutoff: Int) {
  decreases pairs.size
  claim count_heavier(order, pairs.deduped(), cutoff) <= count_heavier(order, pairs, cutoff)

  if pairs.size > 0 { dedup_adds_none(order, pairs[..pairs.size - 1], cutoff) }
}

pub proof fn fit_if_none_heavier(order: Order, pairs: [Pair], cutoff: Int) {
  claim fit(order, pairs, cutoff) == (count_heavier(order, pairs, cutoff) == 0)
}
