// What it means for equations to make two words equal. None of this is compiled.
import ./pairs { Pair }
import ./rewriting
import ./rewriting { Route, Step, is_route, leads_to }

pub spec fn flipped(pair: Pair) -> Pair { Pair { left: pair.right, right: pair.left } }

pub spec fn both_ways(pairs: [Pair]) -> [Pair] { pairs + pairs.map(pair => flipped(pair)) }

// Whether `a` can be turned into `b` by replacing either side of a pair with the other, anywhere
// and any number of times.
pub spec fn are_equivalent(pairs: [Pair], a: [Char], b: [Char]) -> Bool {
  leads_to(both_ways(pairs), a, b)
}

pub spec fn follow_from(pairs: [Pair], others: [Pair]) -> Bool {
  every pair in pairs { are_equivalent(others, pair.left, pair.right) }
}

// Two such lists make just the same words equal.
pub spec fn say_the_same(pairs: [Pair], others: [Pair]) -> Bool {
  follow_from(pairs, others) and follow_from(others, pairs)
}

pub proof fn pair_holds(pairs: [Pair], pair: Pair) {
  require pairs.has(pair)
  claim are_equivalent(pairs, pair.left, pair.right)
    and are_equivalent(pairs, pair.right, pair.left)

  rewriting.step_leads(both_ways(pairs), Step { before: [], pair, after: [] })
  rewriting.step_leads(both_ways(pairs), Step { before: [], pair: flipped(pair), after: [] })
}

pub proof fn rewriting_is_sound(rules: [Pair], a: [Char], b: [Char]) {
  require leads_to(rules, a, b)
  claim are_equivalent(rules, a, b) and are_equivalent(rules, b, a)

  prove every rule in rules { holds_both_ways(rules, rule) } by { pair_holds(rules, rule) }

  carries_over(rules, rules, a, b)
}

pub proof fn is_reflexive(pairs: [Pair], word: [Char]) { claim are_equivalent(pairs, word, word) }

pub proof fn is_symmetric(pairs: [Pair], a: [Char], b: [Char]) {
  require are_equivalent(pairs, a, b)
  claim are_equivalent(pairs, b, a)

  prove every pair in pairs { holds_both_ways(pairs, pair) } by { pair_holds(pairs, pair) }

  carries_over(both_ways(pairs), pairs, a, b)
}

pub proof fn is_transitive(pairs: [Pair], a: [Char], b: [Char], c: [Char]) {
  require are_equivalent(pairs, a, b), are_equivalent(pairs, b, c)
  claim are_equivalent(pairs, a, c)

  rewriting.leads_on(both_ways(pairs), a, b, c)
}

// What some pairs make equal, so do any that they follow from.
pub proof fn is_inherited(pairs: [Pair], others: [Pair], a: [Char], b: [Char]) {
  require follow_from(pairs, others), are_equivalent(pairs, a, b)
  claim are_equivalent(others, a, b)

  prove every pair in pairs { holds_both_ways(others, pair) } by {
    is_symmetric(others, pair.left, pair.right)
  }

  carries_over(both_ways(pairs), others, a, b)
}

pub proof fn follow_is_transitive(first: [Pair], second: [Pair], third: [Pair]) {
  require follow_from(first, second), follow_from(second, third)
  claim follow_from(first, third)

  prove every pair in first { are_equivalent(third, pair.left, pair.right) } by {
    is_inherited(second, third, pair.left, pair.right)
  }
}

pub proof fn same_is_transitive(first: [Pair], second: [Pair], third: [Pair]) {
  require say_the_same(first, second), say_the_same(second, third)
  claim say_the_same(first, third)

  follow_is_transitive(first, second, third)
}

pub proof fn same_with_consequence(rules: [Pair], extra: Pair, equations: [Pair]) {
  require say_the_same(rules, equations), are_equivalent(equations, extra.left, extra.right)
  claim say_the_same(rules + [extra], equations)

  prove every rule in rules { holds_both_ways(rules + [extra], rule) } by {
    pair_holds(rules + [extra], rule)
  }

  follow_is_transitive(equations, rules, rules + [extra])
}

pub proof fn follow_beside(pairs: [Pair], others: [Pair], more: [Pair]) {
  require follow_from(pairs, others)
  claim follow_from(pairs + more, others + more)

  prove every pair in others + more { holds_both_ways(others + more, pair) } by {
    pair_holds(others + more, pair)
  }

  follow_is_transitive(pairs, others, others + more)
}

// The pair is in the list, one way around or the other, or else says nothing.
pub spec fn is_among(pair: Pair, pairs: [Pair]) -> Bool {
  pairs.has(pair) or pairs.has(flipped(pair)) or pair.left == pair.right
}

pub proof fn same_if_turned(pairs: [Pair], others: [Pair]) {
  require every pair in pairs { is_among(pair, others) }
  require every pair in others { is_among(pair, pairs) }
  claim say_the_same(pairs, others)

  prove every pair in pairs { holds_both_ways(others, pair) } by { holds_if_among(pair, others) }
}

proof fn holds_if_among(pair: Pair, pairs: [Pair]) {
  require is_among(pair, pairs)
  claim holds_both_ways(pairs, pair)

  if pairs.has(pair) { pair_holds(pairs, pair) }
}

// Adding an equation's reduced form to some rules says the same as adding the equation.
pub proof fn same_if_reduced(rules: [Pair], equation: Pair, reduced: Pair, grown: [Pair]) {
  require are_equivalent(rules, equation.left, reduced.left),
    are_equivalent(rules, equation.right, reduced.right)
  require is_among(reduced, grown)
  require grown == rules or grown == rules + [reduced] or grown == rules + [flipped(reduced)]
  claim say_the_same(grown, rules + [equation])

  hold_together(rules, rules + [equation], equation, reduced)
  holds_if_among(reduced, grown)
}

proof fn hold_together(rules: [Pair], more: [Pair], equation: Pair, reduced: Pair) {
  require are_equivalent(rules, equation.left, reduced.left),
    are_equivalent(rules, equation.right, reduced.right)
  require every rule in rules { more.has(rule) }
  require holds_both_ways(more, equation) or holds_both_ways(more, reduced)
  claim follow_from(rules, more)
    and holds_both_ways(more, equation)
    and holds_both_ways(more, reduced)

  prove every rule in rules { holds_both_ways(more, rule) } by { pair_holds(more, rule) }

  carries_over(both_ways(rules), more, equation.left, reduced.left)

  // Each side is equivalent to its reduced form, so either pair gives the other.
  if holds_both_ways(more, equation) {
    is_transitive(more, reduced.left, equation.left, equation.right)
    is_transitive(more, reduced.left, equation.right, reduced.right)
    is_symmetric(more, reduced.left, reduced.right)
  } else {
    is_transitive(more, equation.left, reduced.left, reduced.right)
    is_transitive(more, equation.left, reduced.right, equation.right)
    is_symmetric(more, equation.left, equation.right)
  }
}

spec fn holds_both_ways(equations: [Pair], pair: Pair) -> Bool {
  are_equivalent(equations, pair.left, pair.right)
    and are_equivalent(equations, pair.right, pair.left)
}

// Rewriting with pairs that the equations imply never leads to a word that isn't equivalent.
proof fn carries_over(pairs: [Pair], equations: [Pair], a: [Char], b: [Char]) {
  require every pair in pairs { holds_both_ways(equations, pair) }
  require leads_to(pairs, a, b)
  claim are_equivalent(equations, a, b) and are_equivalent(equations, b, a)

  prove every route: Route {
    if is_route(pairs, route.steps, a, b) {
      are_equivalent(equations, a, b) and are_equivalent(equations, b, a)
    }
  } by {
    route_carries_over(pairs, equations, route.steps, a, b)
  }
}

proof fn route_carries_over(pairs: [Pair], equations: [Pair], steps: [Step], a: [Char], b: [Char]) {
  require every pair in pairs { holds_both_ways(equations, pair) }
  require is_route(pairs, steps, a, b)
  decreases steps.size
  claim are_equivalent(equations, a, b) and are_equivalent(equations, b, a)

  // The first step is an equivalence in its context, and so is the rest of the route.
  if steps.first() is some(step) {
    pair = step.pair
    rewriting.leads_in_context(both_ways(equations), step.before, pair.left, pair.right, step.after)
    rewriting.leads_in_context(both_ways(equations), step.before, pair.right, pair.left, step.after)
    route_carries_over(pairs, equations, steps[1..], step.target(), b)
    is_transitive(equations, a, step.target(), b)
    is_transitive(equations, b, step.target(), a)
  } else {
    rewriting.leads_to_itself(both_ways(equations), a)
  }
}
