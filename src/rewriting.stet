// What it means to rewrite one word into another. The claims are written in these terms, and none
// of this is compiled.
import ./ordering { Order, precedes }
import ./pairs { Pair }
import ./ranks { rank, simpler_in_context }

// One use of a pair, which replaces its left side with its right somewhere in a word.
pub spec data Step { before: List<Char>, pair: Pair, after: List<Char> }

pub spec fn Step.source(self) -> [Char] { @before + @pair.left + @after }

pub spec fn Step.target(self) -> [Char] { @before + @pair.right + @after }

pub spec data Route { steps: List<Step> }

// Whether these steps, taken in turn, rewrite `from` to `to` by these pairs.
pub spec fn is_route(pairs: [Pair], steps: [Step], from: [Char], to: [Char]) -> Bool {
  decreases steps.size

  step = steps.first() else return from == to
  pairs.has(step.pair) and step.source() == from and is_route(pairs, steps[1..], step.target(), to)
}

// Whether any number of steps, in any order, can rewrite `from` to `to`.
pub spec fn leads_to(pairs: [Pair], from: [Char], to: [Char]) -> Bool {
  opaque
  any route: Route { is_route(pairs, route.steps, from, to) }
}

pub spec fn occurs_at(part: [Char], word: [Char], at: Int) -> Bool {
  0 <= at and at + part.size <= word.size and word[at..at + part.size] == part
}

// No rule applies anywhere in the word.
pub spec fn is_reduced(rules: [Pair], word: [Char]) -> Bool {
  every rule in rules {
    every at in 0..word.size + 1 { not occurs_at(rule.left, word, at) }
  }
}

// Each pair points toward its simpler side.
pub spec fn are_rules(order: Order, pairs: [Pair]) -> Bool {
  every pair in pairs { precedes(order, pair.right, pair.left) }
}

// The rules can rewrite each of the others' left sides, and so any word that the others can.
pub spec fn covers(rules: [Pair], others: [Pair]) -> Bool {
  every other in others { not is_reduced(rules, other.left) }
}

pub proof fn covers_itself(rules: [Pair]) { claim covers(rules, rules) }

pub proof fn reduced_if_covered(rules: [Pair], others: [Pair], word: [Char]) {
  require covers(rules, others), is_reduced(rules, word)
  claim is_reduced(others, word)

  prove every other in others {
    every at in 0..word.size + 1 { not occurs_at(other.left, word, at) }
  } by {
    if occurs_at(other.left, word, at) { part_is_reduced(rules, other.left, word, at) }
  }
}

proof fn part_is_reduced(rules: [Pair], part: [Char], word: [Char], start: Int) {
  require is_reduced(rules, word), occurs_at(part, word, start)
  claim is_reduced(rules, part)

  prove every rule in rules {
    every at in 0..part.size + 1 { not occurs_at(rule.left, part, at) }
  } by {
    prove not occurs_at(rule.left, word, start + at)
  }
}

pub proof fn covers_is_transitive(first: [Pair], second: [Pair], third: [Pair]) {
  require covers(first, second), covers(second, third)
  claim covers(first, third)

  prove every pair in third { not is_reduced(first, pair.left) } by {
    if is_reduced(first, pair.left) { reduced_if_covered(first, second, pair.left) }
  }
}

pub proof fn step_is_simpler(order: Order, rules: [Pair], step: Step) {
  require are_rules(order, rules), rules.has(step.pair)
  claim precedes(order, step.target(), step.source())
    and rank(order, step.target()) < rank(order, step.source())

  simpler_in_context(order, step.before, step.pair.right, step.pair.left, step.after)
}

proof fn route_leads(pairs: [Pair], route: Route, from: [Char], to: [Char]) {
  require is_route(pairs, route.steps, from, to)
  claim leads_to(pairs, from, to)
}

pub proof fn leads_to_itself(pairs: [Pair], word: [Char]) { claim leads_to(pairs, word, word) }

pub proof fn step_leads(pairs: [Pair], step: Step) {
  require pairs.has(step.pair)
  claim leads_to(pairs, step.source(), step.target())

  route_leads(pairs, Route { steps: [step] }, step.source(), step.target())
}

pub proof fn leads_on(pairs: [Pair], a: [Char], b: [Char], c: [Char]) {
  require leads_to(pairs, a, b), leads_to(pairs, b, c)
  claim leads_to(pairs, a, c)

  prove every first: Route {
    every second: Route {
      if is_route(pairs, first.steps, a, b) and is_route(pairs, second.steps, b, c) {
        leads_to(pairs, a, c)
      }
    }
  } by {
    routes_join(pairs, first.steps, second.steps, a, b, c)
  }
}

proof fn routes_join(
  pairs: [Pair],
  first: [Step],
  second: [Step],
  a: [Char],
  b: [Char],
  c: [Char],
) {
  require is_route(pairs, first, a, b), is_route(pairs, second, b, c)
  decreases first.size
  claim is_route(pairs, first + second, a, c)

  if first.size > 0 {
    routes_join(pairs, first[1..], second, first[0].target(), b, c)
  }
}

pub proof fn leads_in_context(pairs: [Pair], before: [Char], a: [Char], b: [Char], after: [Char]) {
  require leads_to(pairs, a, b)
  claim leads_to(pairs, before + a + after, before + b + after)

  prove every route: Route {
    if is_route(pairs, route.steps, a, b) {
      leads_to(pairs, before + a + after, before + b + after)
    }
  } by {
    route_in_context(pairs, route.steps, before, a, b, after)
  }
}

proof fn route_in_context(
  pairs: [Pair],
  steps: [Step],
  before: [Char],
  a: [Char],
  b: [Char],
  after: [Char],
) {
  require is_route(pairs, steps, a, b)
  decreases steps.size
  claim leads_to(pairs, before + a + after, before + b + after)

  if steps.first() is some(step) {
    wider = Step { before: before + step.before, pair: step.pair, after: step.after + after }
    step_leads(pairs, wider)
    route_in_context(pairs, steps[1..], before, step.target(), b, after)
    leads_on(pairs, wider.source(), wider.target(), before + b + after)
  }
}
