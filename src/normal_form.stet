// One fixed way to reduce a word, which the proofs compare all other ways with. It isn't compiled.
import ./ordering { Order }
import ./pairs { Pair }
import ./ranks { rank }
import ./rewriting
import ./rewriting { Route, Step, are_rules, is_reduced, is_route, leads_to, occurs_at }

pub spec fn step_at(word: [Char], rule: Pair, at: Int) -> Step {
  require occurs_at(rule.left, word, at)
  claim result.source() == word

  Step { before: word[..at], pair: rule, after: word[at + rule.left.size..] }
}

pub spec fn first_step(rules: [Pair], word: [Char]) -> Step? {
  opaque

  claim if result is some(step) { rules.has(step.pair) and step.source() == word }
  claim if result is none { is_reduced(rules, word) }

  for rule in rules {
    for at in 0..word.size + 1 {
      if occurs_at(rule.left, word, at) { return step_at(word, rule, at) }
    }
  }

  none
}

pub spec fn normal(order: Order, rules: [Pair], word: [Char]) -> [Char] {
  opaque

  require are_rules(order, rules)
  decreases rank(order, word)

  step = first_step(rules, word) else return word
  proof rewriting.step_is_simpler(order, rules, step)
  normal(order, rules, step.target())
}

pub proof fn leads_to_normal(order: Order, rules: [Pair], word: [Char]) {
  require are_rules(order, rules)
  decreases rank(order, word)
  claim leads_to(rules, word, normal(order, rules, word))
    and rank(order, normal(order, rules, word)) <= rank(order, word)

  if first_step(rules, word) is some(step) {
    rewriting.step_is_simpler(order, rules, step)
    rewriting.step_leads(rules, step)
    leads_to_normal(order, rules, step.target())
    rewriting.leads_on(rules, word, step.target(), normal(order, rules, word))
  }
}

pub proof fn reduced_is_normal(order: Order, rules: [Pair], word: [Char]) {
  require are_rules(order, rules), is_reduced(rules, word)
  claim normal(order, rules, word) == word
}

// No step from a word of a lower rank than this changes its normal form.
pub spec fn agree_below(order: Order, rules: [Pair], bound: Int) -> Bool {
  are_rules(order, rules) and every step: Step {
    if rules.has(step.pair) and rank(order, step.source()) < bound {
      normal(order, rules, step.target()) == normal(order, rules, step.source())
    }
  }
}

pub proof fn kept_below(order: Order, rules: [Pair], bound: Int, a: [Char], b: [Char]) {
  require agree_below(order, rules, bound), leads_to(rules, a, b), rank(order, a) < bound
  claim normal(order, rules, a) == normal(order, rules, b)

  prove every route: Route {
    if is_route(rules, route.steps, a, b) { normal(order, rules, a) == normal(order, rules, b) }
  } by {
    kept_on_route(order, rules, bound, route.steps, a, b)
  }
}

proof fn kept_on_route(
  order: Order,
  rules: [Pair],
  bound: Int,
  steps: [Step],
  a: [Char],
  b: [Char],
) {
  require agree_below(order, rules, bound), is_route(rules, steps, a, b), rank(order, a) < bound
  decreases steps.size
  claim normal(order, rules, a) == normal(order, rules, b)

  if steps.first() is some(step) {
    rewriting.step_is_simpler(order, rules, step)
    kept_on_route(order, rules, bound, steps[1..], step.target(), b)
  }
}
