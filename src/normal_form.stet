// One fixed way to reduce a word, which the proofs compare all other ways with. It isn't compiled.
import ./pairs { Pair }
import ./rewriting
import ./rewriting { Route, Step, are_rules, is_reduced, is_route, leads_to, occurs_at }
import ./words { rank }

pub spec fn step_at(word: [Char], rule: Pair, at: Int) -> Step {
  require occurs_at(rule.left, word, at)
  claim result.source() == word

  Step { before: word[..at], pair: rule, after: word[at + rule.left.size..] }
}

pub spec fn first_step(rules: [Pair], word: [Char]) -> Step? {
  opaque

  claim if result is some(step) { rules.has(step.pair) and step.source() == word }
  claim if result is none { is_reduced(rules, word) }

  for rule in rules {
    for at in 0..word.size + 1 {
      if occurs_at(rule.left, word, at) { return step_at(word, rule, at) }
    }
  }

  none
}

pub spec fn normal(rules: [Pair], word: [Char]) -> [Char] {
  opaque

  require are_rules(rules)
  decreases rank(word)

  step = first_step(rules, word) else return word
  proof rewriting.step_is_simpler(rules, step)
  normal(rules, step.target())
}

pub proof fn leads_to_normal(rules: [Pair], word: [Char]) {
  require are_rules(rules)
  decreases rank(word)
  claim leads_to(rules, word, normal(rules, word)) and rank(normal(rules, word)) <= rank(word)

  if first_step(rules, word) is some(step) {
    rewriting.step_is_simpler(rules, step)
    rewriting.step_leads(rules, step)
    leads_to_normal(rules, step.target())
    rewriting.leads_on(rules, word, step.target(), normal(rules, word))
  }
}

pub proof fn reduced_is_normal(rules: [Pair], word: [Char]) {
  require are_rules(rules), is_reduced(rules, word)
  claim normal(rules, word) == word
}

// No step from a word of a lower rank than this changes its normal form.
pub spec fn agree_below(rules: [Pair], bound: Int) -> Bool {
  are_rules(rules) and every step: Step {
    if rules.has(step.pair) and rank(step.source()) < bound {
      normal(rules, step.target()) == normal(rules, step.source())
    }
  }
}

pub proof fn kept_below(rules: [Pair], bound: Int, a: [Char], b: [Char]) {
  require agree_below(rules, bound), leads_to(rules, a, b), rank(a) < bound
  claim normal(rules, a) == normal(rules, b)

  prove every route: Route {
    if is_route(rules, route.steps, a, b) { normal(rules, a) == normal(rules, b) }
  } by {
    kept_on_route(rules, bound, route.steps, a, b)
  }
}

proof fn kept_on_route(rules: [Pair], bound: Int, steps: [Step], a: [Char], b: [Char]) {
  require agree_below(rules, bound), is_route(rules, steps, a, b), rank(a) < bound
  decreases steps.size
  claim normal(rules, a) == normal(rules, b)

  if steps.first() is some(step) {
    rewriting.step_is_simpler(rules, step)
    kept_on_route(rules, bound, steps[1..], step.target(), b)
  }
}
