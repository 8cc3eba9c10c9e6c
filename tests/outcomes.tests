// Completes equations for the tests that know which outcome to expect.
import canonical { Budget, Normalizer, Order, Partial, Rule }

pub fn finished(
  equations: [(Str, Str)],
  order: Order = Order.empty(),
  budget: Budget = Budget {},
) -> Normalizer {
  :finished(normalizer) =
    canonical.complete(equations, budget, order) else panic("completion didn't finish")
  normalizer
}

pub fn unfinished(equations: [(Str, Str)], budget: Budget) -> Partial {
  :unfinished(partial) = canonical.complete(equations, budget) else panic("completion finished")
  partial
}

pub fn listed(rules: [Rule]) -> List<Text> { rules.map(rule => "{rule.from}→{rule.to}") }
