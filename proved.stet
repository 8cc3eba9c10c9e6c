// Laws about several calls, in terms of texts alone. This file is only here for its proofs, and the
// package's users can't import it.
import json
import ./canonical { Budget, Normalizer, Order, Saved, pairs_of, rules_as_pairs }
import ./src/completion
import ./src/equivalence
import ./src/equivalence { both_ways, is_among }
import ./src/ordering
import ./src/pairs { distinct_rules, one_listing }
import ./src/ranks
import ./src/rewriting
import ./src/words { symbols }

// When completion succeeds, both sides of every equation have the same normal form in any context.
pub fn equation_holds_anywhere(
  equations: [(Str, Str)],
  budget: Budget,
  order: Order,
  chosen: Size,
  before: Str,
  after: Str,
) -> Bool {
  require chosen < equations.size
  claim result

  :finished(normalizer) = canonical.complete(equations, budget, order) else return true
  (left, right) = equations[chosen]
  spec pairs = pairs_of(equations)
  proof {
    equivalence.pair_holds(pairs, pairs[chosen])
    rewriting.leads_in_context(
      both_ways(pairs),
      symbols(before),
      symbols(left),
      symbols(right),
      symbols(after),
    )
  }

  a = surrounded(before, left, after)
  b = surrounded(before, right, after)
  proof normalizer.decides(symbols(a), symbols(b))
  normalizer.normalize(a) == normalizer.normalize(b)
}

// The outcome doesn't depend on the equations' order, on which way around they are, on how often
// each is listed, or on those whose sides are the same.
pub fn listing_is_ignored(a: [(Str, Str)], b: [(Str, Str)], budget: Budget, order: Order) -> Bool {
  require a.all(equation => is_listed(equation, b)), b.all(equation => is_listed(equation, a))
  claim result

  spec first = pairs_of(a)
  spec second = pairs_of(b)
  prove every pair in first { is_among(pair, second) }
  prove every pair in second { is_among(pair, first) }
  proof one_listing(order, distinct_rules(order, first), distinct_rules(order, second))
  match (canonical.complete(a, budget, order), canonical.complete(b, budget, order)) {
    (:finished(one), :finished(other)) => one.rules() == other.rules()
    (:unfinished(one), :unfinished(other)) => one == other
    else => false
  }
}

fn is_listed(equation: (Str, Str), equations: [(Str, Str)]) -> Bool {
  (left, right) = equation
  left == right or equations.has((left, right)) or equations.has((right, left))
}

// The budget limits the rules that completion added on the way, which `run` keeps a record of. The
// outcome has the rules that this very run ended with, so nothing was added off the record.
pub fn budget_is_kept(equations: [(Str, Str)], budget: Budget, order: Order) -> ProofOnly<Bool> {
  claim result

  rules = distinct_rules(order, pairs_of(equations))
  done = completion.run(order, rules, budget)
  outcome = canonical.complete(equations, budget, order)
  proof_only(outcome.keeps_to(budget, rules, done.added) and outcome.pairs() == done.set.rules)
}

// Any two budgets that are enough give the same rules.
pub fn budget_is_ignored(equations: [(Str, Str)], a: Budget, b: Budget, order: Order) -> Bool {
  claim result

  :finished(one) = canonical.complete(equations, a, order) else return true
  :finished(other) = canonical.complete(equations, b, order) else return true
  proof one.has_same_rules(other)
  one.rules() == other.rules()
}

// If carrying on from partial rules finishes, it's at the rules that a larger budget would give.
// That holds whether or not it carries on under the order that it began with.
pub fn carrying_on_ends_alike(
  equations: [(Str, Str)],
  small: Budget,
  more: Budget,
  large: Budget,
  first_order: Order,
  order: Order,
) -> Bool {
  claim result

  :unfinished(partial) = canonical.complete(equations, small, first_order) else return true
  left_over = partial.rules.map(rule => (rule.from[..], rule.to[..]))
  :finished(resumed) = canonical.complete(left_over, more, order) else return true
  :finished(direct) = canonical.complete(equations, large, order) else return true

  // The second call starts from the partial rules, which say just what the equations said.
  prove pairs_of(left_over) == rules_as_pairs(partial.rules)
  proof resumed.has_same_rules(direct)
  resumed.rules() == direct.rules()
}

// An order only chooses among equal texts, and has no say in which those are.
pub fn orders_agree(
  equations: [(Str, Str)],
  budgets: (Budget, Budget),
  orders: (Order, Order),
  a: Str,
  b: Str,
) -> Bool {
  claim result

  :finished(one) = canonical.complete(equations, budgets.0, orders.0) else return true
  :finished(other) = canonical.complete(equations, budgets.1, orders.1) else return true
  one.are_equivalent(a, b) == other.are_equivalent(a, b)
}

// Wherever a rule is used, finished or partial, the order itself says that the text got simpler.
pub fn rewriting_simplifies(
  equations: [(Str, Str)],
  budget: Budget,
  order: Order,
  chosen: Size,
  before: Str,
  after: Str,
) -> Bool {
  claim result

  rules = match canonical.complete(equations, budget, order) {
    :finished(normalizer) => normalizer.rules()
    :unfinished(partial) => partial.rules
  }

  rule = rules.get(chosen) else return true
  proof ranks.simpler_in_context(
    order,
    symbols(before),
    symbols(rule.to),
    symbols(rule.from),
    symbols(after),
  )
  order.is_simpler(surrounded(before, rule.to, after), surrounded(before, rule.from, after))
}

// A normalizer that's saved is always loaded, with the same order and rules, and gives every text
// the same form.
pub fn loads_as_saved(normalizer: Normalizer, text: Str) -> Bool {
  claim result

  written = normalizer.save()

  // These are the steps that `load` takes, to show that each gives back what was saved.
  saved = json.decode_strict<Saved>(written) catch _ { return false }
  prove saved.is_of(normalizer)
  weights = saved.weight_list()
  prove weights == ordering.weight_list_of(normalizer.order)
  proof ordering.parts_are_sound(normalizer.order)
  order = Order.new(saved.alphabet, weights) catch _ { return false }
  proof ordering.equal_if_same_parts(order, normalizer.order)
  (pairs, rules) = (saved.pairs(), normalizer.rules())
  prove pairs == rules_as_pairs(rules)

  loaded = canonical.load(written) catch _ { return false }
  prove loaded.order == normalizer.order
  loaded_rules = loaded.rules()
  prove rules_as_pairs(loaded_rules) == pairs
  loaded.order == normalizer.order
    and loaded_rules == rules
    and loaded.normalize(text) == normalizer.normalize(text)
}

// Normalizing a second time changes nothing.
pub fn normal_form_stays(normalizer: Normalizer, text: Str) -> Bool {
  claim result

  form = normalizer.normalize(text)
  normalizer.normalize(form) == form
}

fn surrounded(before: Str, text: Str, after: Str) -> Text {
  claim symbols(result) == symbols(before) + symbols(text) + symbols(after)

  before + text + after
}
