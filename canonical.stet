// Turns a list of equivalent strings into rewrite rules by Knuth-Bendix completion, so that
// equivalent texts reduce to one form, in whatever order the rules are applied.

pub module

must only panic explicitly

part src/parts/conversions, src/parts/definitions, src/parts/loading, src/parts/printing
part src/parts/saved_form

import json { Json }
import ./src/completion
import ./src/confluence
import ./src/confluence { is_complete }
import ./src/equivalence
import ./src/equivalence { are_equivalent, say_the_same }
import ./src/normal_form
import ./src/ordering
import ./src/ordering { alphabet_of, is_simpler, precedes, weight, weight_list_of }
import ./src/pairs { Pair, count_heavier, distinct_rules, fit, fit_if_none_heavier }
import ./src/ranks
import ./src/rewriting { Step, are_rules, is_reduced, leads_to }
import ./src/rule_set { RuleSet }
import ./src/simplified_rules { are_simplified }
import ./src/words { Word, symbols, text_of }

pub type Budget = completion.Budget
pub type Limit = completion.Limit
pub type Order = ordering.Order
pub type OrderError = ordering.OrderError
pub type OrderProblem = ordering.OrderProblem

pub type Outcome = finished(Normalizer) | unfinished(Partial)

// Replaces `from` with `to`, which is simpler under the order that the rule was made with.
pub data Rule { from: Text, to: Text }

// Rules that agree wherever they overlap. Only `complete` and `load` can make one.
pub type Normalizer { set: RuleSet, pub readonly order: Order, equations: ProofOnly<List<Pair>> }
  claim @set.order == @order
  claim is_complete(@order, @set.rules)
    and are_simplified(@order, @set.rules)
    and say_the_same(@set.rules, @equations)

// What completion had when the budget ran out. The rules say just what the equations said, but
// their result still depends on which runs first, as the overlap shows.
pub data Partial { rules: List<Rule>, overlap: Overlap, limit: Limit, order: Order = Order.empty() }

// A text in which two rules, or two uses of one rule, compete for the same characters. Starting
// with `first` leads to `first_form`, and starting with `second` leads to a different form.
pub data Overlap { text: Text, first: Rule, first_form: Text, second: Rule, second_form: Text }

// A row of a table that says `from` should become `to`, though it becomes `form`.
pub data Mismatch { position: Size, from: Text, to: Text, form: Text }

// Why a text can't be loaded.
pub type LoadError =
  // It isn't JSON, or doesn't have just the three fields, each in its shape.
  | malformed(json.Error)
  | bad_order(OrderError)
  // The rule's `to` isn't simpler than its `from`, so rewriting might never end.
  | not_simpler(Rule)
  // One rule can rewrite a side of another, which it never can in a normalizer.
  | rewritable(rule: Rule, by: Rule)
  // A text's form would depend on which rule runs first.
  | unresolved(Overlap)

// Each equation is two strings that should count as equal wherever they appear in a text. The order
// says which of two equal texts wins.
pub fn complete(
  equations: [(Str, Str)],
  budget: Budget = Budget {},
  order: Order = Order.empty(),
) -> Outcome {
  spec given = pairs_of(equations)
  claim result.order() == order
  claim match result {
    :finished(normalizer) => normalizer.equations == given
    :unfinished(partial) => say_the_same(rules_as_pairs(partial.rules), given)
      and are_rules(order, rules_as_pairs(partial.rules))
      and are_simplified(order, rules_as_pairs(partial.rules))
      and partial.overlap.is_unresolved(rules_as_pairs(partial.rules))
  }

  // It only gives up at the limit that it names. proved.stet shows that this holds of the very
  // rules that it added. Naming those here would make `stet add` much slower for each user.
  claim any added: Additions {
    result.keeps_to(budget, distinct_rules(order, given), added.rules)
  }

  // The budget is never overspent.
  claim result.pairs().size <= equations.size + budget.added_rules
  claim every cutoff: Size {
    if cutoff >= budget.rule_size and fit(order, given, cutoff) {
      fit(order, result.pairs(), cutoff)
    }
  } by {
    fit_if_none_heavier(order, given, cutoff)
  }

  // A heavy equation accounts for one heavy rule, and doesn't excuse any others.
  claim every cutoff: Size {
    if cutoff >= budget.rule_size {
      count_heavier(order, result.pairs(), cutoff) <= count_heavier(order, given, cutoff)
    }
  }

  claim terminates
  claim never panics

  pairs = pairs_of(equations)
  rules = distinct_rules(order, pairs)
  done = completion.run(order, rules, budget)
  proof {
    equivalence.same_if_turned(rules, pairs)
    equivalence.same_is_transitive(done.set.rules, rules, pairs)
  }

  match done.stop {
    none => :finished(Normalizer { set: done.set, order, equations: proof_only(pairs) })
    some(stop) => :unfinished(partial_of(order, done.set, stop))
  }
}

// Returns the lightest text that the equations make equal to this one, and of those the earliest.
pub fn Normalizer.normalize(self, text: Str) -> Text {
  claim symbols(result) == @form_of(symbols(text))

  // It's the simplest text that's equivalent to this one.
  claim are_equivalent(@equations, symbols(text), symbols(result))
  claim every other: Word {
    if are_equivalent(@equations, symbols(text), other) {
      not precedes(@order, other, symbols(result))
    }
  } by {
    @decides(symbols(text), other)
    normal_form.leads_to_normal(@order, @set.rules, other)
    if precedes(@order, other, symbols(result)) {
      ranks.simpler_has_lower_rank(@order, other, symbols(result))
    }
  }

  // Applying the rules in any other order ends there too.
  claim every ending: Word {
    if leads_to(@set.rules, symbols(text), ending) and is_reduced(@set.rules, ending) {
      ending == symbols(result)
    }
  } by {
    confluence.any_order_ends_alike(@order, @set.rules, symbols(text), ending)
  }

  claim terminates
  claim never panics

  form = @set.reduce(text.char_list())

  // The rules are complete, so the order that `reduce` chose gives the one normal form.
  proof {
    confluence.any_order_ends_alike(@order, @set.rules, symbols(text), form)
    normal_form.reduced_is_normal(@order, @set.rules, form)
    @decides(symbols(text), form)
  }

  text_of(form)
}

// Whether the equations make two texts equal.
pub fn Normalizer.are_equivalent(self, a: Str, b: Str) -> Bool {
  claim result == are_equivalent(@equations, symbols(a), symbols(b))

  proof @decides(symbols(a), symbols(b))
  @normalize(a) == @normalize(b)
}

// The rules, with the simplest `from` first. Another program can apply them in any order, and
// gets the normal form if it goes on until none applies.
pub fn Normalizer.rules(self) -> List<Rule> {
  claim rules_as_pairs(result) == @set.rules
    and are_rules(@order, @set.rules)
    and are_simplified(@order, @set.rules)

  rules_of(@set.rules)
}

// Reads each row as "this should become that", and lists those whose first string doesn't normalize
// to exactly the second. Their positions count from 0.
pub fn Normalizer.mismatches(self, rows: [(Str, Str)]) -> List<Mismatch> {
  claim @lists_mismatches(rows, result)

  var found = List<Mismatch>()
  for position, (from, to) in rows {
    form = @normalize(from)
    if form != to { found.push(Mismatch { position, from, to, form }) }
  }

  found
}

// Returns the order and the rules as one JSON object, with no spacing outside its strings.
pub fn Normalizer.save(self) -> Text {
  claim any saved: Saved { json.spells(result, saved) and saved.is_of(self) }
  claim terminates
  claim never panics

  json.encode(Saved {
    alphabet: alphabet_of(@order),
    // allow(slow-guard): the loop is over one character.
    weights: weight_list_of(@order).map(((symbol, given)) => (Character("{symbol}"), given)),
    rules: @set.rules.map(rule => (text_of(rule.left), text_of(rule.right))),
  })
}

// Returns a normalizer with just the order and the rules of a saved text, which may have been
// edited.
pub fn load(text: [u8]) -> Normalizer fails LoadError {
  claim if succeeds {
    any saved: Saved {
      json.means_strictly(json.unmarked(text), saved) and saved.gives(result)
    }
  }

  claim terminates
  claim never panics

  saved = json.decode_strict<Saved>(text) catch e { fail LoadError.malformed(e) }
  weights = saved.weight_list()
  order = Order.new(saved.alphabet, weights) catch e { fail LoadError.bad_order(e) }
  normalizer = from_finished_rules(order, saved.pairs())

  // `Saved.gives` takes each weight's character from its text, so this ties those to the order's.
  prove saved.weights.map(entry => (symbols(entry.0)[0], entry.1)) == weights
  normalizer
}
