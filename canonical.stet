// Turns a list of equivalent strings into rewrite rules by Knuth-Bendix completion, so that
// equivalent texts reduce to one form, in whatever order the rules are applied.

pub module

must only panic explicitly

import json { Json }
import ./src/completion
import ./src/completion { are_gains }
import ./src/confluence
import ./src/confluence { is_complete }
import ./src/equivalence
import ./src/equivalence { are_equivalent, say_the_same }
import ./src/loaded_rules
import ./src/loaded_rules { Rewritable }
import ./src/normal_form
import ./src/normal_form { normal }
import ./src/ordering
import ./src/ordering { alphabet_of, is_simpler, precedes, weight, weight_list_of }
import ./src/overlaps { Conflict }
import ./src/pairs { Pair, count_heavier, distinct_rules, fit, fit_if_none_heavier }
import ./src/ranks
import ./src/rewriting { Step, are_rules, is_reduced, leads_to }
import ./src/rule_set { RuleSet }
import ./src/search
import ./src/simplified_rules
import ./src/simplified_rules { are_simplified }
import ./src/uniqueness
import ./src/words { Word, symbols, text_of }

pub type Budget = completion.Budget
pub type Limit = completion.Limit
pub type Order = ordering.Order
pub type OrderError = ordering.OrderError
pub type OrderProblem = ordering.OrderProblem

pub type Outcome = finished(Normalizer) | unfinished(Partial)

// Replaces `from` with `to`, which is simpler under the order that the rule was made with.
pub data Rule { from: Text, to: Text }

// Rules that agree wherever they overlap. Only `complete` and `load` can make one.
pub type Normalizer { set: RuleSet, pub readonly order: Order, equations: ProofOnly<List<Pair>> }
  claim @set.order == @order
  claim is_complete(@order, @set.rules)
    and are_simplified(@order, @set.rules)
    and say_the_same(@set.rules, @equations)

// What completion had when the budget ran out. The rules say just what the equations said, but
// their result still depends on which runs first, as the overlap shows.
pub data Partial { rules: List<Rule>, overlap: Overlap, limit: Limit, order: Order = Order.empty() }

// A text in which two rules, or two uses of one rule, compete for the same characters. Starting
// with `first` leads to `first_form`, and starting with `second` leads to a different form.
pub data Overlap { text: Text, first: Rule, first_form: Text, second: Rule, second_form: Text }

// A row of a table that says `from` should become `to`, though it becomes `form`.
pub data Mismatch { position: Size, from: Text, to: Text, form: Text }

// Why a text can't be loaded.
pub type LoadError =
  // It isn't JSON, or doesn't have just the three fields, each in its shape.
  | malformed(json.Error)
  | bad_order(OrderError)
  // The rule's `to` isn't simpler than its `from`, so rewriting might never end.
  | not_simpler(Rule)
  // One rule can rewrite a side of another, which it never can in a normalizer.
  | rewritable(rule: Rule, by: Rule)
  // A text's form would depend on which rule runs first.
  | unresolved(Overlap)

// A normalizer as it's saved. Each rule is a `from` and a `to`.
internal data Saved is Json {
  alphabet: Text,
  weights: List<(Character, Int)>,
  rules: List<(Text, Text)>,
}

// JSON can read a Char, but wouldn't say what's wrong with a longer string.
internal type Character = Text where it.char_list().size == 1, "must be one character"

// Each equation is two strings that should count as equal wherever they appear in a text. The order
// says which of two equal texts wins.
pub fn complete(
  equations: [(Str, Str)],
  budget: Budget = Budget {},
  order: Order = Order.empty(),
) -> Outcome {
  spec given = pairs_of(equations)
  claim result.order() == order
  claim match result {
    :finished(normalizer) => normalizer.equations == given
    :unfinished(partial) => say_the_same(rules_as_pairs(partial.rules), given)
      and are_rules(order, rules_as_pairs(partial.rules))
      and are_simplified(order, rules_as_pairs(partial.rules))
      and partial.overlap.is_unresolved(rules_as_pairs(partial.rules))
  }

  // It only gives up at the limit that it names. proved.stet shows that this holds of the very
  // rules that it added. Naming those here would make `stet add` much slower for each user.
  claim any added: Additions {
    result.keeps_to(budget, distinct_rules(order, given), added.rules)
  }

  // The budget is never overspent.
  claim result.pairs().size <= equations.size + budget.added_rules
  claim every cutoff: Size {
    if cutoff >= budget.rule_size and fit(order, given, cutoff) {
      fit(order, result.pairs(), cutoff)
    }
  } by {
    fit_if_none_heavier(order, given, cutoff)
  }

  // A heavy equation accounts for one heavy rule, and doesn't excuse any others.
  claim every cutoff: Size {
    if cutoff >= budget.rule_size {
      count_heavier(order, result.pairs(), cutoff) <= count_heavier(order, given, cutoff)
    }
  }

  claim terminates
  claim never panics

  pairs = pairs_of(equations)
  rules = distinct_rules(order, pairs)
  done = completion.run(order, rules, budget)
  proof {
    equivalence.same_if_turned(rules, pairs)
    equivalence.same_is_transitive(done.set.rules, rules, pairs)
  }

  match done.stop {
    none => :finished(Normalizer { set: done.set, order, equations: proof_only(pairs) })
    some(stop) => :unfinished(partial_of(order, done.set, stop))
  }
}

// Returns the lightest text that the equations make equal to this one, and of those the earliest.
pub fn Normalizer.normalize(self, text: Str) -> Text {
  claim symbols(result) == @form_of(symbols(text))

  // It's the simplest text that's equivalent to this one.
  claim are_equivalent(@equations, symbols(text), symbols(result))
  claim every other: Word {
    if are_equivalent(@equations, symbols(text), other) {
      not precedes(@order, other, symbols(result))
    }
  } by {
    @decides(symbols(text), other)
    normal_form.leads_to_normal(@order, @set.rules, other)
    if precedes(@order, other, symbols(result)) {
      ranks.simpler_has_lower_rank(@order, other, symbols(result))
    }
  }

  // Applying the rules in any other order ends there too.
  claim every ending: Word {
    if leads_to(@set.rules, symbols(text), ending) and is_reduced(@set.rules, ending) {
      ending == symbols(result)
    }
  } by {
    confluence.any_order_ends_alike(@order, @set.rules, symbols(text), ending)
  }

  claim terminates
  claim never panics

  form = @set.reduce(text.char_list())

  // The rules are complete, so the order that `reduce` chose gives the one normal form.
  proof {
    confluence.any_order_ends_alike(@order, @set.rules, symbols(text), form)
    normal_form.reduced_is_normal(@order, @set.rules, form)
    @decides(symbols(text), form)
  }

  text_of(form)
}

// Whether the equations make two texts equal.
pub fn Normalizer.are_equivalent(self, a: Str, b: Str) -> Bool {
  claim result == are_equivalent(@equations, symbols(a), symbols(b))

  proof @decides(symbols(a), symbols(b))
  @normalize(a) == @normalize(b)
}

// The rules, with the simplest `from` first. Another program can apply them in any order, and
// gets the normal form if it goes on until none applies.
pub fn Normalizer.rules(self) -> List<Rule> {
  claim rules_as_pairs(result) == @set.rules
    and are_rules(@order, @set.rules)
    and are_simplified(@order, @set.rules)

  rules_of(@set.rules)
}

// Reads each row as "this should become that", and lists those whose first string doesn't normalize
// to exactly the second. Their positions count from 0.
pub fn Normalizer.mismatches(self, rows: [(Str, Str)]) -> List<Mismatch> {
  claim @lists_mismatches(rows, result)

  var found = List<Mismatch>()
  for position, (from, to) in rows {
    form = @normalize(from)
    if form != to { found.push(Mismatch { position, from, to, form }) }
  }

  found
}

// Returns the order and the rules as one JSON object, with no spacing outside its strings.
pub fn Normalizer.save(self) -> Text {
  claim any saved: Saved { json.spells(result, saved) and saved.is_of(self) }
  claim terminates
  claim never panics

  json.encode(Saved {
    alphabet: alphabet_of(@order),
    // allow(slow-guard): the loop is over one character.
    weights: weight_list_of(@order).map(((symbol, given)) => (Character("{symbol}"), given)),
    rules: @set.rules.map(rule => (text_of(rule.left), text_of(rule.right))),
  })
}

// Returns a normalizer with just the order and the rules of a saved text, which may have been
// edited.
pub fn load(text: [u8]) -> Normalizer fails LoadError {
  claim if succeeds {
    any saved: Saved {
      json.means_strictly(json.unmarked(text), saved) and saved.gives(result)
    }
  }

  claim terminates
  claim never panics

  saved = json.decode_strict<Saved>(text) catch e { fail LoadError.malformed(e) }
  weights = saved.weight_list()
  order = Order.new(saved.alphabet, weights) catch e { fail LoadError.bad_order(e) }
  normalizer = checked(order, saved.pairs())
  prove saved.weights.map(entry => (symbols(entry.0)[0], entry.1)) == weights
  normalizer
}

internal fn Saved.weight_list(self) -> List<(Char, Int)> {
  claim @has_weights(result)

  @weights.map(((character, given)) => (character.char_list()[0], given))
}

internal fn Saved.pairs(self) -> List<Pair> {
  claim @has_rules(result)

  pairs_of(@rules.map(((from, to)) => (from[..], to[..])))
}

// Makes a normalizer of rules that are finished already. That takes as long as completion's last
// round, which finds nothing to add.
fn checked(order: Order, listed: [Pair]) -> Normalizer fails LoadError {
  claim if succeeds {
    result.order == order and result.equations == listed and are_same(result.set.rules, listed)
  }

  claim if fails error { error.is_true_of(order, listed) }
  claim if is_complete(order, listed) and are_simplified(order, listed) {
    succeeds and result.set.rules == listed
  }

  claim terminates
  claim never panics

  if listed.first_where(rule => not is_simpler(order, rule.right, rule.left)) is some(rule) {
    fail LoadError.not_simpler(rule_of(rule))
  }

  rules = distinct_rules(order, listed)
  prove are_same(rules, listed)
  proof {
    equivalence.same_if_turned(rules, listed)
    if are_simplified(order, listed) { simplified_rules.are_listed_once(order, listed, rules) }
  }

  var set = loaded_rules.set_of(order, rules) catch rewritable {
    fail LoadError.rewritable(rule_of(rewritable.rule), rule_of(rewritable.by))
  }

  if search.first_conflict(edit set) is some(conflict) {
    fail LoadError.unresolved(overlap_of(set, conflict))
  }

  Normalizer { set, order, equations: proof_only(listed) }
}

internal fn pairs_of(equations: [(Str, Str)]) -> List<Pair> {
  claim result.size == equations.size
  claim every at, pair in result {
    pair.left == symbols(equations[at].0) and pair.right == symbols(equations[at].1)
  }

  equations.map(((a, b)) => Pair { left: a.char_list(), right: b.char_list() })
}

fn rules_of(pairs: [Pair]) -> List<Rule> {
  claim rules_as_pairs(result) == pairs

  pairs.map(rule_of)
}

fn rule_of(pair: Pair) -> Rule {
  claim result.pair() == pair

  Rule { from: text_of(pair.left), to: text_of(pair.right) }
}

fn partial_of(order: Order, set: RuleSet, stop: completion.Stop) -> Partial {
  proved require stop.conflict.is_real(set.rules)
  claim rules_as_pairs(result.rules) == set.rules
    and result.limit == stop.limit
    and result.order == order
  claim result.overlap.is_unresolved(set.rules)
  claim result.overlap.rule_size(order)
    == max(weight(order, stop.conflict.first_form), weight(order, stop.conflict.second_form))

  overlap = overlap_of(set, stop.conflict)
  Partial { rules: rules_of(set.rules), overlap, limit: stop.limit, order }
}

fn overlap_of(set: RuleSet, conflict: Conflict) -> Overlap {
  proved require conflict.is_real(set.rules)
  claim result.is_unresolved(set.rules)
  claim symbols(result.first_form) == conflict.first_form
    and symbols(result.second_form) == conflict.second_form

  Overlap {
    text: text_of(conflict.overlap.word(set)),
    first: rule_of(set.rules[conflict.overlap.first]),
    first_form: text_of(conflict.first_form),
    second: rule_of(set.rules[conflict.overlap.second]),
    second_form: text_of(conflict.second_form),
  }
}

Rule is Shown {
  fn text(self) -> Text { "{quoted(@from)} -> {quoted(@to)}" }
}

Overlap is Shown {
  fn text(self) -> Text {
    "{quoted(@text)} becomes {quoted(@first_form)} by {@first}, "
      + "but {quoted(@second_form)} by {@second}"
  }
}

Mismatch is Shown {
  fn text(self) -> Text {
    "row {@position}: {quoted(@from)} becomes {quoted(@form)}, not {quoted(@to)}"
  }
}

LoadError is Shown {
  fn text(self) -> Text {
    match self {
      :malformed(e) => "the text isn't a saved normalizer: {e.public_message()}"
      :bad_order(e) => "in the order, {e}"
      :not_simpler(rule) => "the rule {rule} doesn't make a text simpler"
      :rewritable(rule, by) => "a side of the rule {rule} can be rewritten by {by}"
      :unresolved(overlap) => "the rules disagree: {overlap}"
    }
  }
}

// Cleanup tables are often about quotes and line breaks, so those have to be escaped to be seen.
fn quoted(text: Text) -> Text { json.encode(text) }

// The claims above are written in terms of these definitions, which are never compiled.

internal spec fn Rule.pair(self) -> Pair { Pair { left: symbols(@from), right: symbols(@to) } }

internal spec fn rules_as_pairs(rules: [Rule]) -> [Pair] { rules.map(rule => rule.pair()) }

internal spec fn Outcome.pairs(self) -> [Pair] {
  match self {
    :finished(normalizer) => normalizer.set.rules
    :unfinished(partial) => rules_as_pairs(partial.rules)
  }
}

internal spec fn Outcome.order(self) -> Order {
  match self {
    :finished(normalizer) => normalizer.order
    :unfinished(partial) => partial.order
  }
}

// It has the normalizer's alphabet, weights and rules, each in turn.
internal spec fn Saved.is_of(self, normalizer: Normalizer) -> Bool {
  @alphabet == alphabet_of(normalizer.order)
    and @has_weights(weight_list_of(normalizer.order))
    and @has_rules(normalizer.set.rules)
}

// The normalizer has this alphabet, and these weights and rules in some sequence. The rules are its
// equations too.
internal spec fn Saved.gives(self, normalizer: Normalizer) -> Bool {
  @alphabet == alphabet_of(normalizer.order)
    and is_permutation(
      @weights.map(entry => (symbols(entry.0)[0], entry.1)),
      weight_list_of(normalizer.order),
    )
    and @has_rules(normalizer.equations)
    and are_same(normalizer.set.rules, normalizer.equations)
}

internal spec fn Saved.has_weights(self, weights: [(Char, Int)]) -> Bool {
  @weights.size == weights.size and every at, (character, given) in @weights {
    symbols(character) == [weights[at].0] and given == weights[at].1
  }
}

internal spec fn Saved.has_rules(self, rules: [Pair]) -> Bool {
  @rules.size == rules.size and every at, (from, to) in @rules {
    symbols(from) == rules[at].left and symbols(to) == rules[at].right
  }
}

// Each list has all of the other's rules, the same way around.
internal spec fn are_same(rules: [Pair], others: [Pair]) -> Bool {
  (every rule in rules { others.has(rule) }) and every other in others { rules.has(other) }
}

spec data Listing { rules: List<Pair> }

// The error shows something that really is wrong with these rules.
internal spec fn LoadError.is_true_of(self, order: Order, listed: [Pair]) -> Bool {
  match self {
    :malformed(_) | :bad_order(_) => false
    :not_simpler(rule) =>
      listed.has(rule.pair()) and not precedes(order, symbols(rule.to), symbols(rule.from))
    :rewritable(rule, by) => Rewritable { rule: rule.pair(), by: by.pair() }.is_real(listed)
    :unresolved(overlap) => any tried: Listing {
      are_same(tried.rules, listed) and overlap.is_unresolved(tried.rules)
    }
  }
}

spec data Additions { rules: List<Pair> }

// Each added rule was a gain, they're all within the budget, and completion only gave up if the
// overlap's rule would break the limit that it names.
internal spec fn Outcome.keeps_to(self, budget: Budget, equations: [Pair], added: [Pair]) -> Bool {
  are_gains(added, equations, @pairs())
    and added.size <= budget.added_rules
    and fit(@order(), added, budget.rule_size)
    and match self {
      :finished(_) => true
      :unfinished(partial) => match partial.limit {
        :added_rules => added.size == budget.added_rules
        :rule_size => added.size < budget.added_rules
          and partial.overlap.rule_size(partial.order) > budget.rule_size
      }
    }
}

internal spec fn Normalizer.form_of(self, word: [Char]) -> [Char] {
  normal(@order, @set.rules, word)
}

// The list has just the rows that get another form than they ask for, once each and in turn.
spec fn Normalizer.lists_mismatches(self, rows: [(Str, Str)], found: [Mismatch]) -> Bool {
  found.strictly_sorted((a, b) => a.position < b.position)
    and (every listed in found {
      rows.get(listed.position) is some((from, to))
        and listed.from == from
        and listed.to == to
        and symbols(listed.form) == @form_of(symbols(from))
        and listed.form != to
    })
    and every position, (from, to) in rows {
      @form_of(symbols(from)) == symbols(to) or any listed in found { listed.position == position }
    }
}

// The two rules apply to the text where they share a symbol, rewrite it differently, and lead to
// different forms that no rule applies to.
internal spec fn Overlap.is_unresolved(self, rules: [Pair]) -> Bool {
  @first_form != @second_form
    and is_reduced(rules, symbols(@first_form))
    and is_reduced(rules, symbols(@second_form))
    and rules.has(@first.pair())
    and rules.has(@second.pair())
    and any first: Step {
      any second: Step { @branches(rules, first, second) }
    }
}

// The weight of the heavier side of the rule that would settle the overlap.
spec fn Overlap.rule_size(self, order: Order) -> Int {
  max(weight(order, symbols(@first_form)), weight(order, symbols(@second_form)))
}

spec fn Overlap.branches(self, rules: [Pair], first: Step, second: Step) -> Bool {
  first.pair == @first.pair()
    and second.pair == @second.pair()
    and first.source() == symbols(@text)
    and second.source() == symbols(@text)
    and first.target() != second.target()
    and max(first.before.size, second.before.size) + max(first.after.size, second.after.size)
      < symbols(@text).size
    and leads_to(rules, first.target(), symbols(@first_form))
    and leads_to(rules, second.target(), symbols(@second_form))
}

internal proof fn Normalizer.decides(self, a: [Char], b: [Char]) {
  claim (@form_of(a) == @form_of(b)) == are_equivalent(@equations, a, b)

  confluence.normal_decides(@order, @set.rules, a, b)

  // What the equations make equal, so do the rules.
  if are_equivalent(@equations, a, b) { equivalence.is_inherited(@equations, @set.rules, a, b) }

  // And the rules make nothing else equal.
  if are_equivalent(@set.rules, a, b) { equivalence.is_inherited(@set.rules, @equations, a, b) }
}

internal proof fn Normalizer.has_same_rules(self, other: Normalizer) {
  require say_the_same(@equations, other.equations), @order == other.order
  claim @set.rules == other.set.rules

  uniqueness.rules_are_unique(@order, @set.rules, other.set.rules)
}
