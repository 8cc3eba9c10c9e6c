// Compares the package with plain rewriting on texts, which tries every rule at every place. It
// uses only what a user can see, and shares no code with the package.
import canonical { Budget, Normalizer, Order, Outcome, Partial, Rule }
import json
import random

type Letter = a | b | c
type Side = List<Letter> where it.size <= 4
type Sample = List<Letter> where it.size <= 7
type Equations = List<(Side, Side)> where it.size <= 4

fn spelled(letters: [Letter]) -> Text { letters.map(letter => letter.name).join("") }

// Generated tables lean toward short and repeated sides, which seldom interfere. So each test also
// gets one of these, in which every length and letter is as likely as any other.
fn drawn(seed: u64) -> Equations {
  var rng = random.new(seed)
  List.filled_by(2 + rng.below(3), _ => (drawn_side(edit rng), drawn_side(edit rng)))
}

fn drawn_side(edit rng: random.Rng) -> Side {
  List.filled_by(rng.below(5), _ => Letter.all[rng.below(3)])
}

// The parts of an order, from which the tests work out for themselves which text is the simpler.
type Parts { alphabet: Text = "", weights: List<(Char, Int)> = [] }

// Either part has some of the letters, in any order, and may have one that no equation uses.
fn drawn_parts(seed: u64) -> Parts {
  var rng = random.new(seed ^ 1), letters = "abcd".char_list()
  rng.shuffle(edit letters)
  alphabet = Text.from_chars(letters[..rng.below(5)])
  rng.shuffle(edit letters)
  Parts { alphabet, weights: letters[..rng.below(5)].map(letter => (letter, 1 + rng.below(3))) }
}

fn Parts.order(self) -> Order {
  Order(@alphabet, @weights) catch e { panic("{e}") }
}

fn Parts.weight(self, text: Str) -> Int {
  text.char_list().sum(letter => @weights.first_where(entry => entry.0 == letter)?.1 else 1)
}

// A simpler text has a lower key.
fn Parts.key(self, text: Str) -> (Int, List<(Int, Char)>) {
  listed = @alphabet.char_list()
  (@weight(text), text.char_list().map(letter => (listed.find(letter) else listed.size, letter)))
}

fn completed(
  equations: [(Side, Side)],
  parts: Parts,
  added_rules: Size = 30,
  rule_size: Size = 8,
) -> Outcome {
  texts = equations.map(((a, b)) => (spelled(a), spelled(b)))
  canonical.complete(
    texts.map(((a, b)) => (a[..], b[..])),
    Budget { added_rules, rule_size },
    parts.order(),
  )
}

// Each text that replacing one `from` gives.
fn replacements(text: Str, from: Str, to: Str) -> List<Text> {
  var results = List<Text>()
  for at in 0..=text.size {
    if text[at..].strip_prefix(from) is some(rest) { results.push("{text[..at]}{to}{rest}") }
  }

  results
}

// Each text at which rewriting can come to a stop, over all orders.
fn endings(rules: [Rule], start: Str) -> Set<Text> {
  var seen = Set<Text>(), pending: List<Text> = [start], found = Set<Text>()
  while pending.pop() is some(text) {
    if seen.has(text) { continue }
    seen.add(text)
    next = rules.flat_map(rule => replacements(text, rule.from, rule.to))
    if next.is_empty() { found.add(text) }
    pending.append(next)
  }

  found
}

fn rules_of(outcome: Outcome) -> List<Rule> {
  match outcome {
    :finished(normalizer) => normalizer.rules()
    :unfinished(partial) => partial.rules
  }
}

test "every rule points toward the simpler side" (generated: Equations, seed: u64) {
  parts = each(Parts {}, drawn_parts(seed))
  equations = each(generated, drawn(seed))
  for rule in rules_of(completed(equations, parts)) {
    expect parts.key(rule.to) < parts.key(rule.from)
  }
}

test "the simplest left side is listed first" (generated: Equations, seed: u64) {
  parts = each(Parts {}, drawn_parts(seed))
  equations = each(generated, drawn(seed))
  expect rules_of(completed(equations, parts)).map(rule => parts.key(rule.from)).is_sorted()
}

test "an order says which text is the simpler" (seed: u64, a: Sample, b: Sample) {
  parts = each(Parts {}, drawn_parts(seed))
  expect parts.order().is_simpler(spelled(a), spelled(b))
    == (parts.key(spelled(a)) < parts.key(spelled(b)))
}

// All that a user can see of an outcome: its rules, and for an unfinished one its limit and
// overlap.
fn seen(outcome: Outcome) -> (List<Rule>, Partial?) {
  (rules_of(outcome), if outcome is :unfinished(partial) { partial } else { none })
}

// Lists each equation up to three times, either way around, among some that say nothing.
fn relisted(equations: Equations, seed: u64) -> List<(Side, Side)> {
  var rng = random.new(seed), listed = List<(Side, Side)>()
  for (a, b) in equations {
    for _ in 0..=rng.below(3) {
      listed.push(if rng.below(2) == 0 { (a, b) } else { (b, a) })
    }

    if rng.below(3) == 0 { listed.push((a, a)) }
  }

  rng.shuffle(edit listed)
  listed
}

// A tight budget shows differences on the way that a finished completion would hide.
test "it doesn't matter how the equations are listed" (generated: Equations, seed: u64) {
  parts = each(Parts {}, drawn_parts(seed))
  equations = each(generated, drawn(seed))
  turned = equations.reversed().map(((a, b)) => (b, a))
  for (added_rules, rule_size) in [(0, 8), (1, 8), (3, 8), (30, 2), (30, 8)] {
    expected = seen(completed(equations, parts, added_rules, rule_size))
    for listed in [turned, equations + equations, relisted(equations, ~seed)] {
      expect seen(completed(listed, parts, added_rules, rule_size)) == expected
    }
  }
}

test "every order of rewriting ends at the normal form" (
  generated: Equations,
  seed: u64,
  sample: Sample,
) {
  parts = each(Parts {}, drawn_parts(seed))
  equations = each(generated, drawn(seed))
  :finished(normalizer) = completed(equations, parts) else return
  text = spelled(sample)
  expect endings(normalizer.rules(), text).keys() == [normalizer.normalize(text)]
}

// Some of the texts that the equations make equal to this one, with the nearest first.
fn equals(equations: [(Side, Side)], start: Str) -> List<Text> {
  var found: List<Text> = [start], at = 0
  while at < found.size and found.size < 100 {
    for (a, b) in equations {
      next = replacements(found[at], spelled(a), spelled(b))
        + replacements(found[at], spelled(b), spelled(a))
      for text in next { found.push_unique(text) }
    }

    at += 1
  }

  found
}

test "no equal text is simpler than the normal form" (
  generated: Equations,
  seed: u64,
  sample: Sample,
) {
  parts = each(Parts {}, drawn_parts(seed))
  equations = each(generated, drawn(seed))
  :finished(normalizer) = completed(equations, parts) else return
  form = normalizer.normalize(spelled(sample))
  for text in equals(equations, spelled(sample)) {
    expect normalizer.normalize(text) == form and parts.key(form) <= parts.key(text)
  }
}

test "an order has no say in which texts are equal" (generated: Equations, seed: u64) {
  parts = each(Parts {}, drawn_parts(seed))
  equations = each(generated, drawn(seed))
  :finished(one) = completed(equations, parts) else return
  :finished(other) = completed(equations, drawn_parts(~seed)) else return
  for rule in one.rules() { expect other.are_equivalent(rule.from, rule.to) }
  for rule in other.rules() { expect one.are_equivalent(rule.from, rule.to) }
}

test "an equation holds in any context" (
  generated: Equations,
  seed: u64,
  before: Sample,
  after: Sample,
) {
  parts = each(Parts {}, drawn_parts(seed))
  equations = each(generated, drawn(seed))
  :finished(normalizer) = completed(equations, parts) else return
  for (a, b) in equations {
    expect normalizer.are_equivalent(spelled(before + a + after), spelled(before + b + after))
  }
}

// Each letter stands for a function on three points, and a text for those applied in turn. If that
// satisfies the equations, it has to satisfy all that follows from them.
type Point = Int where 0 <= it < 3
type Meaning = [[Point; 3]; 3]

fn effect(meaning: Meaning, text: Str) -> List<Point> {
  var points: List<Point> = [0, 1, 2]
  for byte in text.bytes { points = points.map(point => meaning[byte - 'a'][point]) }
  points
}

test "no rule equates more than the equations do" (
  generated: Equations,
  seed: u64,
  meaning: Meaning,
) {
  parts = each(Parts {}, drawn_parts(seed))
  candidates = each(generated, drawn(seed))
  equations =
    candidates.filter(((a, b)) => effect(meaning, spelled(a)) == effect(meaning, spelled(b)))
  for rule in rules_of(completed(equations, parts)) {
    expect effect(meaning, rule.from) == effect(meaning, rule.to)
  }
}

test "a reported overlap really has both forms" (generated: Equations, seed: u64) {
  parts = each(Parts {}, drawn_parts(seed))
  equations = each(generated, drawn(seed))
  :unfinished(partial) = completed(equations, parts, each(0, 1, 5)) else return
  overlap = partial.overlap
  expect overlap.first_form != overlap.second_form
  for (rule, form) in [(overlap.first, overlap.first_form), (overlap.second, overlap.second_form)] {
    expect partial.rules.has(rule)
    starts = replacements(overlap.text, rule.from, rule.to)
    expect starts.any(start => endings(partial.rules, start).has(form))
  }
}

test "if the size limit is named, no number of rules would help" (generated: Equations, seed: u64) {
  parts = each(Parts {}, drawn_parts(seed))
  equations = each(generated, drawn(seed))
  (added_rules, rule_size) = each((0, 0), (1, 8), (3, 3), (30, 2))
  :unfinished(partial) = completed(equations, parts, added_rules, rule_size) else return
  if partial.limit != :rule_size { return }
  expect max(parts.weight(partial.overlap.first_form), parts.weight(partial.overlap.second_form))
    > rule_size
  expect seen(completed(equations, parts, 1000, rule_size)) == (partial.rules, partial)
}

fn carried_on(rules: [Rule], parts: Parts, budget: Budget) -> Outcome {
  canonical.complete(rules.map(rule => (rule.from, rule.to)), budget, parts.order())
}

test "carrying on from partial rules ends at the same rules" (generated: Equations, seed: u64) {
  parts = each(Parts {}, drawn_parts(seed))
  equations = each(generated, drawn(seed))
  :finished(normalizer) = completed(equations, parts) else return
  for (added_rules, rule_size) in [(0, 8), (1, 8), (3, 8), (30, 1), (30, 3)] {
    :unfinished(partial) = completed(equations, parts, added_rules, rule_size) else continue
    expect seen(carried_on(partial.rules, parts, Budget {})) == (normalizer.rules(), none)
  }
}

test "carrying on under another order ends at that order's rules" (
  generated: Equations,
  seed: u64,
) {
  parts = each(Parts {}, drawn_parts(seed))
  equations = each(generated, drawn(seed))
  :finished(direct) = completed(equations, parts) else return
  :unfinished(partial) = completed(equations, drawn_parts(~seed), each(0, 3)) else return
  :finished(resumed) =
    carried_on(partial.rules, parts, Budget { added_rules: 30, rule_size: 12 }) else return
  expect resumed.rules() == direct.rules()
}

test "carrying on one rule at a time gets there too" (generated: Equations, seed: u64) {
  parts = each(Parts {}, drawn_parts(seed))
  equations = each(generated, drawn(seed))
  :finished(normalizer) = completed(equations, parts) else return
  var outcome = completed(equations, parts, 0)
  for _ in 0..Budget {}.added_rules {
    :unfinished(partial) = outcome else break
    outcome = carried_on(partial.rules, parts, Budget { added_rules: 1 })
  }

  expect seen(outcome) == (normalizer.rules(), none)
}

test "with no budget, rules stay as they are" (generated: Equations, seed: u64) {
  parts = each(Parts {}, drawn_parts(seed))
  outcome = completed(each(generated, drawn(seed)), parts, each(1, 30))
  again = carried_on(rules_of(outcome), parts, Budget { added_rules: 0, rule_size: 0 })
  expect rules_of(again) == rules_of(outcome)
  expect (again is :finished(_)) == (outcome is :finished(_))
}

test "a normalizer is the same after it's saved and loaded" (
  generated: Equations,
  seed: u64,
  sample: Sample,
) {
  parts = each(Parts {}, drawn_parts(seed))
  :finished(normalizer) = completed(each(generated, drawn(seed)), parts) else return
  expect normalizer.save() == parts.saved(normalizer.rules())

  loaded = canonical.load(normalizer.save())
  expect loaded.order == parts.order() and loaded.rules() == normalizer.rules()
  expect loaded.normalize(spelled(sample)) == normalizer.normalize(spelled(sample))
}

// The letters need no escapes.
fn Parts.saved(self, rules: [Rule]) -> Text {
  weights = @weights.sorted().map(((letter, weight)) => "[\"{letter}\",{weight}]").join(",")
  listed = rules.map(rule => "[\"{rule.from}\",\"{rule.to}\"]").join(",")
  "\{\"alphabet\":\"{@alphabet}\",\"weights\":[{weights}],\"rules\":[{listed}]}"
}

// Each text in which the end of one `from` is the start of another.
fn overlapping(rules: [Rule]) -> List<Text> {
  var texts = List<Text>()
  for first in rules {
    for second in rules {
      for shared in 1..second.from.size {
        if first.from.ends_with(second.from[..shared]) {
          texts.push(first.from + second.from[shared..])
        }
      }
    }
  }

  texts
}

fn can_rewrite(by: Rule, rule: Rule) -> Bool {
  rule.to.contains(by.from) or (by != rule and rule.from.contains(by.from))
}

// The edits add a rule, drop one, change the order or change nothing, and then shuffle the rules.
test "an edited text is loaded just if a normalizer could have its rules" (
  generated: Equations,
  seed: u64,
  sample: Sample,
) {
  var parts = each(Parts {}, drawn_parts(seed)), rng = random.new(~seed)
  var rules = rules_of(completed(each(generated, drawn(seed)), parts, each(0, 10), 6))
  match each(0..4) {
    0 => rules.push(Rule { from: spelled(drawn_side(edit rng)), to: spelled(drawn_side(edit rng)) })
    1 => if not rules.is_empty() { rules.remove(rng.below(rules.size)) }
    2 => parts = drawn_parts(~seed)
    else => {}
  }

  rng.shuffle(edit rules)
  all_simplify = rules.all(rule => parts.key(rule.to) < parts.key(rule.from))
  are_simplified = rules.all(rule => not rules.any(by => can_rewrite(by, rule)))
  loaded = canonical.load(json.pretty(parts.saved(rules))) catch e {
    expect match e {
      :not_simpler(rule) => rules.has(rule) and parts.key(rule.to) >= parts.key(rule.from)
      :rewritable(rule, by) =>
        all_simplify and rules.has(rule) and rules.has(by) and can_rewrite(by, rule)
      :unresolved(overlap) => all_simplify
        and are_simplified
        and overlap.first_form != overlap.second_form
        and endings(rules, overlap.text).has_all(Set.of([overlap.first_form, overlap.second_form]))
      :malformed(_) | :bad_order(_) => false
    }

    return
  }

  expect all_simplify and are_simplified and loaded.order == parts.order()
  expect loaded.rules() == Set.of(rules).keys().sorted_by(rule => parts.key(rule.from))
  for text in overlapping(rules) + [spelled(sample)] {
    expect endings(rules, text).keys() == [loaded.normalize(text)]
  }
}

// Counts the different elements that the letters generate. It stops after 1000, since wrong rules
// could give elements without end.
fn element_count(normalizer: Normalizer, letters: Str) -> Int {
  var seen = Set<Text>(), pending: List<Text> = [""]
  while seen.size <= 1000 and pending.pop() is some(text) {
    if seen.has(text) { continue }
    seen.add(text)
    for letter in letters.chars { pending.push(normalizer.normalize("{text}{letter}")) }
  }

  seen.size
}

fn group_order(equations: [(Str, Str)], letters: Str) -> Int? {
  :finished(normalizer) = canonical.complete(equations) else return none
  element_count(normalizer, letters)
}

test "well-known groups have one normal form for each of their elements" {
  quaternions = [("iiii", ""), ("ii", "jj"), ("iji", "j")]
  expect group_order(quaternions, "ij") == 8

  icosahedron = [("aa", ""), ("bbb", ""), ("ababababab", "")]
  expect group_order(icosahedron, "ab") == 60

  hurwitz = [("aa", ""), ("bbb", ""), ("ababababababab", ""), ("ababbababbababbababb", "")]
  expect group_order(hurwitz, "ab") == 168

  // The Fibonacci group F(2, 5) has 11 elements. Nothing here equals the empty text, which is a
  // 12th.
  fibonacci = [("ab", "c"), ("bc", "d"), ("cd", "e"), ("de", "a"), ("ea", "b")]
  expect group_order(fibonacci, "abcde") == 12
}
