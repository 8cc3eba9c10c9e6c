// Compares the package with plain rewriting on texts, which tries every rule at every place. It
// uses only what a user can see, and shares no code with the package.
import canonical { Budget, Normalizer, Outcome, Partial, Rule }
import random

type Letter = a | b | c
type Side = List<Letter> where it.size <= 4
type Sample = List<Letter> where it.size <= 7
type Equations = List<(Side, Side)> where it.size <= 4

fn spelled(letters: [Letter]) -> Text { letters.map(letter => letter.name).join("") }

// Generated tables lean toward short and repeated sides, which seldom interfere. So each test also
// gets one of these, in which every length and letter is as likely as any other.
fn drawn(seed: u64) -> Equations {
  var rng = random.new(seed)
  List.filled_by(2 + rng.below(3), _ => (drawn_side(edit rng), drawn_side(edit rng)))
}

fn drawn_side(edit rng: random.Rng) -> Side {
  List.filled_by(rng.below(5), _ => Letter.all[rng.below(3)])
}

fn completed(equations: [(Side, Side)], added_rules: Size = 30, rule_size: Size = 8) -> Outcome {
  texts = equations.map(((a, b)) => (spelled(a), spelled(b)))
  canonical.complete(texts.map(((a, b)) => (a[..], b[..])), Budget { added_rules, rule_size })
}

// Each text that replacing one `from` gives.
fn replacements(text: Str, from: Str, to: Str) -> List<Text> {
  var results = List<Text>()
  for at in 0..=text.size {
    if text[at..].strip_prefix(from) is some(rest) { results.push("{text[..at]}{to}{rest}") }
  }

  results
}

// Each text at which rewriting can come to a stop, over all orders.
fn endings(rules: [Rule], start: Str) -> Set<Text> {
  var seen = Set<Text>(), pending: List<Text> = [start], found = Set<Text>()
  while pending.pop() is some(text) {
    if seen.has(text) { continue }
    seen.add(text)
    next = rules.flat_map(rule => replacements(text, rule.from, rule.to))
    if next.is_empty() { found.add(text) }
    pending.append(next)
  }

  found
}

fn rules_of(outcome: Outcome) -> List<Rule> {
  match outcome {
    :finished(normalizer) => normalizer.rules()
    :unfinished(partial) => partial.rules
  }
}

test "every rule points toward the simpler side" (generated: Equations, seed: u64) {
  equations = each(generated, drawn(seed))
  for rule in rules_of(completed(equations)) {
    expect (rule.to.size, rule.to) < (rule.from.size, rule.from)
  }
}

// All that a user can see of an outcome: its rules, and for an unfinished one its limit and
// overlap.
fn seen(outcome: Outcome) -> (List<Rule>, Partial?) {
  (rules_of(outcome), if outcome is :unfinished(partial) { partial } else { none })
}

// Lists each equation up to three times, either way around, among some that say nothing.
fn relisted(equations: Equations, seed: u64) -> List<(Side, Side)> {
  var rng = random.new(seed), listed = List<(Side, Side)>()
  for (a, b) in equations {
    for _ in 0..=rng.below(3) {
      listed.push(if rng.below(2) == 0 { (a, b) } else { (b, a) })
    }

    if rng.below(3) == 0 { listed.push((a, a)) }
  }

  rng.shuffle(edit listed)
  listed
}

// A tight budget shows differences on the way that a finished completion would hide.
test "it doesn't matter how the equations are listed" (generated: Equations, seed: u64) {
  equations = each(generated, drawn(seed))
  turned = equations.reversed().map(((a, b)) => (b, a))
  for (added_rules, rule_size) in [(0, 8), (1, 8), (3, 8), (30, 2), (30, 8)] {
    expected = seen(completed(equations, added_rules, rule_size))
    for listed in [turned, equations + equations, relisted(equations, ~seed)] {
      expect seen(completed(listed, added_rules, rule_size)) == expected
    }
  }
}

test "every order of rewriting ends at the normal form" (
  generated: Equations,
  seed: u64,
  sample: Sample,
) {
  equations = each(generated, drawn(seed))
  :finished(normalizer) = completed(equations) else return
  text = spelled(sample)
  expect endings(normalizer.rules(), text).keys() == [normalizer.normalize(text)]
}

test "an equation holds in any context" (
  generated: Equations,
  seed: u64,
  before: Sample,
  after: Sample,
) {
  equations = each(generated, drawn(seed))
  :finished(normalizer) = completed(equations) else return
  for (a, b) in equations {
    expect normalizer.are_equivalent(spelled(before + a + after), spelled(before + b + after))
  }
}

// Each letter stands for a function on three points, and a text for those applied in turn. If that
// satisfies the equations, it has to satisfy all that follows from them.
type Point = Int where 0 <= it < 3
type Meaning = [[Point; 3]; 3]

fn effect(meaning: Meaning, text: Str) -> List<Point> {
  var points: List<Point> = [0, 1, 2]
  for byte in text.bytes { points = points.map(point => meaning[byte - 'a'][point]) }
  points
}

test "no rule equates more than the equations do" (
  generated: Equations,
  seed: u64,
  meaning: Meaning,
) {
  candidates = each(generated, drawn(seed))
  equations =
    candidates.filter(((a, b)) => effect(meaning, spelled(a)) == effect(meaning, spelled(b)))
  for rule in rules_of(completed(equations)) {
    expect effect(meaning, rule.from) == effect(meaning, rule.to)
  }
}

test "a reported overlap really has both forms" (generated: Equations, seed: u64) {
  equations = each(generated, drawn(seed))
  :unfinished(partial) = completed(equations, each(0, 1, 5)) else return
  overlap = partial.overlap
  expect overlap.first_form != overlap.second_form
  for (rule, form) in [(overlap.first, overlap.first_form), (overlap.second, overlap.second_form)] {
    expect partial.rules.has(rule)
    starts = replacements(overlap.text, rule.from, rule.to)
    expect starts.any(start => endings(partial.rules, start).has(form))
  }
}

test "if the size limit is named, no number of rules would help" (generated: Equations, seed: u64) {
  equations = each(generated, drawn(seed))
  (added_rules, rule_size) = each((0, 0), (1, 8), (3, 3), (30, 2))
  :unfinished(partial) = completed(equations, added_rules, rule_size) else return
  if partial.limit != :rule_size { return }
  expect max(partial.overlap.first_form.size, partial.overlap.second_form.size) > rule_size
  expect seen(completed(equations, 1000, rule_size)) == (partial.rules, partial)
}

fn carried_on(rules: [Rule], budget: Budget) -> Outcome {
  canonical.complete(rules.map(rule => (rule.from, rule.to)), budget)
}

test "carrying on from partial rules ends at the same rules" (generated: Equations, seed: u64) {
  equations = each(generated, drawn(seed))
  :finished(normalizer) = completed(equations) else return
  for (added_rules, rule_size) in [(0, 8), (1, 8), (3, 8), (30, 1), (30, 3)] {
    :unfinished(partial) = completed(equations, added_rules, rule_size) else continue
    expect seen(carried_on(partial.rules, Budget {})) == (normalizer.rules(), none)
  }
}

test "carrying on one rule at a time gets there too" (generated: Equations, seed: u64) {
  equations = each(generated, drawn(seed))
  :finished(normalizer) = completed(equations) else return
  var outcome = completed(equations, 0)
  for _ in 0..Budget {}.added_rules {
    :unfinished(partial) = outcome else break
    outcome = carried_on(partial.rules, Budget { added_rules: 1 })
  }

  expect seen(outcome) == (normalizer.rules(), none)
}

test "with no budget, rules stay as they are" (generated: Equations, seed: u64) {
  outcome = completed(each(generated, drawn(seed)), each(1, 30))
  again = carried_on(rules_of(outcome), Budget { added_rules: 0, rule_size: 0 })
  expect rules_of(again) == rules_of(outcome)
  expect (again is :finished(_)) == (outcome is :finished(_))
}

// Counts the different elements that the letters generate. It stops after 1000, since wrong rules
// could give elements without end.
fn element_count(normalizer: Normalizer, letters: Str) -> Int {
  var seen = Set<Text>(), pending: List<Text> = [""]
  while seen.size <= 1000 and pending.pop() is some(text) {
    if seen.has(text) { continue }
    seen.add(text)
    for letter in letters.chars { pending.push(normalizer.normalize("{text}{letter}")) }
  }

  seen.size
}

fn group_order(equations: [(Str, Str)], letters: Str) -> Int? {
  :finished(normalizer) = canonical.complete(equations) else return none
  element_count(normalizer, letters)
}

test "well-known groups have one normal form for each of their elements" {
  quaternions = [("iiii", ""), ("ii", "jj"), ("iji", "j")]
  expect group_order(quaternions, "ij") == 8

  icosahedron = [("aa", ""), ("bbb", ""), ("ababababab", "")]
  expect group_order(icosahedron, "ab") == 60

  hurwitz = [("aa", ""), ("bbb", ""), ("ababababababab", ""), ("ababbababbababbababb", "")]
  expect group_order(hurwitz, "ab") == 168

  // The Fibonacci group F(2, 5) has 11 elements. Nothing here equals the empty text, which is a
  // 12th.
  fibonacci = [("ab", "c"), ("bc", "d"), ("cd", "e"), ("de", "a"), ("ea", "b")]
  expect group_order(fibonacci, "abcde") == 12
}
