// Compares the package with plain rewriting on texts, which tries every rule at every place. It
// uses only what a user can see, and shares no code with the package.
import canonical { Budget, Normalizer, Outcome, Partial, Rule }

type Letter = a | b | c
type Side = List<Letter> where it.size <= 4
type Sample = List<Letter> where it.size <= 7
type Equations = List<(Side, Side)> where it.size <= 4

fn spelled(letters: [Letter]) -> Text { letters.map(letter => letter.name).join("") }

fn completed(equations: Equations, added_rules: Size = 30) -> Outcome {
  texts = equations.map(((a, b)) => (spelled(a), spelled(b)))
  canonical.complete(texts.map(((a, b)) => (a[..], b[..])), Budget { added_rules, rule_size: 8 })
}

// Each text that replacing one `from` gives.
fn replacements(text: Str, from: Str, to: Str) -> List<Text> {
  var results = List<Text>()
  for at in 0..=text.size {
    if text[at..].strip_prefix(from) is some(rest) { results.push("{text[..at]}{to}{rest}") }
  }

  results
}

// Each text at which rewriting can come to a stop, over all orders.
fn endings(rules: [Rule], start: Str) -> Set<Text> {
  var seen = Set<Text>(), pending: List<Text> = [start], found = Set<Text>()
  while pending.pop() is some(text) {
    if seen.has(text) { continue }
    seen.add(text)
    next = rules.flat_map(rule => replacements(text, rule.from, rule.to))
    if next.is_empty() { found.add(text) }
    pending.append(next)
  }

  found
}

fn rules_of(outcome: Outcome) -> List<Rule> {
  match outcome {
    :finished(normalizer) => normalizer.rules()
    :unfinished(partial) => partial.rules
  }
}

test "every rule points toward the simpler side" (equations: Equations) {
  for rule in rules_of(completed(equations)) {
    expect (rule.to.size, rule.to) < (rule.from.size, rule.from)
  }
}

test "it doesn't matter how the equations are listed" (equations: Equations) {
  turned = equations.reversed().map(((a, b)) => (b, a))
  expect rules_of(completed(turned)) == rules_of(completed(equations))
}

test "every order of rewriting ends at the normal form" (equations: Equations, sample: Sample) {
  :finished(normalizer) = completed(equations) else return
  text = spelled(sample)
  expect endings(normalizer.rules(), text).keys() == [normalizer.normalize(text)]
}

test "an equation holds in any context" (equations: Equations, before: Sample, after: Sample) {
  :finished(normalizer) = completed(equations) else return
  for (a, b) in equations {
    expect normalizer.are_equivalent(spelled(before + a + after), spelled(before + b + after))
  }
}

// Each letter stands for a function on three points, and a text for those applied in turn. If that
// satisfies the equations, it has to satisfy all that follows from them.
type Point = Int where 0 <= it < 3
type Meaning = [[Point; 3]; 3]

fn effect(meaning: Meaning, text: Str) -> List<Point> {
  var points: List<Point> = [0, 1, 2]
  for byte in text.bytes { points = points.map(point => meaning[byte - 'a'][point]) }
  points
}

test "no rule equates more than the equations do" (candidates: Equations, meaning: Meaning) {
  equations =
    candidates.filter(((a, b)) => effect(meaning, spelled(a)) == effect(meaning, spelled(b)))
  for rule in rules_of(completed(equations)) {
    expect effect(meaning, rule.from) == effect(meaning, rule.to)
  }
}

test "a reported overlap really has both forms" (equations: Equations) {
  :unfinished(partial) = completed(equations, each(0, 1, 5)) else return
  overlap = partial.overlap
  expect overlap.first_form != overlap.second_form
  for (rule, form) in [(overlap.first, overlap.first_form), (overlap.second, overlap.second_form)] {
    expect partial.rules.has(rule)
    starts = replacements(overlap.text, rule.from, rule.to)
    expect starts.any(start => endings(partial.rules, start).has(form))
  }
}

// Counts the different elements that the letters generate.
fn element_count(normalizer: Normalizer, letters: Str) -> Int {
  var seen = Set<Text>(), pending: List<Text> = [""]
  while pending.pop() is some(text) {
    if seen.has(text) { continue }
    seen.add(text)
    for letter in letters.chars { pending.push(normalizer.normalize("{text}{letter}")) }
  }

  seen.size
}

fn group_order(equations: [(Str, Str)], letters: Str) -> Int? {
  :finished(normalizer) = canonical.complete(equations) else return none
  element_count(normalizer, letters)
}

test "well-known groups have one normal form for each of their elements" {
  quaternions = [("iiii", ""), ("ii", "jj"), ("iji", "j")]
  expect group_order(quaternions, "ij") == 8

  icosahedron = [("aa", ""), ("bbb", ""), ("ababababab", "")]
  expect group_order(icosahedron, "ab") == 60

  hurwitz = [("aa", ""), ("bbb", ""), ("ababababababab", ""), ("ababbababbababbababb", "")]
  expect group_order(hurwitz, "ab") == 168

  // The Fibonacci group F(2, 5) has 11 elements. Nothing here equals the empty text, which is a
  // 12th.
  fibonacci = [("ab", "c"), ("bc", "d"), ("cd", "e"), ("de", "a"), ("ea", "b")]
  expect group_order(fibonacci, "abcde") == 12
}
