import ./ordering { is_simpler }
import ./samples {
  Letter, Sample, equated, pairs_from, pairs_of, plain, spelled, weighted, word_of,
}

fn reduced(set: RuleSet, text: Str) -> Text { Text.from_chars(set.reduce(text.char_list())) }

test "a replacement can start a new match on either side" {
  expect reduced(equated(pairs_from([("()", "")])), "((()))(") == "("
  expect reduced(equated(pairs_from([("ab", "ba")])), "bbabaa") == "aaabbb"
}

test "a replacement may be longer than what it replaces" (text: [Letter]) {
  set = equated(pairs_from([("a", "bb"), ("b", "cc")]), weighted())
  expect reduced(set, spelled(text)) == spelled(text).replace("a", "bb").replace("b", "cc")
}

test "a longer replacement can start a new match on either side" {
  set = equated(pairs_from([("a", "xy"), ("(x", ""), ("y)", "")]), weighted())
  expect reduced(set, "a((a)a(a))a") == "xyxy"
}

test "an equation that the rules already settle adds nothing" {
  expect equated(pairs_from([("aa", "a"), ("aaa", "a"), ("b", "b")])).rules.size == 1
}

test "a reduced word has no left side in it" (equations: [(Sample, Sample)], text: [Letter]) {
  order = each(plain, weighted())
  set = equated(pairs_of(equations), order)
  form = set.reduce(word_of(text))
  expect not is_simpler(order, word_of(text), form)
  expect not set.rules.any(rule => Text.from_chars(form).contains(Text.from_chars(rule.left)))
}

test "simplifying goes on while a rule that changed can rewrite another" {
  set = RuleSet.simplified(plain, pairs_from([("", "a".repeat(35)), ("a".repeat(21), "")]))
  expect set.rules == pairs_from([("aaaaaaa", "")])
}

test "two rules for one left side become rules for the simplest word" {
  set = RuleSet.simplified(plain, pairs_from([("c", "b"), ("c", "a")]))
  expect set.rules == pairs_from([("b", "a"), ("c", "a")])
}

test "no simplified rule can rewrite a side of another" (equations: [(Sample, Sample)]) {
  rules = RuleSet.simplified(each(plain, weighted()), pairs_of(equations)).rules
  for i, rule in rules {
    left = Text.from_chars(rule.left)
    for j, other in rules {
      expect Text.from_chars(other.left).contains(left) == (i == j)
      expect not Text.from_chars(other.right).contains(left)
    }
  }
}

test "it doesn't matter how the equations are listed" (equations: [(Sample, Sample)]) {
  turned = equations.reversed().map(((left, right)) => (right, left))
  order = each(plain, weighted())
  expect RuleSet.simplified(order, pairs_of(turned)).rules
    == RuleSet.simplified(order, pairs_of(equations)).rules
}
