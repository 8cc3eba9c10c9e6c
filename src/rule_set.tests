import ./ordering { is_simpler }
import ./samples {
  Letter, Sample, equated, pairs_from, pairs_of, plain, spelled, weighted, word_of,
}

fn reduced(set: RuleSet, text: Str) -> Text { Text.from_chars(set.reduce(text.char_list())) }

test "a replacement can start a new match on either side" {
  expect reduced(equated(pairs_from([("()", "")])), "((()))(") == "("
  expect reduced(equated(pairs_from([("ab", "ba")])), "bbabaa") == "aaabbb"
}

test "a replacement may be longer than what it replaces" (text: [Letter]) {
  set = equated(pairs_from([("a", "bb"), ("b", "cc")]), weighted())
  expect reduced(set, spelled(text)) == spelled(text).replace("a", "bb").replace("b", "cc")
}

test "a longer replacement can start a new match on either side" {
  set = equated(pairs_from([("a", "xy"), ("(x", ""), ("y)", "")]), weighted())
  expect reduced(set, "a((a)a(a))a") == "xyxy"
}

test "an equation that the rules already settle adds nothing" {
  expect equated(pairs_from([("aa", "a"), ("aaa", "a"), ("b", "b")])).rules.size == 1
}

test "a reduced word has no left side in it" (equations: [(Sample, Sample)], text: [Letter]) {
  order = each(plain, weighted())
  set = equated(pairs_of(equations), order)
  form = set.reduce(word_of(text))
  expect not is_simpler(order, word_of(text), form)
  expect not set.rules.any(rule => Text.from_chars(form).contains(Text.from_chars(rule.left)))
}

test "equating counts the rewrites of both sides, whether or not it adds a rule" {
  var set = equated(pairs_from([("aa", "a")]))
  [same, different] = pairs_from([("aaa", "aa"), ("aab", "c")]) else panic("there are two")
  expect set.equate(plain, same) == Equated { is_added: false, rewrites: 3 }
  expect set.equate(plain, different) == Equated { is_added: true, rewrites: 1 }
}
