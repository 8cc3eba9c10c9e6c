import ./samples { Letter, Sample, word_of }
import ./words { is_simpler }

fn equated(equations: [(Str, Str)]) -> RuleSet {
  var set = RuleSet.new()
  for (a, b) in equations { set.equate(a.char_list(), b.char_list()) }
  set
}

fn reduced(set: RuleSet, text: Str) -> Text { Text.from_chars(set.reduce(text.char_list())) }

test "a replacement can start a new match on either side" {
  expect reduced(equated([("()", "")]), "((()))(") == "("
  expect reduced(equated([("ab", "ba")]), "bbabaa") == "aaabbb"
}

test "an equation that the rules already settle adds nothing" {
  expect equated([("aa", "a"), ("aaa", "a"), ("b", "b")]).rules.size == 1
}

test "a reduced word has no left side in it" (equations: [(Sample, Sample)], text: [Letter]) {
  var set = RuleSet.new()
  for (a, b) in equations { set.equate(word_of(a), word_of(b)) }

  form = set.reduce(word_of(text))
  expect not is_simpler(word_of(text), form)
  expect not set.rules.any(rule => Text.from_chars(form).contains(Text.from_chars(rule.left)))
}
