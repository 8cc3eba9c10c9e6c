import ./samples { Letter, Sample, pairs_from, pairs_of, word_of }
import ./words { is_simpler }

fn equated(equations: [(Str, Str)]) -> RuleSet {
  var set = RuleSet.new()
  for pair in pairs_from(equations) { _ = set.equate(pair) }
  set
}

fn reduced(set: RuleSet, text: Str) -> Text { Text.from_chars(set.reduce(text.char_list())) }

test "a replacement can start a new match on either side" {
  expect reduced(equated([("()", "")]), "((()))(") == "("
  expect reduced(equated([("ab", "ba")]), "bbabaa") == "aaabbb"
}

test "an equation that the rules already settle adds nothing" {
  expect equated([("aa", "a"), ("aaa", "a"), ("b", "b")]).rules.size == 1
}

test "a reduced word has no left side in it" (equations: [(Sample, Sample)], text: [Letter]) {
  var set = RuleSet.new()
  for pair in pairs_of(equations) { _ = set.equate(pair) }

  form = set.reduce(word_of(text))
  expect not is_simpler(word_of(text), form)
  expect not set.rules.any(rule => Text.from_chars(form).contains(Text.from_chars(rule.left)))
}

test "simplifying goes on while a rule that changed can rewrite another" {
  set = RuleSet.simplified(pairs_from([("", "a".repeat(35)), ("a".repeat(21), "")]))
  expect set.rules == pairs_from([("aaaaaaa", "")])
}

test "two rules for one left side become rules for the simplest word" {
  set = RuleSet.simplified(pairs_from([("c", "b"), ("c", "a")]))
  expect set.rules == pairs_from([("b", "a"), ("c", "a")])
}

test "no simplified rule can rewrite a side of another" (equations: [(Sample, Sample)]) {
  rules = RuleSet.simplified(pairs_of(equations)).rules
  for i, rule in rules {
    left = Text.from_chars(rule.left)
    for j, other in rules {
      expect Text.from_chars(other.left).contains(left) == (i == j)
      expect not Text.from_chars(other.right).contains(left)
    }
  }
}

test "it doesn't matter how the equations are listed" (equations: [(Sample, Sample)]) {
  turned = equations.reversed().map(((left, right)) => (right, left))
  expect RuleSet.simplified(pairs_of(turned)).rules == RuleSet.simplified(pairs_of(equations)).rules
}
