import ./pairs { as_rules, distinct_rules }
import ./samples { Sample, pairs_from, pairs_of, plain, weighted }

test "a rule that changes goes back to the earlier ones that it can rewrite" {
  calendars = [("B-", "A"), ("C-", "B"), ("b-", "a"), ("c-", "b"), ("c", "C")]
  rules = run(plain, pairs_from(calendars))
  expect distinct_rules(plain, rules)
    == pairs_from([("a", "A"), ("b", "B"), ("c", "C"), ("B-", "A"), ("C-", "B")])
}

// The proofs don't need this, but otherwise the passes that follow would be left with the work.
test "no rule is left that can rewrite another's left side" (equations: [(Sample, Sample)]) {
  order = each(plain, weighted())
  lefts = run(order, as_rules(order, pairs_of(equations))).map(rule => Text.from_chars(rule.left))
  for i, left in lefts {
    for j, other in lefts { expect other.contains(left) == (i == j) }
  }
}

test "a word that follows a chain of rules halves it" {
  var work = Worklist.new(plain)
  for rule in pairs_from([("e", "d"), ("d", "c"), ("c", "b"), ("b", "a")]) {
    work.add(plain, rule, moves: 0)
  }

  expect work.reduce(['e']) == ['a']
  expect work.slots.filter_map(slot => slot.rule)
    == pairs_from([("e", "c"), ("d", "b"), ("c", "a"), ("b", "a")])
}
