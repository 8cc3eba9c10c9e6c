import ./samples { Sample, pairs_from, pairs_of, plain, weighted }

test "simplifying goes on while a rule that changed can rewrite another" {
  set = simplify(plain, pairs_from([("", "a".repeat(35)), ("a".repeat(21), "")]))
  expect set.rules == pairs_from([("aaaaaaa", "")])
}

test "two rules for one left side become rules for the simplest word" {
  set = simplify(plain, pairs_from([("c", "b"), ("c", "a")]))
  expect set.rules == pairs_from([("b", "a"), ("c", "a")])
}

test "no simplified rule can rewrite a side of another" (equations: [(Sample, Sample)]) {
  rules = simplify(each(plain, weighted()), pairs_of(equations)).rules
  for i, rule in rules {
    left = Text.from_chars(rule.left)
    for j, other in rules {
      expect Text.from_chars(other.left).contains(left) == (i == j)
      expect not Text.from_chars(other.right).contains(left)
    }
  }
}

test "it doesn't matter how the equations are listed" (equations: [(Sample, Sample)]) {
  turned = equations.reversed().map(((left, right)) => (right, left))
  order = each(plain, weighted())
  expect simplify(order, pairs_of(turned)).rules == simplify(order, pairs_of(equations)).rules
}
