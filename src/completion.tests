import ./samples { pairs_from }

test "a conflict gets a rule that reconciles it" {
  done = run(pairs_from([("ab", "x"), ("bc", "y")]), Budget {})
  expect done.stop is none and done.added_rules == 1
  expect done.set.rules == pairs_from([("ab", "x"), ("bc", "y"), ("xc", "ay")])
}

// This is the worked example in Wikipedia's article on the algorithm.
test "rules that become unnecessary are dropped" {
  done = run(pairs_from([("xxx", ""), ("yyy", ""), ("xyxyxy", "")]), Budget {})
  expect done.stop is none
  expect done.set.rules
    == pairs_from([("xxx", ""), ("yyy", ""), ("yxyx", "xxyy"), ("yyxx", "xyxy")])
}

test "a budget that's just enough finishes, and one less doesn't" {
  equations = pairs_from([("ab", "x"), ("bc", "y")])
  expect run(equations, Budget { added_rules: 1, rule_size: 2 }).stop is none
  expect run(equations, Budget { added_rules: 0, rule_size: 2 }).stop?.limit == :added_rules
  expect run(equations, Budget { added_rules: 0, rule_size: 0 }).stop?.limit == :added_rules
  expect run(equations, Budget { added_rules: 1, rule_size: 1 }).stop?.limit == :rule_size
}

test "equations with no conflict need no budget" {
  equations = pairs_from([("colour", "color"), ("  ", " "), ("   ", " ")])
  expect run(equations, Budget { added_rules: 0, rule_size: 0 }).stop is none
}

// No finite set of rules completes the braid relation.
test "an endless completion stops at whichever limit it meets first" {
  braid = pairs_from([("bab", "aba")])
  by_count = run(braid, Budget { added_rules: 5 })
  expect by_count.stop?.limit == :added_rules and by_count.set.rules.size == 6

  by_size = run(braid, Budget { rule_size: 12 })
  expect by_size.stop?.limit == :rule_size
  expect by_size.set.rules.map(rule => rule.left.size).max() == 12
}
