import ./samples { Sample, pairs_from, pairs_of, plain, weighted, word_of }
import ./simplifying { simplify }

test "simplified rules are taken just as they are" (samples: [(Sample, Sample)], text: Sample) {
  order = each(plain, weighted())
  simplified = simplify(order, pairs_of(samples))
  set = set_of(order, simplified.rules)
  expect set.rules == simplified.rules
  expect set.reduce(word_of(text)) == simplified.reduce(word_of(text))
}

test "rules aren't taken if one can rewrite any part of a side of another" {
  rules = pairs_from([
    ("ab", "x"),
    each(("ab", "y"), ("abc", ""), ("cab", ""), ("cabc", ""), ("zzz", "ab"), ("zzzz", "cabc")),
  ])
  _ = set_of(plain, rules) catch e {
    expect e == Rewritable { rule: rules[1], by: rules[0] }
    return
  }

  panic("the rules were taken")
}
