import ./tests/outcomes { finished, unfinished }

test "replacements that interfere are reconciled" {
  tidy = finished([("  ", " "), (" ,", ","), (", and", " &")])
  expect tidy.normalize("salt ,  and pepper") == "salt & pepper"
  expect tidy.are_equivalent("salt  & pepper", "salt, and pepper")
  expect not tidy.are_equivalent("salt & pepper", "salt and pepper")
}

test "with no equations, or only trivial ones, every text is its own form" (text: Text) {
  expect finished([]).normalize(text) == text
  expect finished([("", ""), ("a", "a")]).normalize(text) == text
}

test "a string can be equal to nothing" {
  expect finished([("", "-")]).normalize("-a--b-") == "ab"
  expect finished([("", "-")]).normalize("") == ""
}

test "a symbol is a character, however many bytes it takes" {
  expect finished([("...", "…"), ("🙂", ":)")]).normalize("so... :)") == "so… 🙂"
}

test "symbols are ordered by their code points" {
  expect finished([("a", "Z")]).normalize("a") == "Z"
  expect finished([("\u{FFFD}", "🙂")]).normalize("🙂") == "\u{FFFD}"
}

test "two spellings of an accent differ unless an equation joins them" {
  expect not finished([]).are_equivalent("\u{E9}", "e\u{301}")
  expect finished([("\u{E9}", "e\u{301}")]).normalize("cafe\u{301}") == "caf\u{E9}"
}

test "the rules point toward the simpler side, and are listed in order" {
  rules = finished([("color", "colour"), ("gray", "grey")]).rules()
  expect rules == [Rule { from: "grey", to: "gray" }, Rule { from: "colour", to: "color" }]
}

test "running out of budget shows the overlap that's left" {
  partial = unfinished([("ab", "x"), ("bc", "y")], Budget { added_rules: 0 })
  expect partial.limit == :added_rules
  expect partial.rules == [Rule { from: "ab", to: "x" }, Rule { from: "bc", to: "y" }]
  expect "{partial.overlap}" == `"abc" becomes "xc" by "ab" -> "x", but "ay" by "bc" -> "y"`
}

test "the default budget is 1000 rules of up to 100 characters" {
  expect Budget {} == Budget { added_rules: 1000, rule_size: 100 }
}

// These have six overlaps, and each needs a rule of its own.
test "all of the budget is spent before giving up" {
  equations = [("ax", "1"), ("bx", "2"), ("cx", "3"), ("xd", "4"), ("xe", "5")]
  for added_rules in 0..6 {
    partial = unfinished(equations, Budget { added_rules })
    expect partial.limit == :added_rules and partial.rules.size == 5 + added_rules
  }

  expect complete(equations, Budget { added_rules: 6 }) is :finished(_)
}

test "a larger budget can stop short where a smaller one finished" {
  equations = [("aabb", ""), ("cbba", ""), ("bab", "")]
  :finished(normalizer) =
    complete(equations, Budget { added_rules: 1 }) else panic("it didn't finish")
  partial = unfinished(equations, Budget { added_rules: 2 })
  expect finished(partial.rules.map(rule => (rule.from, rule.to))).rules() == normalizer.rules()
}

test "the limit on size can stop a table whose finished rules would fit" {
  equations = [("bb", "ba"), ("abb", "")]
  expect unfinished(equations, Budget { rule_size: 3 }).limit == :rule_size
  expect finished(equations).rules() == [Rule { from: "b", to: "a" }, Rule { from: "aaa", to: "" }]
}

test "a long equation doesn't raise the limit on added rules' size" {
  long = "z".repeat(40)
  budget = Budget { rule_size: 8 }
  alone = unfinished([("aba", "bab")], budget)
  beside = unfinished([("aba", "bab"), ("<{long}>", "")], budget)
  expect beside.limit == :rule_size and beside.overlap == alone.overlap
  expect beside.rules == alone.rules + [Rule { from: "<{long}>", to: "" }]
}

test "a rule can be unnecessary and still count" {
  equations = [("bb", ""), ("bc", ""), ("caac", "ccbc"), ("a", "cabc")]
  expect unfinished(equations, Budget { added_rules: 2 })
    == unfinished(equations, Budget { added_rules: 1 })
}

// If a repeat were kept, the first copy would rewrite it into the rule "c" -> "", at no cost.
test "a repeated equation doesn't settle an overlap" {
  budget = Budget { added_rules: 0 }
  once = unfinished([("bc", "b"), ("abc", "")], budget)
  expect unfinished([("bc", "b"), ("abc", ""), ("abc", "")], budget) == once
  expect unfinished([("", "abc"), ("bc", "b"), ("abc", "")], budget) == once
}

test "completion can carry on from partial rules" {
  equations = [("xxx", ""), ("yyy", ""), ("xyxyxy", "")]
  partial = unfinished(equations, Budget { added_rules: 1 })
  resumed = finished(partial.rules.map(rule => (rule.from, rule.to)))
  expect resumed.rules() == finished(equations).rules()
}

test "a rule's quotes and line breaks are escaped when it's shown" {
  expect "{Rule { from: "\r\n", to: "\"" }}" == `"\r\n" -> "\""`
}

test "an overlap's quotes and line breaks are escaped too" {
  partial = unfinished([("\"\n", "\t"), ("\n\"", "\r")], Budget { added_rules: 0 })
  expect "{partial.overlap}"
    == `"\"\n\"" becomes "\t\"" by "\"\n" -> "\t", but "\"\r" by "\n\"" -> "\r"`
}
