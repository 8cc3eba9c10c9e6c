// Examples of completion under an order, using only what a user can see.
import canonical { Budget, Mismatch, Order, Partial }
import ./outcomes { finished, listed, unfinished }

test "an alphabet chooses spaces over tabs, and small letters over capitals" {
  letters = "abcdefghijklmnopqrstuvwxyz"
  capitals = letters.upper_ascii()
  cases = List.filled_by(26, at => (capitals[at..at + 1], letters[at..at + 1]))
  equations = [("\t", " "), ("  ", " ")] + cases
  expect finished(equations, Order(" {letters}")).normalize("Hello \t World") == "hello world"

  :finished(unordered) = canonical.complete(equations) else panic("it didn't finish")
  expect unordered.normalize("Hello \t World") == "HELLO\tWORLD"
}

test "a weight lets a rule make a text longer" {
  equations = [("ß", "ss"), ("æ", "ae")]
  spelled_out = finished(equations, Order(weights: [('ß', 2), ('æ', 2)]))
  expect listed(spelled_out.rules()) == ["ß→ss", "æ→ae"]
  expect spelled_out.normalize("Straße classes æon") == "Strasse classes aeon"

  expect listed(finished(equations, Order("ß", [('ß', 2), ('æ', 2)])).rules())
    == ["ss→ß", "æ→ae", "sß→ßs"]
  expect listed(finished(equations, Order("ß", [('ß', 3), ('æ', 2)])).rules()) == ["æ→ae", "ß→ss"]
}

test "the order can decide whether completion ends" {
  equations = [("aA", ""), ("Aa", ""), ("bB", ""), ("Bb", ""), ("ab", "ba")]
  expect canonical.complete(equations) is :unfinished(_)

  normalizer = finished(equations, Order("aAbB"))
  expect listed(normalizer.rules())
    == ["aA→", "Aa→", "ba→ab", "bA→Ab", "bB→", "Ba→aB", "BA→AB", "Bb→"]
  expect normalizer.normalize("bAbaaB") == "ab"
}

test "completion can carry on under its own order, or under another" {
  order = Order(weights: [('a', 3), ('c', 3)])
  stopped = canonical.complete([("ab", "x"), ("bc", "y")], Budget { rule_size: 3 }, order)
  :unfinished(partial) = stopped else panic("it finished")
  expect partial.limit == :rule_size and partial.order == order
  expect listed(partial.rules) == ["ab→x", "bc→y"]
  expect "{partial.overlap}" == `"abc" becomes "xc" by "ab" -> "x", but "ay" by "bc" -> "y"`

  left_over = partial.rules.map(rule => (rule.from[..], rule.to[..]))
  same = finished(left_over, partial.order, Budget { rule_size: 4 })
  expect listed(same.rules()) == ["ab→x", "bc→y", "xc→ay"] and same.order == order

  other = finished(left_over, Order("x"), Budget { rule_size: 2 })
  expect listed(other.rules()) == ["ab→x", "ay→xc", "bc→y"] and other.order == Order("x")
  for normalizer in [same, other] {
    expect normalizer.are_equivalent("xc", "ay") and not normalizer.are_equivalent("x", "y")
  }
}

test "simplifying is free, even when it makes a rule longer" {
  normalizer = finished(
    [("a", "b".repeat(10)), ("b", "c".repeat(10))],
    Order("cba", [('a', 100), ('b', 10)]),
    Budget { added_rules: 0, rule_size: 0 },
  )
  expect listed(normalizer.rules()) == ["b→" + "c".repeat(10), "a→" + "c".repeat(100)]
  expect normalizer.normalize("ab") == "c".repeat(110)
}

test "checking a table finds what needs a weight" {
  rows = [("colour", "color"), ("organise", "organize"), ("ß", "ss"), ("licence", "license")]
  expect finished(rows, Order.empty()).mismatches(rows) == [
    Mismatch { position: 1, from: "organise", to: "organize", form: "organise" },
    Mismatch { position: 2, from: "ß", to: "ss", form: "ß" },
    Mismatch { position: 3, from: "licence", to: "license", form: "licence" },
  ]
  expect finished(rows, Order("zs", [('ß', 2)])).mismatches(rows).is_empty()
}

test "no order makes a text win over one that's left by taking characters out of it" {
  rows = [("color", "colour")]
  normalizer = finished(rows, Order("u", [('c', 100), ('o', 100), ('l', 100), ('r', 100)]))
  expect listed(normalizer.rules()) == ["colour→color"]
  expect normalizer.mismatches(rows)
    == [Mismatch { position: 0, from: "color", to: "colour", form: "color" }]
}

test "a row is listed unless it gets exactly its second string, and each time it's there" {
  normalizer = finished([("a", "b"), ("b", "c")], Order.empty())
  rows = [("c", "b"), ("c", "a"), ("b", "b"), ("", ""), ("c", "b"), ("\n", "")]
  expect normalizer.mismatches(rows).map(row => "{row}") == [
    `row 0: "c" becomes "a", not "b"`,
    `row 2: "b" becomes "a", not "b"`,
    `row 4: "c" becomes "a", not "b"`,
    `row 5: "\n" becomes "\n", not ""`,
  ]
  expect normalizer.mismatches([]).is_empty()
}

test "any code point may be in an order" {
  normalizer = finished([("\u{0}", "\u{10FFFF}"), ("a", "🙂")], Order("\u{10FFFF}🙂"))
  expect listed(normalizer.rules()) == ["\u{0}→\u{10FFFF}", "a→🙂"]
  expect normalizer.normalize("a\u{0}b\u{E000}") == "🙂\u{10FFFF}b\u{E000}"
}

test "a partial result that's built without an order has the empty one" {
  partial = unfinished([("ab", "x"), ("bc", "y")], Budget { added_rules: 0 })
  expect Partial { rules: partial.rules, overlap: partial.overlap, limit: partial.limit } == partial
}

test "a partial result can be a key" {
  (equations, budget) = ([("ab", "x"), ("bc", "y")], Budget { added_rules: 0 })
  expect Set.of([unfinished(equations, budget)]).has(unfinished(equations, budget))
}

const spelling = canonical.complete([("colour", "color")])

test "an outcome can be a constant" {
  expect spelling is :finished(normalizer) and normalizer.order == Order.empty()
}
