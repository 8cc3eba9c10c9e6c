fn comes_first(a: Str, b: Str) -> Bool { Order.empty().is_simpler(a, b) }

test "with no weights, a shorter word comes first, whatever its letters" {
  expect comes_first("z", "aa") and not comes_first("aa", "z")
  expect comes_first("", "a")
}

test "the first difference decides between words of one length" {
  expect comes_first("abz", "aca") and not comes_first("aca", "abz")
  expect comes_first("Z", "a")
}

test "length counts characters and not bytes" { expect comes_first("€", "ab") }

test "the alphabet comes as it's listed, ahead of the others in their numerical order" {
  order = Order.new("zb")
  expect order.is_simpler("z", "b") and order.is_simpler("b", "\u{0}")
  expect order.is_simpler("Z", "a") and order.is_simpler("a", "c")
  expect order.is_simpler("azc", "aba") and not order.is_simpler("aba", "azc")
}

test "weight decides first, and length has no say" {
  order = Order.new("ß", [('ß', 3), ('æ', 2)])
  expect order.is_simpler("ss", "ß") and not order.is_simpler("ß", "ss")
  expect order.is_simpler("ß", "sss") and not order.is_simpler("ß", "ß")
  expect order.is_simpler("ae", "æ") and order.is_simpler("æ", "ée")
}

test "of two different texts, exactly one is the simpler" (a: Text, b: Text) {
  order = each(Order.empty(), Order.new("ba", [('a', 2), ('c', 100)]))
  expect Int(order.is_simpler(a, b)) + Int(order.is_simpler(b, a)) == Int(a != b)
}

test "an order with neither part is the empty one" { expect Order.new() == Order.empty() }

test "a repeat in the alphabet is found before any problem with the weights" {
  expect Order.new("abcba") fails OrderError { character: 'b', reason: :repeated_in_alphabet }
  expect Order.new("abcba", [('x', 0)]) fails OrderError {
    character: 'b',
    reason: :repeated_in_alphabet,
  }
}

test "the first bad weight is the one that's reported" {
  expect Order.new(weights: [('x', 2), ('y', 0), ('x', 2)]) fails OrderError {
    character: 'y',
    reason: :weight_out_of_range,
  }
}

test "a second weight is a repeat, whatever the two are" {
  expect Order.new(weights: [('x', each(1, 2)), ('x', each(1, 2, 101))]) fails OrderError {
    character: 'x',
    reason: :repeated_weight,
  }
}

test "a weight is from 1 to 100" {
  expect Order.new(weights: [
    ('x', each(Int.min_value(), -1, 0, 101, Int.max_value())),
  ]) fails OrderError { character: 'x', reason: :weight_out_of_range }

  order = Order.new(weights: [('x', 1), ('y', 100)])
  expect order.is_simpler("x".repeat(100), "y") and order.is_simpler("y", "x".repeat(101))
}

test "a refusal shows its character, escaped, and its reason" {
  expect "{OrderError { character: '\t', reason: :repeated_in_alphabet }}"
    == `"\t" is twice in the alphabet`
  expect "{OrderError { character: 'ß', reason: :repeated_weight }}"
    == `"ß" is given a weight twice`
  expect "{OrderError { character: 'x', reason: :weight_out_of_range }}"
    == `"x" has a weight that isn't from 1 to 100`
}
