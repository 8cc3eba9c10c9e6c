import ./samples { plain }

test "an equation points the same way from either side" {
  rule = Pair { left: "colour".char_list(), right: "color".char_list() }
  expect oriented(plain, rule.left, rule.right) == rule
  expect oriented(plain, rule.right, rule.left) == rule
}

test "an equation of a word with itself needs no rule" (word: Word) {
  expect oriented(plain, word, word) is none
}
