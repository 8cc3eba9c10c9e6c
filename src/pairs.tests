test "an equation points the same way from either side" {
  rule = Pair { left: "colour".char_list(), right: "color".char_list() }
  expect oriented(rule.left, rule.right) == rule
  expect oriented(rule.right, rule.left) == rule
}

test "an equation of a word with itself needs no rule" (word: Word) {
  expect oriented(word, word) is none
}
