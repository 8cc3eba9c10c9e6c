fn comes_first(a: Str, b: Str) -> Bool { is_simpler(a.char_list(), b.char_list()) }

test "a shorter word comes first, whatever its letters" {
  expect comes_first("z", "aa") and not comes_first("aa", "z")
  expect comes_first("", "a")
}

test "the first difference decides between words of one length" {
  expect comes_first("abz", "aca") and not comes_first("aca", "abz")
  expect comes_first("Z", "a")
}

test "length counts characters and not bytes" { expect comes_first("€", "ab") }

test "of two different words, exactly one is the simpler" (a: Word, b: Word) {
  expect Int(is_simpler(a, b)) + Int(is_simpler(b, a)) == Int(a != b)
}
