test "it holds what a Map would" (entries: [(Char, Int)], other: Char) {
  var numbers = SymbolTable.new(), expected = Map<Char, Int>()
  for (symbol, number) in entries {
    numbers.set(symbol, number)
    expected[symbol] = number
  }

  expect numbers.is_empty() == entries.is_empty()
  expect numbers.get(other) == expected.get(other)
  for symbol, number in expected { expect numbers.get(symbol) == number }
}
