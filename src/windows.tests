import ./samples { Letter, Sample, spelled, word_of }

type Step = add(List<Letter>) | drop_oldest | find(Letter, Sample)

test "the rules that contain a word are those that a plain search finds" (steps: [Step]) {
  var windows = Windows.new(), rules = List<Pair?>()
  for step in steps {
    match step {
      :add(letters) => rules.push(Pair { left: word_of(letters), right: [] })
      :drop_oldest => if rules.find_where(rule => rule is not none) is some(at) { rules[at] = none }
      :find(first, rest) => {
        letters = [first] + rest
        var expected = List<Size>()
        for at, rule in rules {
          if rule is some(pair) and Text.from_chars(pair.left).contains(spelled(letters)) {
            expected.push(at)
          }
        }

        expect windows.rules_containing(rules, word_of(letters)) == expected
      }
    }
  }
}

test "a word is found at each place in a side, whichever of its windows is the rarest" {
  rules: List<Pair?> =
    ["abcdefghijklm", "abcdexghijklm"].map(left => some(Pair { left: left.char_list(), right: [] }))
  side = "abcdefghijklm".char_list()
  var windows = Windows.new()
  for start in 0..side.size {
    for end in start + 1..=side.size {
      expected: List<Size> = if start <= 5 < end { [0] } else { [0, 1] }
      expect windows.rules_containing(rules, side[start..end]) == expected
    }
  }
}
