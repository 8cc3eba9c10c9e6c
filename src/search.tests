import ./pairs { Pair }
import ./samples { pairs_from }

fn overlap_words(edit search: Search, set: RuleSet) -> List<Text> {
  search.next(set).map(conflict => Text.from_chars(conflict.overlap.word(set)))
}

test "short conflicts come first, and one that was left open is found again" {
  set = RuleSet.simplified(pairs_from([("ab", "x"), ("bc", "y"), ("bdd", "z")]))
  var search = Search.new()
  expect overlap_words(edit search, set) == ["abc"]
  expect overlap_words(edit search, set) == ["abdd"]
  expect overlap_words(edit search, set) == ["abc"]
}

// Each of 101 rules that end in "a" conflicts with each of 101 that start with it.
test "a full batch doesn't count as having tried all overlaps of its size" {
  var set = RuleSet.new(), search = Search.new()
  for number in 0..101 {
    _ = set.equate(Pair { left: [Char(u8(128 + number)), 'a'], right: ['<'] })
    _ = set.equate(Pair { left: ['a', Char(u8(128 + number))], right: ['>'] })
  }

  expect search.next(set).size == batch_size
  expect search.tried.all((_, size) => size == 2)
}
