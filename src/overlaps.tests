import ./samples { Sample, equated, pairs_from, pairs_of, plain, spelled, weighted }
import ./simplifying { simplify }

// Describes each conflict as its word and its two forms. The rules aren't simplified.
fn conflicts(equations: [(Str, Str)]) -> List<Text> {
  set = equated(pairs_from(equations))
  var found = List<Text>()
  for second in 0..set.rules.size {
    for overlap in overlaps_into(set, second) {
      expect overlap.size(set) == overlap.word(set).size
      conflict = overlap.conflict(set) else continue
      words = [overlap.word(set), conflict.first_form, conflict.second_form]
      found.push(words.map(word => Text.from_chars(word)).join(" "))
    }
  }

  found
}

test "the end of one left side is the start of another" {
  expect conflicts([("ab", "x"), ("bc", "y")]) == ["abc xc ay"]
}

test "one left side is at the start, middle or end of another" {
  expect conflicts([("abc", "x"), ("a", "")]) == ["abc bc x"]
  expect conflicts([("abc", "x"), ("b", "")]) == ["abc ac x"]
  expect conflicts([("abc", "x"), ("c", "")]) == ["abc ab x", "abc x ab"]
}

test "a rule overlaps itself in several ways" {
  expect conflicts([("aabaa", "c")]) == ["aabaaabaa cabaa aabac", "aabaabaa cbaa aabc"]
}

test "an overlap with a left side inside it is left to the shorter ones" {
  expect conflicts([("aaa", "b")]) == ["aaaa ba ab"]
}

test "rules that overlap but agree have no conflict" {
  expect conflicts([("ba", "ab"), ("ca", "ac"), ("cb", "bc")]).is_empty()
}

test "a shared space is still a conflict if either rule takes it away" {
  expect conflicts([("ab ", "x "), (" cd", " y")]).is_empty()
  expect conflicts([("ab ", "x"), (" cd", " y")]) == ["ab cd xcd xy"]
  expect conflicts([("ab ", "x "), (" cd", "y")]) == ["ab cd xy aby"]
}

type Mark = space | slash
type Boundary = List<Mark> where 1 <= it.size <= 3

// A rule for a whole word can't disturb its neighbors, so there's nothing to try for each pair of
// words. Otherwise a dictionary would take time by the square of its size.
test "a rule for a whole word is only tried against itself" (
  boundary: Boundary,
  words: [(Sample, Sample)],
) {
  marks = boundary.map(mark => if mark == :space { " " } else { "/" }).join("")
  equations = words.map(((a, b)) => (marks + spelled(a) + marks, marks + spelled(b) + marks))
  set = simplify(plain, pairs_from(equations.map(((a, b)) => (a[..], b[..]))))
  for at, rule in set.rules {
    expect overlaps_into(set, at) == [OverlapSite { first: at, second: at, end: rule.left.size }]
  }
}

test "a maximum size leaves out no overlap that's within it" (equations: [(Sample, Sample)]) {
  var set = simplify(each(plain, weighted()), pairs_of(equations))
  set.sort_index()
  for second in 0..set.rules.size {
    for overlap in overlaps_into(set, second) {
      expect overlaps_into(set, second, overlap.size(set)).has(overlap)
    }
  }
}
