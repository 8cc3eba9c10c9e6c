import ./samples { pairs_from, plain, weighted }
import ./search { batch_size }

test "a conflict gets a rule that reconciles it" {
  done = run(plain, pairs_from([("ab", "x"), ("bc", "y")]), Budget {})
  expect done.stop is none and done.added_rules == 1
  expect done.set.rules == pairs_from([("ab", "x"), ("bc", "y"), ("xc", "ay")])
}

// This is the worked example in Wikipedia's article on the algorithm.
test "rules that become unnecessary are dropped" {
  done = run(plain, pairs_from([("xxx", ""), ("yyy", ""), ("xyxyxy", "")]), Budget {})
  expect done.stop is none
  expect done.set.rules
    == pairs_from([("xxx", ""), ("yyy", ""), ("yxyx", "xxyy"), ("yyxx", "xyxy")])
}

test "a budget that's just enough finishes, and one less doesn't" {
  equations = pairs_from([("ab", "x"), ("bc", "y")])
  expect run(plain, equations, Budget { added_rules: 1, rule_size: 2 }).stop is none
  expect run(plain, equations, Budget { added_rules: 0, rule_size: 2 }).stop?.limit == :added_rules
  expect run(plain, equations, Budget { added_rules: 0, rule_size: 0 }).stop?.limit == :added_rules
  expect run(plain, equations, Budget { added_rules: 1, rule_size: 1 }).stop?.limit == :rule_size
}

test "the limit on size counts weight" {
  equations = pairs_from([("ab", "x"), ("bd", "y")])
  expect run(weighted(), equations, Budget { rule_size: 4 }).stop?.limit == :rule_size
  expect run(weighted(), equations, Budget { rule_size: 5 }).stop is none
}

test "equations with no conflict need no budget" {
  equations = pairs_from([("colour", "color"), ("  ", " "), ("   ", " ")])
  expect run(plain, equations, Budget { added_rules: 0, rule_size: 0 }).stop is none
}

// No finite set of rules completes the braid relation.
test "an endless completion stops at whichever limit it meets first" {
  braid = pairs_from([("bab", "aba")])
  by_count = run(plain, braid, Budget { added_rules: 5 })
  expect by_count.stop?.limit == :added_rules and by_count.set.rules.size == 6

  by_size = run(plain, braid, Budget { rule_size: 12 })
  expect by_size.stop?.limit == :rule_size
  expect by_size.set.rules.map(rule => rule.left.size).max() == 12
}

// If this many rules end with "a" and as many start with it, one batch can't hold their conflicts.
const width = batch_size.isqrt() + 1

// One of four runs of different symbols, which come in the order of their numbers.
fn symbol(run: Int, number: Int) -> Char {
  Char.of(u32(0x100 + run * width + number)) else panic("not a character")
}

// Each of the `width` rules on either side gets one of `kinds` right sides.
fn crossed(kinds: Int) -> List<Pair> {
  List.filled_by(width, i => Pair { left: [symbol(0, i), 'a'], right: [symbol(1, i % kinds)] })
    + List.filled_by(width, j => Pair { left: ['a', symbol(2, j)], right: [symbol(3, j % kinds)] })
}

// The rule that settles the overlap of the i-th rule that ends with "a" and the j-th that starts
// with it.
fn bridge(i: Int, j: Int) -> Pair {
  Pair { left: [symbol(1, i), symbol(2, j)], right: [symbol(0, i), symbol(3, j)] }
}

test "conflicts that don't fit in one batch each get their rule" {
  equations = crossed(width)
  bridges = List.filled_by(width * width, at => bridge(at / width, at % width))
  done = run(plain, equations, Budget { added_rules: bridges.size })
  expect done.stop is none and done.added_rules == bridges.size
  expect done.set.rules.sorted_by(rule => rule.left)
    == (equations + bridges).sorted_by(rule => rule.left)
}

test "a budget that ends with a batch, or before the last conflict, isn't success" {
  added_rules = each(batch_size, width * width - 1)
  done = run(plain, crossed(width), Budget { added_rules })
  expect done.stop?.limit == :added_rules and done.set.rules.size == 2 * width + added_rules
}

// With one right side for each half, a rule for each row and column settles the whole square.
test "conflicts that earlier rules have settled cost nothing, in any batch" {
  done = run(plain, crossed(1), Budget { added_rules: 2 * width - 1 })
  expect done.stop is none and done.set.rules.size == 4 * width - 1
}
