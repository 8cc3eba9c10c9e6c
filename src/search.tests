import random
import ./pairs { Pair }
import ./samples { Sample, equated, pairs_from, pairs_of, plain, weighted }
import ./simplifying { simplify }
import ./words { shared_end }

fn overlap_words(edit tried: Tried, take set: RuleSet) -> List<Text> {
  next_conflicts(edit set, edit tried).map(conflict => Text.from_chars(conflict.overlap.word(set)))
}

test "short conflicts come first, and one that was left open is found again" {
  set = simplify(plain, pairs_from([("ab", "x"), ("bc", "y"), ("bdd", "z")]))
  var tried = Tried.new()
  expect overlap_words(edit tried, set) == ["abc"]
  expect overlap_words(edit tried, set) == ["abdd"]
  expect overlap_words(edit tried, set) == ["abc"]
}

// Each of 101 rules that end in "a" conflicts with each of 101 that start with it.
test "a full batch doesn't count as having tried all overlaps of its size" {
  var equations = List<Pair>(), tried = Tried.new()
  for number in 0..101 {
    equations.push(Pair { left: [Char(u8(128 + number)), 'a'], right: ['<'] })
    equations.push(Pair { left: ['a', Char(u8(128 + number))], right: ['>'] })
  }

  var set = equated(equations)
  expect next_conflicts(edit set, edit tried).size == batch_size
  expect tried.sizes == List.filled(set.rules.size, 2)
}

// The first five rules count a binary number down, and conflict within three symbols. The last two
// overlap in a word that starts them on 60 digits, so a search that rewrites it never returns.
test "a long overlap isn't rewritten while a shorter one is in conflict" (
  others: [(Sample, Sample)],
  seed: u64,
) {
  start = "1".repeat(60) + "h<"
  counter = [("h0", "0h"), ("h1", "1h"), ("h$", "!$"), ("0!", "!1"), ("1!", "0h")]
  var equations = pairs_from(counter) + pairs_from([(start, ""), ("<>", "$")]) + pairs_of(others)
  var rng = random.new(seed), tried = Tried.new()
  rng.shuffle(edit equations)
  set = equated(equations)
  words = overlap_words(edit tried, set)
  expect not words.is_empty() and words.all(word => word.size <= 3)
}

test "the first conflict is the one that a whole batch starts with" (samples: [(Sample, Sample)]) {
  var set = simplify(plain, pairs_of(samples)), tried = Tried.new()
  expect first_conflict(edit set) == next_conflicts(edit set, edit tried).first()
}

// A bookmark relies on this sequence.
test "a batch's conflicts come in turn, but for those in a margin" (samples: [(Sample, Sample)]) {
  var set = simplify(each(plain, weighted()), pairs_of(samples)), tried = Tried.new()
  sites = next_conflicts(edit set, edit tried).map(conflict => conflict.overlap)
  for at in 1..sites.size {
    (earlier, later) = (sites[at - 1], sites[at])
    if (earlier.second, earlier.end) == (later.second, later.end)
        and is_in_margin(set, earlier) != is_in_margin(set, later) {
      expect is_in_margin(set, earlier)
    } else {
      expect earlier.turn() < later.turn()
    }
  }
}

fn is_in_margin(set: RuleSet, overlap: OverlapSite) -> Bool {
  first = set.rules[overlap.first]
  overlap.end <= shared_end(first.left, first.right)
}

// Each of the 100 short rules conflicts with the long one, in over 100,000 symbols.
fn long_conflicts() -> List<Pair> {
  long = List.filled_by(100_000, i => Char(u8(128 + i % 100)))
  [Pair { left: ['('] + long + ['a'], right: ['<'] }]
    + List.filled_by(100, i => Pair { left: ['a', Char(u8(128 + i))], right: ['>'] })
}

test "a batch of long conflicts is smaller" {
  var set = simplify(plain, long_conflicts()), tried = Tried.new()
  expect next_conflicts(edit set, edit tried).size == 25
}

// Nothing is settled here, so a search that tried an overlap again would return it again.
test "each batch goes on from where the last ended, though the rules have moved" {
  var equations = long_conflicts(), tried = Tried.new(), found = List<Char>()
  if each(false, true) {
    equations = equations.map(pair => Pair { left: pair.left.reversed(), right: pair.right })
  }

  for round in 0..4 {
    equations.push(Pair { left: [Char(u8('0' + round))], right: [] })
    var set = simplify(plain, equations)
    for conflict in next_conflicts(edit set, edit tried) {
      short = set.rules[min(conflict.overlap.first, conflict.overlap.second)]
      found.extend(short.left.filter(symbol => symbol != 'a'))
    }
  }

  expect found == List.filled_by(100, i => Char(u8(128 + i)))
}
