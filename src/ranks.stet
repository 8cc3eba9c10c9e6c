// Gives each word a number that's lower the simpler it is, so nothing can get simpler forever.
// None of this is compiled.
import ./ordering { Order, place, precedes, symbol_weight, weight }

// Writing each symbol's place as many times as it weighs turns any order into the one on numbers:
// fewer digits first, and then by the first digit that differs.
pub spec fn rank(order: Order, word: [Char]) -> Int {
  opaque

  claim result >= 0

  number_of(digits(order, word))
}

pub proof fn simpler_has_lower_rank(order: Order, a: [Char], b: [Char]) {
  require precedes(order, a, b)
  claim rank(order, a) < rank(order, b)
}

// Ranks compare just as their words do, so facts about the order follow from arithmetic.
pub proof fn rank_decides(order: Order, a: [Char], b: [Char]) {
  claim precedes(order, a, b) == (rank(order, a) < rank(order, b))
  claim (a == b) == (rank(order, a) == rank(order, b))
}

pub proof fn simpler_in_context(order: Order, before: [Char], a: [Char], b: [Char], after: [Char]) {
  require precedes(order, a, b)
  claim precedes(order, before + a + after, before + b + after)
  claim rank(order, before + a + after) < rank(order, before + b + after)

  simpler_has_lower_rank(order, before + a + after, before + b + after)
}

spec fn digits(order: Order, word: [Char]) -> [Int] {
  claim result.size == weight(order, word)

  last = word.last() else return []
  digits(order, word[..word.size - 1])
    + range_list(0, symbol_weight(order, last)).map(_ => place(order, last))
}

// A place fits in 64 bits, so this makes it a digit from 1 to 2^64.
spec fn number_of(places: [Int]) -> Int {
  last = places.last() else return 0
  number_of(places[..places.size - 1]) * (1 << 64) + last + (1 << 63) + 1
}
