// Gives each word a number that's lower the simpler it is, so nothing can get simpler forever.
// None of this is compiled.
import ./ordering { Order, place, precedes, symbol_weight, weight }

// Writing each symbol's place as many times as it weighs turns any order into the one on numbers:
// fewer digits first, and then by the first digit that differs.
pub spec fn rank(order: Order, word: [Char]) -> Int {
  opaque

  claim result >= 0

  number_of(digits(order, word))
}

pub proof fn simpler_has_lower_rank(order: Order, a: [Char], b: [Char]) {
  require precedes(order, a, b)
  claim rank(order, a) < rank(order, b)

  if weight(order, a) < weight(order, b) {
    shorter_is_lower(digits(order, a), digits(order, b))
  } else {
    prove every at in 0..min(a.size, b.size) {
      if a[..at] == b[..at] and place(order, a[at]) < place(order, b[at]) {
        rank(order, a) < rank(order, b)
      }
    } by {
      digits_reach(order, a, at)
      digits_reach(order, b, at)
      earlier_is_lower(digits(order, a), digits(order, b), digits(order, a[..at]).size)
    }
  }
}

// Ranks compare just as their words do, so facts about the order follow from arithmetic.
pub proof fn rank_decides(order: Order, a: [Char], b: [Char]) {
  claim precedes(order, a, b) == (rank(order, a) < rank(order, b))
  claim (a == b) == (rank(order, a) == rank(order, b))

  if a != b { one_is_simpler(order, a, b, 0) }
  if precedes(order, a, b) { simpler_has_lower_rank(order, a, b) }

  // If `a` isn't the simpler then `b` is, which gives the other direction.
  if precedes(order, b, a) { simpler_has_lower_rank(order, b, a) }
}

pub proof fn simpler_in_context(order: Order, before: [Char], a: [Char], b: [Char], after: [Char]) {
  require precedes(order, a, b)
  claim precedes(order, before + a + after, before + b + after)
  claim rank(order, before + a + after) < rank(order, before + b + after)

  simpler_has_lower_rank(order, before + a + after, before + b + after)
}

// Two different words can't be as heavy if one is the start of the other, since no symbol is
// weightless. So they differ somewhere, and no two symbols share a place.
proof fn one_is_simpler(order: Order, a: [Char], b: [Char], same: Int) {
  require a != b, 0 <= same <= min(a.size, b.size), a[..same] == b[..same]
  decreases a.size - same
  claim precedes(order, a, b) or precedes(order, b, a)

  if same < min(a.size, b.size) and a[same] == b[same] { one_is_simpler(order, a, b, same + 1) }
}

spec fn digits(order: Order, word: [Char]) -> [Int] {
  claim result.size == weight(order, word) and are_digits(result)

  last = word.last() else return []
  digits(order, word[..word.size - 1])
    + range_list(0, symbol_weight(order, last)).map(_ => digit(order, last))
}

// A place fits in 64 bits, so this is from 1 to the base.
spec fn digit(order: Order, symbol: Char) -> Int { place(order, symbol) + (1 << 63) + 1 }

spec fn are_digits(numeral: [Int]) -> Bool {
  every each in numeral { 1 <= each <= 1 << 64 }
}

spec fn number_of(numeral: [Int]) -> Int {
  claim if are_digits(numeral) { result >= 0 }

  last = numeral.last() else return 0
  number_of(numeral[..numeral.size - 1]) * (1 << 64) + last
}

// A symbol's digits come right after those of all that's in front of it.
proof fn digits_reach(order: Order, word: [Char], at: Int) {
  require 0 <= at < word.size
  decreases word.size

  spec front = digits(order, word[..at])
  claim front.size < digits(order, word).size and digits(order, word)[..front.size] == front
  claim digits(order, word)[front.size] == digit(order, word[at])

  if at < word.size - 1 { digits_reach(order, word[..word.size - 1], at) }
}

proof fn shorter_is_lower(a: [Int], b: [Int]) {
  require are_digits(a), are_digits(b), a.size < b.size
  decreases a.size
  claim number_of(a) < number_of(b)

  if a.size > 0 { shorter_is_lower(a[..a.size - 1], b[..b.size - 1]) }
}

proof fn earlier_is_lower(a: [Int], b: [Int], at: Int) {
  require are_digits(a), are_digits(b), 0 <= at < a.size, a.size == b.size
  require a[..at] == b[..at], a[at] < b[at]
  decreases a.size
  claim number_of(a) < number_of(b)

  if at < a.size - 1 { earlier_is_lower(a[..a.size - 1], b[..b.size - 1], at) }
}
