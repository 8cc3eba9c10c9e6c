// Strings of symbols, and the order that says which of two is the simpler.

// Lengths and positions count characters, so a text's encoding has no say in what's shorter.
pub type Word = List<Char>

// Whether `a` is shorter than `b`, or is as long and alphabetically earlier. This is the shortlex
// order, in which only finitely many words come before any other.
pub fn is_simpler(a: [Char], b: [Char]) -> Bool {
  if a.size != b.size { return a.size < b.size }
  for at, symbol in a {
    if symbol != b[at] { return symbol < b[at] }
  }

  false
}
