// Strings of symbols, and the order that says which of two is the simpler.

// Lengths and positions count characters, so a text's encoding has no say in what's shorter.
pub type Word = List<Char>

pub spec fn symbols(text: Str) -> [Char] { text.chars.remaining() }

pub fn text_of(word: [Char]) -> Text {
  claim symbols(result) == word

  text = Text.from_chars(word)
  prove text.char_list().map(symbol => Int(u32(symbol))) == word.map(symbol => Int(u32(symbol)))
  text
}

// The shortlex order: `a` is shorter than `b`, or is as long and alphabetically earlier.
pub spec fn precedes(a: [Char], b: [Char]) -> Bool {
  a.size < b.size
    or (a.size == b.size and any at in 0..a.size { a[..at] == b[..at] and a[at] < b[at] })
}

pub fn is_simpler(a: [Char], b: [Char]) -> Bool {
  claim result == precedes(a, b)
  claim result or a == b or precedes(b, a)

  if a.size != b.size { return a.size < b.size }
  for at, symbol in a {
    if symbol != b[at] { return symbol < b[at] }
  }

  false
}

// Reads a word as a number with one digit for each symbol. A simpler word has a lower rank, so
// nothing can get simpler forever.
pub spec fn rank(word: [Char]) -> Int {
  claim result >= 0

  last = word.last() else return 0
  rank(word[..word.size - 1]) * 0x11_0000 + Int(last) + 1
}

pub proof fn simpler_has_lower_rank(a: [Char], b: [Char]) {
  require precedes(a, b)
  decreases a.size
  claim rank(a) < rank(b)

  if a.size > 0 and a[..a.size - 1] != b[..b.size - 1] {
    simpler_has_lower_rank(a[..a.size - 1], b[..b.size - 1])
  }
}

// Ranks compare just as their words do, so facts about the order follow from arithmetic.
pub proof fn rank_decides(a: [Char], b: [Char]) {
  claim precedes(a, b) == (rank(a) < rank(b))
  claim (a == b) == (rank(a) == rank(b))
}

pub proof fn simpler_in_context(before: [Char], a: [Char], b: [Char], after: [Char]) {
  require precedes(a, b)
  claim precedes(before + a + after, before + b + after)
  claim rank(before + a + after) < rank(before + b + after)

  simpler_has_lower_rank(before + a + after, before + b + after)
}

// How many symbols two words have in common at their starts.
pub fn shared_start(a: [Char], b: [Char]) -> Size {
  claim result <= min(a.size, b.size) and a[..result] == b[..result]

  for at in 0..min(a.size, b.size) {
    if a[at] != b[at] { return at }
  }

  min(a.size, b.size)
}

// And at their ends.
pub fn shared_end(a: [Char], b: [Char]) -> Size {
  claim share_end(a, b, result)

  for count in 0..min(a.size, b.size) {
    if a[a.size - 1 - count] != b[b.size - 1 - count] { return count }
  }

  min(a.size, b.size)
}

pub spec fn share_end(a: [Char], b: [Char], count: Int) -> Bool {
  0 <= count <= min(a.size, b.size) and a[a.size - count..] == b[b.size - count..]
}

pub spec fn ends_with(word: [Char], part: [Char]) -> Bool {
  part.size <= word.size and word[word.size - part.size..] == part
}

// The words agree as far as both go, if they're lined up at their ends.
pub spec fn are_aligned(a: [Char], b: [Char]) -> Bool { ends_with(a, b) or ends_with(b, a) }
