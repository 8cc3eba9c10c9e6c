// Strings of symbols.

// Lengths and positions count characters, so a text's encoding has no say in what's shorter.
pub type Word = List<Char>

pub spec fn symbols(text: Str) -> [Char] { text.chars.remaining() }

pub fn text_of(word: [Char]) -> Text {
  claim symbols(result) == word

  text = Text.from_chars(word)
  prove text.char_list().map(symbol => Int(u32(symbol))) == word.map(symbol => Int(u32(symbol)))
  text
}

// How many symbols two words have in common at their starts.
pub fn shared_start(a: [Char], b: [Char]) -> Size {
  claim result <= min(a.size, b.size) and a[..result] == b[..result]

  for at in 0..min(a.size, b.size) {
    if a[at] != b[at] { return at }
  }

  min(a.size, b.size)
}

// And at their ends.
pub fn shared_end(a: [Char], b: [Char]) -> Size {
  claim share_end(a, b, result)

  for count in 0..min(a.size, b.size) {
    if a[a.size - 1 - count] != b[b.size - 1 - count] { return count }
  }

  min(a.size, b.size)
}

pub spec fn share_end(a: [Char], b: [Char], count: Int) -> Bool {
  0 <= count <= min(a.size, b.size) and a[a.size - count..] == b[b.size - count..]
}

pub spec fn ends_with(word: [Char], part: [Char]) -> Bool {
  part.size <= word.size and word[word.size - part.size..] == part
}

// The words agree as far as both go, if they're lined up at their ends.
pub spec fn are_aligned(a: [Char], b: [Char]) -> Bool { ends_with(a, b) or ends_with(b, a) }
