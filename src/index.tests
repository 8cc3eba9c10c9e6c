import ./samples { Letter, Sample, spelled, word_of }

fn index_of(words: [Sample], margin: Size = 0) -> Index {
  var index = Index.new()
  for word in words { index.add(word_of(word), margin) }
  index
}

test "a word is found whenever the text ends with one" (words: [Sample], text: [Letter]) {
  match index_of(words).find_ending(word_of(text)) {
    some(found) => expect spelled(text).ends_with(spelled(words[found]))
    none => expect not words.any(word => spelled(text).ends_with(spelled(word)))
  }
}

test "the next match is the wanted one that ends first" (words: [Sample], text: [Letter]) {
  (index, done, least) = (index_of(words), each(0, 2), each(0, 1))
  found = index.next_match(word_of(text), done, number => number >= least)
  for end in done + 1..=text.size {
    if index.find_ending(word_of(text[..end])) is some(number) and number >= least {
      expect found == Match { number, end }
      return
    }
  }

  expect found is none
}

test "the aligned words are those that a plain search finds" (words: [Sample], sample: Sample) {
  margin = each(0, 1, 3)
  skips_margins = each(false, true)
  text = spelled(sample)
  var expected = List<Size>()
  for number, word in words {
    if skips_margins and text.size <= margin and text.size < word.size { continue }
    if text.ends_with(spelled(word)) or spelled(word).ends_with(text) { expected.push(number) }
  }

  expect index_of(words, margin).aligned_with(word_of(sample), skips_margins, none).sorted()
    == expected
}

test "a maximum length leaves out just the longer words past it, even after more are added" (
  words: [Sample],
  later: [Sample],
  sample: Sample,
) {
  (text, max_length) = (word_of(sample), each(0..6))
  var index = index_of(words, each(0, 3))
  index.sort()
  expect_cut_at(index, words, text, max_length)

  for word in later { index.add(word_of(word)) }
  index.sort()
  expect_cut_at(index, words + later, text, max_length)
}

fn expect_cut_at(index: Index, words: [Sample], text: [Char], max_length: Int) {
  expect index.aligned_with(text, false, max_length).sorted()
    == index.aligned_with(text, false, none)
      .filter(number => words[number].size <= max(max_length, text.size))
      .sorted()
}
