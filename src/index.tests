import ./samples { Letter, Sample, spelled, word_of }

fn index_of(words: [Sample]) -> Index {
  var index = Index.new()
  for word in words { index.add(word_of(word)) }
  index
}

test "a word is found whenever the text ends with one" (words: [Sample], text: [Letter]) {
  match index_of(words).find_ending(word_of(text)) {
    some(found) => expect spelled(text).ends_with(spelled(words[found]))
    none => expect not words.any(word => spelled(text).ends_with(spelled(word)))
  }
}

test "the aligned words are those that a plain search finds" (words: [Sample], sample: Sample) {
  text = spelled(sample)
  var expected = List<Size>()
  for number, word in words {
    if text.ends_with(spelled(word)) or spelled(word).ends_with(text) { expected.push(number) }
  }

  expect index_of(words).aligned_with(word_of(sample)).sorted() == expected
}
