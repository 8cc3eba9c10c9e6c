// Small words for generated tests. They have few letters, so that they often overlap.
import ./words { Word }

pub type Letter = a | b | c
pub type Sample = List<Letter> where it.size <= 5

pub fn spelled(letters: [Letter]) -> Text { letters.map(letter => letter.name).join("") }

pub fn word_of(letters: [Letter]) -> Word { spelled(letters).char_list() }
