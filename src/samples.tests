// Small words for generated tests. They have few letters, so that they often overlap.
import ./ordering { Order }
import ./pairs { Pair }
import ./rule_set { RuleSet }
import ./words { Word }

pub type Letter = a | b | c
pub type Sample = List<Letter> where it.size <= 5

pub const plain: Order = Order.empty()

// Under this, a rule is as likely to make a word longer as shorter.
pub fn weighted() -> Order {
  Order.new("cb", [('a', 4), ('b', 2)]) catch e { panic("{e}") }
}

pub fn spelled(letters: [Letter]) -> Text { letters.map(letter => letter.name).join("") }

pub fn word_of(letters: [Letter]) -> Word { spelled(letters).char_list() }

pub fn pairs_of(samples: [(Sample, Sample)]) -> List<Pair> {
  samples.map(((left, right)) => Pair { left: word_of(left), right: word_of(right) })
}

pub fn pairs_from(texts: [(Str, Str)]) -> List<Pair> {
  texts.map(((left, right)) => Pair { left: left.char_list(), right: right.char_list() })
}

// Equates each pair in turn, and doesn't simplify the earlier rules by the later ones.
pub fn equated(equations: [Pair], order: Order = plain) -> RuleSet {
  var set = RuleSet.new(order)
  for equation in equations { _ = set.equate(order, equation) }
  set
}
