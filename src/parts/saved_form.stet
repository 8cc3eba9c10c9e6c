// The JSON that `save` writes and `load` reads.
part of canonical

// A normalizer as it's saved. Each rule is a `from` and a `to`.
internal data Saved is Json {
  alphabet: Text,
  weights: List<(Character, Int)>,
  rules: List<(Text, Text)>,
}

// JSON can read a Char, but wouldn't say what's wrong with a longer string.
internal type Character = Text where it.char_list().size == 1, "must be one character"

internal fn Saved.weight_list(self) -> List<(Char, Int)> {
  claim @has_weights(result)

  @weights.map(((character, given)) => (character.char_list()[0], given))
}

internal fn Saved.pairs(self) -> List<Pair> {
  claim @has_rules(result)

  pairs_of(@rules.map(((from, to)) => (from[..], to[..])))
}

// It has the normalizer's alphabet, weights and rules, each in turn.
internal spec fn Saved.is_of(self, normalizer: Normalizer) -> Bool {
  @alphabet == alphabet_of(normalizer.order)
    and @has_weights(weight_list_of(normalizer.order))
    and @has_rules(normalizer.set.rules)
}

// The normalizer has this alphabet, and these weights and rules in some sequence. The rules are its
// equations too.
internal spec fn Saved.gives(self, normalizer: Normalizer) -> Bool {
  @alphabet == alphabet_of(normalizer.order)
    and is_permutation(
      @weights.map(entry => (symbols(entry.0)[0], entry.1)),
      weight_list_of(normalizer.order),
    )
    and @has_rules(normalizer.equations)
    and have_same_members(normalizer.set.rules, normalizer.equations)
}

internal spec fn Saved.has_weights(self, weights: [(Char, Int)]) -> Bool {
  @weights.size == weights.size and every at, (character, given) in @weights {
    symbols(character) == [weights[at].0] and given == weights[at].1
  }
}

internal spec fn Saved.has_rules(self, rules: [Pair]) -> Bool {
  @rules.size == rules.size and every at, (from, to) in @rules {
    symbols(from) == rules[at].left and symbols(to) == rules[at].right
  }
}
