// The order that says which of two words is the simpler.
import json
import ./ranks
import ./symbol_table
import ./symbol_table { SymbolTable }
import ./words { symbols }

const max_weight = 100

// An alphabet, and weights for characters. The alphabet's places are negative, which puts them
// ahead of every code point. Both parts are also kept as they were given, to be saved, with the
// weights sorted so that their listing makes no difference to `==`.
pub type Order {
  alphabet: Text,
  weight_list: List<(Char, Int)>,
  places: SymbolTable,
  weights: SymbolTable,
}
  claim are_places(@places) and are_weights(@weights)
  claim are_tables_of(@places, @weights, symbols(@alphabet), @weight_list)

Order is Equal

// Why an order was refused, and for which character.
pub data OrderError { character: Char, reason: OrderProblem }

pub type OrderProblem = repeated_in_alphabet | repeated_weight | weight_out_of_range

// Every character weighs 1, and they come in their numerical order.
pub fn Order.empty() -> Order {
  claim every symbol: Char { place(result, symbol) == Int(symbol) }
  claim every symbol: Char { symbol_weight(result, symbol) == 1 }

  Order { alphabet: "", weight_list: [], places: SymbolTable.new(), weights: SymbolTable.new() }
}

// The alphabet's characters come as they're listed, ahead of all others. A weight is from 1 to 100,
// and a character that isn't given one weighs 1.
pub fn Order.new(alphabet: Str = "", weights: [(Char, Int)] = []) -> Order fails OrderError {
  spec listed = symbols(alphabet)

  // It's refused just if it has a problem, and then for the first.
  spec problem = alphabet_problem(listed) else weight_problem(weights)
  claim if problem is some(first) { fails error and error == first } else { succeeds }

  // The alphabet is ahead of every code point, and any other character is at its own.
  claim if succeeds {
    (every at, symbol in listed { place(result, symbol) == at - listed.size })
      and every symbol: Char { listed.has(symbol) or place(result, symbol) == Int(symbol) }
  }

  claim if succeeds {
    (every entry in weights { symbol_weight(result, entry.0) == entry.1 }) and every symbol: Char {
      weights.any(entry => entry.0 == symbol) or symbol_weight(result, symbol) == 1
    }
  }

  claim if succeeds {
    alphabet_of(result) == alphabet
      and is_permutation(weight_list_of(result), weights)
      and weight_list_of(result).strictly_sorted((a, b) => a.0 < b.0)
  }

  (places, weight_table) = (places_of(alphabet.char_list()), weights_of(weights))
  weight_list = weights.sorted_by(((character, _)) => character)

  // Sorting keeps the entries, whose characters all differ. Each user's proof is quicker for these.
  prove is_permutation(weight_list, weights)
  prove has_weights(weight_table, weight_list)
  prove weight_list.strictly_sorted((a, b) => a.0 < b.0)
  prove are_tables_of(places, weight_table, listed, weight_list)
  Order { alphabet, weight_list, places, weights: weight_table }
}

fn places_of(alphabet: [Char]) -> SymbolTable fails OrderError {
  claim if alphabet_problem(alphabet) is some(first) {
    fails error and error == first
  } else {
    succeeds and has_places(result, alphabet, alphabet.size) and are_places(result)
  }

  var places = SymbolTable.new()
  for at, character in alphabet {
    invariant alphabet_problem(alphabet[..at]) is none
      and has_places(places, alphabet[..at], alphabet.size)

    if places.get(character) is not none {
      fail OrderError { character, reason: :repeated_in_alphabet }
    }

    places.set(character, at - alphabet.size)
  }

  places
}

fn weights_of(entries: [(Char, Int)]) -> SymbolTable fails OrderError {
  claim if weight_problem(entries) is some(first) {
    fails error and error == first
  } else {
    succeeds and has_weights(result, entries) and are_weights(result)
  }

  claim if succeeds {
    every at, entry in entries { entries[..at].all(earlier => earlier.0 != entry.0) }
  }

  var weights = SymbolTable.new()
  for at, (character, given) in entries {
    invariant weight_problem(entries[..at]) is none
      and has_weights(weights, entries[..at])
      and are_weights(weights)

    if weights.get(character) is not none {
      fail OrderError { character, reason: :repeated_weight }
    }

    if not 1 <= given <= max_weight { fail OrderError { character, reason: :weight_out_of_range } }
    weights.set(character, given)
  }

  weights
}

// Whether `a` is lighter than `b`, or as heavy and earlier at the first character that differs.
pub fn Order.is_simpler(self, a: Str, b: Str) -> Bool {
  claim result == precedes(self, symbols(a), symbols(b))

  is_simpler(self, a.char_list(), b.char_list())
}

OrderError is Shown {
  fn text(self) -> Text {
    problem = match @reason {
      :repeated_in_alphabet => "is twice in the alphabet"
      :repeated_weight => "is given a weight twice"
      :weight_out_of_range => "has a weight that isn't from 1 to {max_weight}"
    }

    "{json.encode("{@character}")} {problem}"
  }
}

// The rest are functions and not methods, so that the package's users don't see them.

pub fn alphabet_of(order: Order) -> Str { order.alphabet }

// The weights that were given, even those of 1, in their characters' numerical order.
pub fn weight_list_of(order: Order) -> [(Char, Int)] { order.weight_list }

pub fn place(order: Order, symbol: Char) -> Int { order.places.get(symbol) else Int(symbol) }

pub fn symbol_weight(order: Order, symbol: Char) -> Int {
  claim 1 <= result <= max_weight

  order.weights.get(symbol) else 1
}

pub fn has_no_weights(order: Order) -> Bool { order.weights.is_empty() }

pub spec fn weight(order: Order, word: [Char]) -> Int {
  claim result >= word.size

  word.sum(symbol => symbol_weight(order, symbol))
}

pub fn weigh(order: Order, word: [Char]) -> Int {
  claim result == weight(order, word)

  if has_no_weights(order) { return word.size }
  var total = 0
  for symbol in word { total += symbol_weight(order, symbol) }

  total
}

// `a` is lighter than `b`, or is as heavy and earlier.
pub spec fn precedes(order: Order, a: [Char], b: [Char]) -> Bool {
  weight(order, a) < weight(order, b)
    or (weight(order, a) == weight(order, b) and differs_earlier(order, a, b))
}

// Where the words first differ, `a` has the earlier symbol.
pub spec fn differs_earlier(order: Order, a: [Char], b: [Char]) -> Bool {
  any at in 0..min(a.size, b.size) {
    a[..at] == b[..at] and place(order, a[at]) < place(order, b[at])
  }
}

pub fn is_simpler(order: Order, a: [Char], b: [Char]) -> Bool {
  claim result == precedes(order, a, b)
  claim result or a == b or precedes(order, b, a) by {
    ranks.rank_decides(order, a, b)
    ranks.rank_decides(order, b, a)
  }

  (weight_a, weight_b) = (weigh(order, a), weigh(order, b))
  if weight_a != weight_b { weight_a < weight_b } else { is_earlier(order, a, b) }
}

pub fn is_earlier(order: Order, a: [Char], b: [Char]) -> Bool {
  claim result == differs_earlier(order, a, b)

  for at in 0..min(a.size, b.size) {
    if a[at] != b[at] { return place(order, a[at]) < place(order, b[at]) }
  }

  false
}

// No two symbols share a place.
spec fn are_places(places: SymbolTable) -> Bool {
  every symbol: Char {
    if places.get(symbol) is some(at) {
      at < 0 and every other: Char { other == symbol or places.get(other) != at }
    }
  }
}

spec fn are_weights(weights: SymbolTable) -> Bool {
  every symbol: Char {
    if weights.get(symbol) is some(given) { 1 <= given <= max_weight }
  }
}

spec fn alphabet_problem(alphabet: [Char]) -> OrderError? {
  character = try alphabet.last()
  earlier = alphabet[..alphabet.size - 1]
  if alphabet_problem(earlier) is some(first) { return first }
  if earlier.has(character) {
    return OrderError { character, reason: :repeated_in_alphabet }
  }

  none
}

spec fn weight_problem(entries: [(Char, Int)]) -> OrderError? {
  (character, given) = try entries.last()
  earlier = entries[..entries.size - 1]
  if weight_problem(earlier) is some(first) { return first }
  if earlier.any(entry => entry.0 == character) {
    return OrderError { character, reason: :repeated_weight }
  }

  if given < 1 or given > 100 {
    return OrderError { character, reason: :weight_out_of_range }
  }

  none
}

// The table has just these symbols, in turn, from the start of an alphabet of this size.
spec fn has_places(places: SymbolTable, listed: [Char], size: Int) -> Bool {
  (every at, symbol in listed { places.get(symbol) is some(number) and number == at - size })
    and every symbol: Char { listed.has(symbol) or places.get(symbol) is none }
}

spec fn has_weights(weights: SymbolTable, entries: [(Char, Int)]) -> Bool {
  (every entry in entries { weights.get(entry.0) == entry.1 }) and every symbol: Char {
    entries.any(entry => entry.0 == symbol) or weights.get(symbol) is none
  }
}

// The tables hold just these parts, whose weights are sorted.
spec fn are_tables_of(
  places: SymbolTable,
  weights: SymbolTable,
  alphabet: [Char],
  entries: [(Char, Int)],
) -> Bool {
  opaque

  has_places(places, alphabet, alphabet.size)
    and has_weights(weights, entries)
    and entries.strictly_sorted((a, b) => a.0 < b.0)
}

// An order's parts can be given to `Order.new` again.
pub proof fn parts_are_sound(order: Order) {
  claim alphabet_problem(symbols(alphabet_of(order))) is none
    and weight_problem(weight_list_of(order)) is none
  claim weight_list_of(order).strictly_sorted((a, b) => a.0 < b.0)
}

// An order is no more than its alphabet and its weights.
pub proof fn equal_if_same_parts(a: Order, b: Order) {
  require alphabet_of(a) == alphabet_of(b), is_permutation(weight_list_of(a), weight_list_of(b))
  claim a == b

  same_members_sorted(a.weight_list, b.weight_list, (x, y) => x.0 < y.0)
  symbol_table.equal_if_alike(a.places, b.places)
  symbol_table.equal_if_alike(a.weights, b.weights)
}
