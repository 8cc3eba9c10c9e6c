// Finds the rules that have a word anywhere in their left sides. A window is a run of symbols whose
// width is a power of two, and a word can only be where its rarest window is.
import ./slots { Slot }

// The windows of each width are only listed once a search needs them.
pub type Windows { by_width: Map<Size, Listing> = Map() }

// Where each window of one width is, by its hash, in the first `rule_count` rules.
type Listing { rule_count: Size = 0, places: Map<u64, List<Place>> = Map() }

type Place { rule: Size, start: Size }

pub fn Windows.new() -> Windows { Windows {} }

// Returns their slots' positions. Between calls, slots may be added at the end or emptied, but no
// left side may change.
pub fn Windows.rules_containing(edit self, slots: [Slot], word: [Char]) -> List<Size> {
  require not word.is_empty()
  claim every number in result { number < slots.size }

  width = Size(1 << (word.size.bit_width() - 1))
  edit listing = @by_width.get_or_insert(width, Listing {})
  for number in listing.rule_count..slots.size {
    rule = slots[number].rule else continue
    for start, hash in hashes(rule.left, width) {
      listing.places.get_or_insert(hash, []).push(Place { rule: number, start })
    }
  }

  listing.rule_count = slots.size

  own = hashes(word, width)
  rarest = own.find_min_by(hash => listing.places.get(hash)?.size else 0) else return []
  places = listing.places.get(own[rarest]) else return []
  var found = List<Size>()
  for place in places {
    if slots.get(place.rule) is some(slot)
        and slot.rule is some(rule)
        and rarest <= place.start < rule.left.size
        and rule.left[place.start - rarest..].starts_with(word) {
      found.push(place.rule)
    }
  }

  found.dedup()
  found
}

// A rolling hash of each window in turn.
fn hashes(word: [Char], width: Size) -> List<u64> {
  var found = List<u64>(), hash: u64 = 0, first_factor: u64 = 1
  for at, symbol in word {
    hash = hash *% multiplier +% u64(u32(symbol))
    if at < width {
      first_factor = first_factor *% multiplier
    } else {
      hash = hash -% first_factor *% u64(u32(word[at - width]))
    }

    if at + 1 >= width { found.push(hash) }
  }

  found
}

const multiplier: u64 = 0x9E37_79B9_7F4A_7C15
