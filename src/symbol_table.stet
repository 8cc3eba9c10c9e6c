// A number for each of some symbols. It's made of lists, since a Map would take longer to look in,
// and would stop whatever holds it from being a key.

const page_size = 256

// Each page is for a run of code points, and ends at the last of them that has a number.
pub type SymbolTable { pages: List<List<Int?>> = [] }
  claim are_trimmed(@pages)

SymbolTable is Equal

pub fn SymbolTable.new() -> SymbolTable {
  claim every symbol: Char { result.get(symbol) is none }

  SymbolTable {}
}

pub fn SymbolTable.is_empty(self) -> Bool {
  claim every symbol: Char {
    if result { @get(symbol) is none }
  }

  @pages.is_empty()
}

pub fn SymbolTable.get(self, symbol: Char) -> Int? {
  page = try @pages.get(Int(symbol) / page_size)
  try page.get(Int(symbol) % page_size)
}

pub fn SymbolTable.set(edit self, symbol: Char, number: Int) {
  claim @get(symbol) == number
  claim every other: Char { other == symbol or @get(other) == (old self).get(other) }

  (page, slot) = (Int(symbol) / page_size, Int(symbol) % page_size)
  @pages.grow_to(page + 1, [])
  @pages[page].grow_to(slot + 1, none)
  @pages[page][slot] = number
}

// The last page has a number, each page ends with one, and only a symbol's slot has one.
spec fn are_trimmed(pages: [List<Int?>]) -> Bool {
  opaque

  (pages.is_empty() or not pages[pages.size - 1].is_empty()) and every page, slots in pages {
    slots.size <= page_size
      and (slots.is_empty() or slots[slots.size - 1] is not none)
      and every slot, held in slots { held is none or is_code_point(page * page_size + slot) }
  }
}

spec fn is_code_point(code: Int) -> Bool { 0 <= code < 0xD800 or 0xE000 <= code <= 0x10FFFF }

// A table's layout doesn't depend on the sequence in which its numbers were set.
pub proof fn equal_if_alike(a: SymbolTable, b: SymbolTable) {
  require every symbol: Char { a.get(symbol) == b.get(symbol) }
  claim a == b

  fits_within(a, b)
  fits_within(b, a)
}

proof fn fits_within(a: SymbolTable, b: SymbolTable) {
  require every symbol: Char { a.get(symbol) == b.get(symbol) }
  claim a.pages.size <= b.pages.size
  claim every page, slots in a.pages { page < b.pages.size and slots.size <= b.pages[page].size }
  claim every page, slots in a.pages {
    every slot, held in slots { held is none or is_held(b, page, slot, held) }
  }

  // Each number belongs to a symbol, so `b` has it in the same slot. Pages end at such a slot.
  prove every page, slots in a.pages {
    every slot, held in slots { held is none or is_held(b, page, slot, held) }
  } by {
    if held is not none {
      symbol = Char(u32(page * page_size + slot))
      prove a.get(symbol) == held
    }
  }
}

spec fn is_held(numbers: SymbolTable, page: Int, slot: Int, held: Int?) -> Bool {
  0 <= page < numbers.pages.size
    and 0 <= slot < numbers.pages[page].size
    and numbers.pages[page][slot] == held
}
