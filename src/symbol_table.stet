// A number for each of some symbols. It's made of lists, since a Map would take longer to look in,
// and would stop whatever holds it from being a key.

const page_size = 256

// Each page is for a run of code points, and ends at the last of them that has a number.
pub type SymbolTable { pages: List<List<Int?>> = [] }

SymbolTable is Equal

pub fn SymbolTable.new() -> SymbolTable {
  claim every symbol: Char { result.get(symbol) is none }

  SymbolTable {}
}

pub fn SymbolTable.is_empty(self) -> Bool {
  claim every symbol: Char {
    if result { @get(symbol) is none }
  }

  @pages.is_empty()
}

pub fn SymbolTable.get(self, symbol: Char) -> Int? {
  page = try @pages.get(Int(symbol) / page_size)
  try page.get(Int(symbol) % page_size)
}

pub fn SymbolTable.set(edit self, symbol: Char, number: Int) {
  claim @get(symbol) == number
  claim every other: Char { other == symbol or @get(other) == (old self).get(other) }

  (page, slot) = (Int(symbol) / page_size, Int(symbol) % page_size)
  @pages.grow_to(page + 1, [])
  @pages[page].grow_to(slot + 1, none)
  @pages[page][slot] = number
}
