// The lists and checks that several files of tests share.

import symbolnames { Page, Symbol, Table }

pub fn symbol(number: u64, name: Str) -> Symbol { Symbol { number, name } }

// Numbers the names from 1.
pub fn numbered(names: [Str]) -> List<Symbol> {
  List.filled_by(names.size, i => symbol(u64(i + 1), names[i]))
}

pub fn table_of(names: [Str]) -> Table { symbolnames.build(numbered(names)) }

pub fn series_of(count: Size, first: u64, step: u64, name: fn(Int) -> Text) -> List<Symbol> {
  List.filled_by(count, i => symbol(first + u64(i) * step, name(i)))
}

// A few of Unicode's names, in number order.
pub fn letters() -> List<Symbol> {
  [
    symbol(0x61, "LATIN SMALL LETTER A"),
    symbol(0x62, "LATIN SMALL LETTER B"),
    symbol(0x98, "START OF STRING"),
    symbol(0xc5, "LATIN CAPITAL LETTER A WITH RING ABOVE"),
    symbol(0xe5, "LATIN SMALL LETTER A WITH RING ABOVE"),
    symbol(0x16f, "LATIN SMALL LETTER U WITH RING ABOVE"),
    symbol(0x2da, "RING ABOVE"),
    symbol(0x2011, "NON-BREAKING HYPHEN"),
    symbol(0x2603, "SNOWMAN"),
    symbol(0x1f48d, "RING"),
    symbol(0x1fa90, "RINGED PLANET"),
  ]
}

// The letters aren't given in number order here.
pub fn letter_table() -> Table { symbolnames.build(letters().reversed()) }

pub fn ideographs(count: Size) -> List<Symbol> {
  series_of(count, 0x4e00, 1, i => "CJK UNIFIED IDEOGRAPH-{(0x4e00 + i).hex(4).upper_ascii()}")
}

// Functions differ in length, so their addresses are uneven.
pub fn address_of(first: u64, function: Int) -> u64 {
  first + u64(256 * function + 16 * (function * function % 13))
}

pub fn handlers() -> List<Symbol> {
  List.filled_by(50_000, i => symbol(address_of(0x401000, i), "handler{i}"))
}

pub fn numbers_of(page: Page) -> List<u64> { page.symbols.map(found => found.number) }

// Returns the numbers of all the matches, and expects the count to agree with them.
pub fn search(names: Table, query: Str) -> List<u64> {
  page = names.search(query, 0, Int.max_value())
  expect page.count == page.symbols.size
  numbers_of(page)
}

pub fn expect_both_directions(names: Table, symbols: [Symbol]) {
  for given in symbols {
    expect names.name_of(given.number) == given.name and names.number_of(given.name) == given.number
  }
}
