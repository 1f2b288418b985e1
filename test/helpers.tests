// The lists and checks that several files of tests share.

import random
import symbolnames { Page, Symbol, Table }
import unicode
import ../src/plain

pub fn symbol(number: u64, name: Str) -> Symbol { Symbol { number, name } }

// Numbers the names from 1.
pub fn numbered(names: [Str]) -> List<Symbol> {
  List.filled_by(names.size, i => symbol(u64(i + 1), names[i]))
}

pub fn table_of(names: [Str]) -> Table { symbolnames.build(numbered(names)) }

pub fn series_of(count: Size, first: u64, step: u64, name: fn(Int) -> Text) -> List<Symbol> {
  List.filled_by(count, i => symbol(first + u64(i) * step, name(i)))
}

// A few of Unicode's names, in number order.
pub fn letters() -> List<Symbol> {
  [
    symbol(0x61, "LATIN SMALL LETTER A"),
    symbol(0x62, "LATIN SMALL LETTER B"),
    symbol(0x98, "START OF STRING"),
    symbol(0xc5, "LATIN CAPITAL LETTER A WITH RING ABOVE"),
    symbol(0xe5, "LATIN SMALL LETTER A WITH RING ABOVE"),
    symbol(0x16f, "LATIN SMALL LETTER U WITH RING ABOVE"),
    symbol(0x2da, "RING ABOVE"),
    symbol(0x2011, "NON-BREAKING HYPHEN"),
    symbol(0x2603, "SNOWMAN"),
    symbol(0x1f48d, "RING"),
    symbol(0x1fa90, "RINGED PLANET"),
  ]
}

// The letters aren't given in number order here.
pub fn letter_table() -> Table { symbolnames.build(letters().reversed()) }

pub fn ideographs(count: Size) -> List<Symbol> {
  series_of(count, 0x4e00, 1, i => "CJK UNIFIED IDEOGRAPH-{(0x4e00 + i).hex(4).upper_ascii()}")
}

// Functions differ in length, so their addresses are uneven.
pub fn address_of(first: u64, function: Int) -> u64 {
  first + u64(256 * function + 16 * (function * function % 13))
}

pub fn handlers() -> List<Symbol> {
  List.filled_by(50_000, i => symbol(address_of(0x401000, i), "handler{i}"))
}

// Returns the symbols with `by` added to the numbers from position `start` on.
pub fn moved_up(symbols: [Symbol], start: Int, by: u64) -> List<Symbol> {
  symbols[..start] + symbols[start..].map(given => symbol(given.number + by, given.name))
}

// Returns rising numbers in stretches of up to `longest`. A stretch's gaps are all the same or all
// drawn, and take up to `bits` bits.
pub fn draw_numbers(count: Size, longest: Size, bits: Size, edit rng: random.Rng) -> List<u64> {
  var numbers = List<u64>(), number = u64(rng.below(3))
  while numbers.size < count {
    largest = 1 << rng.below(bits + 1)
    (is_even, step) = (rng.below(2) == 0, rng.below(largest))
    for _ in 0..min(1 + rng.below(longest), count - numbers.size) {
      numbers.push(number)
      number += 1 + u64(if is_even { step } else { rng.below(largest) })
    }
  }

  numbers
}

pub fn numbers_of(page: Page) -> List<u64> { page.symbols.map(found => found.number) }

// Returns the numbers of all the matches, and expects the count to agree with them.
pub fn search(names: Table, query: Str) -> List<u64> {
  page = names.search(query, 0, Int.max_value())
  expect page.count == page.symbols.size
  numbers_of(page)
}

pub fn expect_both_directions(names: Table, symbols: [Symbol]) {
  for given in symbols {
    expect names.name_of(given.number) == given.name and names.number_of(given.name) == given.number
  }
}

// Compares a table with a list that's searched from the start, on each symbol and its neighbors.
pub fn expect_plain_answers(symbols: [Symbol]) {
  keys = symbols.map(given => plain.key(given.name))
  numbers = symbols.map(given => given.number)
  if Set.of(keys).size < symbols.size or Set.of(numbers).size < symbols.size {
    expect symbolnames.build(symbols) fails _
    return
  }

  names = symbolnames.build(symbols)
  expect names.size == symbols.size
  for number in numbers.flat_map(n => [n -% 1, n, n +% 1]) {
    expect names.name_of(number) == numbers.find(number).map(i => copy symbols[i].name)
  }

  for name in symbols.flat_map(given => names_near(given.name)) {
    expect names.number_of(name) == symbols.first_where(given => given.name == name)?.number
    expect names.loose_number_of(name) == plain.find_loosely(keys, name).map(i => numbers[i])
  }
}

// Returns the name, other spellings of it, and names that a slip of one character would make.
fn names_near(name: Str) -> List<Text> {
  chars = name.char_list()
  [
    name,
    name.lower_ascii(),
    unicode.upper(name),
    chars.map(char => "{char}").join("- "),
    chars.map(char => "{char}").join("_"),
    name.replace(" ", "_").replace("-", "_"),
    name.replace("_", " "),
    "_{name}",
    "{name}_",
    "{name}0",
    "0{name}",
    Text.from_chars(chars.first_items(max(chars.size - 1, 0))),
    name.replace_first("0", ""),
    name.replace_first("0", "00"),
    name.replace_first("1", "2"),
    name.replace_first("9", "a"),
  ]
}
