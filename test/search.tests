// Tests what a search finds, in which order, and how its pages join up.

import random
import symbolnames { Page, Symbol, Table }
import ../src/plain
import ./helpers {
  handlers, ideographs, letter_table, letters, moved_up, numbers_of, search, series_of, symbol,
  table_of,
}

fn functions() -> Table {
  names = "thread_filer vfs_read_file io::readFile _start start Élan::größe operator+ readfiles"
  table_of(names.words().list())
}

test "the loose lookup's symbol comes first, then whole words, and then parts of words" {
  names = letter_table()
  expect search(names, "ring") == [0x1f48d, 0xc5, 0xe5, 0x16f, 0x2da, 0x1fa90]
  expect search(names, "a ring") == [0xc5, 0xe5, 0x16f, 0x2da]
  expect search(names, each("nonbreak", "break hy")) == [0x2011]
  expect search(names, "ing") == []
}

test "every page has the count, even if it's empty" {
  names = letter_table()
  expect numbers_of(names.search("ring", 3, 2)) == [0x16f, 0x2da]
  expect numbers_of(names.search("ring", 5, 2)) == [0x1fa90]
  expect names.search("ring", 3, 2).count == 6 and names.search("ring", 5, 2).count == 6
  for (skip, limit) in [(6, 2), (1_000_000, 2), (0, 0), (Int.max_value(), Int.max_value())] {
    expect names.search("ring", skip, limit) == Page { symbols: [], count: 6 }
  }
}

test "an empty query lists the table in number order, even if a name is empty" {
  symbols = letters() + [symbol(0x20000, "-")].first_items(each(0, 1))
  expect symbolnames.build(symbols.reversed()).search(each("", " - "), 0, 50)
    == Page { symbols, count: symbols.size }
}

test "an empty table has no matches" (query: Text) {
  expect symbolnames.build([]).search(query, 0, 50) == Page { symbols: [], count: 0 }
}

test "a term runs on across a capital, but not across an underscore" {
  names = functions()
  expect search(names, "file") == [2, 3, 1]
  expect search(names, "read file") == [2, 3, 8]
  expect search(names, "readFile") == [3, 8]
  expect search(names, "read_f") == [2, 3]
  expect search(names, "éLAN GRÖ") == [6] and search(names, "elan") == []
}

test "punctuation counts only at the start of a name" {
  names = functions()
  expect search(names, "start") == [5, 4] and search(names, "_start") == [4, 5]
  expect search(names, "_") == [4] and search(names, "+") == []
}

test "a series is searched by its counters, however its members are stored" {
  var symbols = handlers()
  symbols[12_345].name = each("handler12345", "Handler12345")
  names = symbolnames.build(symbols)
  expected = [symbols[123]] + symbols[1230..1240] + symbols[12_300..12_400]
  for query in ["handler123", "HANDLER 123"] {
    expect names.search(query, 0, 200) == Page { symbols: expected, count: 111 }
  }

  expect search(names, "123") == [] and search(names, "handler0123") == []
}

test "a counter that's a word of its own is searched as one" {
  names = symbolnames.build(ideographs(20_992))
  expect search(names, "6c3 cjk") == List.filled_by(16, i => u64(0x6c30 + i))
  expect search(names, "ideograph6c34") == [0x6c34] and search(names, "c34") == []
  last = names.search("cjk", 20_990, 50)
  expect last.count == 20_992 and numbers_of(last) == [0x9ffe, 0x9fff]
}

fn beginning_with_123() -> List<u64> {
  List.filled_by(50_000, i => u64(i)).filter(number => "{number}".starts_with("123"))
}

test "a series is searched by the parameters that follow its counter" {
  string = "std::__cxx11::basic_string<char, std::char_traits<char>, std::allocator<char> >"
  names = symbolnames.build(series_of(50_000, 0, 1, i => "handler{i}({string} const&)"))
  expect search(names, "zzz") == [] and names.search("const", 0, 0).count == 50_000
  expect search(names, "string handler123") == beginning_with_123()
}

test "a term runs on from a counter into the words that follow it" {
  names = symbolnames.build(
    series_of(50_000, 0, 1, i => "{i} зарегистрированный обработчик прерываний сетевой карты")
  )
  expect search(names, "обработчик 123") == beginning_with_123()
  expect search(names, "123зарег") == [123]
}

// Compares a search with the plain rules, and expects its pages to join up.
fn expect_plain_matches(names: Table, sorted: [Symbol], query: Str, page_size: Int) {
  found = plain.find_loosely(sorted.map(given => plain.key(given.name)), query)
  groups = List.filled_by(sorted.size, i => {
    if plain.key(query) != "" and found == i {
      1
    } else {
      plain.group(sorted[i].name, query) else 0
    }
  })

  var expected = List<Symbol>(), joined = List<Symbol>()
  for group in 1..=3 {
    for i, given in sorted {
      if groups[i] == group { expected.push(given) }
    }
  }

  for skip in 0..=expected.size by page_size {
    page = names.search(query, skip, page_size)
    expect page.count == expected.size and page.symbols.size <= page_size
    joined += page.symbols
  }

  expect joined == expected
}

// Returns names and series of them in turn, in number order. A name that would clash is left out.
fn draw_symbols(longest: Size, edit rng: random.Rng) -> List<Symbol> {
  var symbols = List<Symbol>(), keys = Set<Text>(), number = u64(0)
  for _ in 0..12 {
    (prefix, suffix) = (plain.draw_name(longest, edit rng), plain.draw_name(3, edit rng))
    (first, radix, width) = (rng.below(300), [10, 16][rng.below(2)], rng.below(4))
    (count, is_upper, widest_gap) = (rng.below(2) * rng.below(30), rng.below(2), 1 + rng.below(2))
    names = List.filled_by(count, i => {
      digits = (first + i).to_radix(radix, width)
      "{prefix}{if is_upper == 1 { digits.upper_ascii() } else { digits }}{suffix}"
    })

    for name in names + [prefix + suffix] {
      if keys.add(plain.key(name)) { symbols.push(symbol(number, name)) }
      number += u64(1 + rng.below(widest_gap))
    }
  }

  symbols
}

test "names and series of any form match as the plain rules say" (seed: u64) {
  var rng = random.new(seed)
  symbols = draw_symbols(6, edit rng)
  names = symbolnames.build(symbols)
  for _ in 0..8 {
    query = plain.draw_query(symbols[rng.below(symbols.size)].name, edit rng)
    expect_plain_matches(names, symbols, query, 1 + rng.below(40))
  }
}

test "whole names that are typed with underscores match as the plain rules say" (seed: u64) {
  var rng = random.new(seed)
  symbols = draw_symbols(6, edit rng)
  names = symbolnames.build(symbols)
  for _ in 0..4 {
    query = plain.draw_identifier(symbols[rng.below(symbols.size)].name, edit rng)
    expect_plain_matches(names, symbols, query, 1 + rng.below(40))
  }
}

test "long names and long queries match as the plain rules say" (seed: u64) {
  var rng = random.new(seed)

  // The names are all alike at first, so that only the end of a long query tells them apart.
  stem = "x".repeat(58 + rng.below(8))
  symbols = draw_symbols(4, edit rng)
    .first_items(40)
    .map(given => { symbol(given.number, "0 {stem}{given.name}") })

  names = symbolnames.build(symbols)
  for _ in 0..4 {
    end = plain.draw_query(symbols[rng.below(symbols.size)].name[2 + stem.size..], edit rng)
    expect_plain_matches(names, symbols, "{["", "0 "][rng.below(2)]}{stem}{end}", 20)
  }
}

test "any text is a query" (query: Text, name: Text) {
  symbols = letters() + [symbol(u64.max_value(), "{query}.{name}")]
  expect_plain_matches(symbolnames.build(symbols), symbols, query, 4)
}

test "punctuation is in no term, but counts in the loose lookup that comes first" {
  names = table_of(["operator++", "operator<<", "operators", "cooperator"])
  expect search(names, "operator<<") == [2, 1, 3]
  expect search(names, "<<") == []
}

test "a query's letters still count after the 64th" {
  x = "x".repeat(64)
  names = table_of(["{x}ab", "y {x}a", "{x}b", "{x}a"])
  expect search(names, x) == [1, 2, 3, 4]
  expect search(names, "{x}a") == [4, 2, 1]
  expect search(names, "{x}c") == []
}

test "a page may span a wide gap" {
  names = symbolnames.build(moved_up(handlers(), 25_000, 0xffff_ffff_8100_0000 - 0x401000))
  found = search(names, "handler2500")
  expect found.size == 11 and found[..2] == [0x49d430, 0xffff_ffff_8161_a810]
  expect names.search("", 24_999, 2).symbols.map(given => given.name)
    == ["handler24999", "handler25000"]
}
