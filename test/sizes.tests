// Tests that tables stay small, with shared words, series, far numbers and wide gaps.

import random
import sim
import symbolnames { Symbol, Table, build }
import unicode
import ./helpers {
  address_of, draw_numbers, expect_both_directions, handlers, ideographs, moved_up, series_of,
  symbol,
}

// Measures a table without its help, by what a copy of it asks of the heap. That includes any field
// that's added later.
fn heap_size(names: Table) -> Int {
  var copies = List<Table>()
  copies.reserve(1)
  sim.bytes_allocated(() => copies.push(copy names))
}

test "byte_size counts all that a table holds" (singles: u8, series: u8, uneven: u8, far: Bool) {
  var symbols = series_of(singles, 0, 3, i => "WORD {i * i} OF {i % 7}")
  for i in 0..Int(series % 8) {
    symbols += series_of(9, u64(1000 + 100 * i), u64(1 + i), n => "bank {n}{"z".repeat(i)}")
  }

  symbols += List.filled_by(uneven, i => symbol(address_of(2000, i), "handler{i}"))
  if far { symbols.push(symbol(u64.max_value(), "end")) }

  names = build(symbols)
  expect names.byte_size() == heap_size(names)
}

test "a long series takes no more room than a short one" {
  expect build(ideographs(3000)).byte_size() <= build(ideographs(8)).byte_size() + 1
  expect build(ideographs(8)).byte_size() < 300
}

test "a series takes under a quarter of its text, however it's spaced" (seed: u64) {
  var rng = random.new(seed)
  numbers = draw_numbers(2000, 1 << rng.below(10), rng.below(33), edit rng)
  symbols = List.filled_by(2000, i => symbol(numbers[i], "interrupt_handler_{1000 + i}"))
  expect 4 * heap_size(build(symbols)) < symbols.sum(given => given.name.size)
}

test "names that share words take under a third of their size" {
  var symbols = List<Symbol>()
  for script in ["LATIN", "GREEK", "CYRILLIC"] {
    for letter in "ABCDEFGHIJKLMNOPQRSTUVWXYZ".chars {
      for mark in ["RING ABOVE", "RING BELOW", "ACUTE", "DOUBLE GRAVE"] {
        symbols.push(symbol(u64(symbols.size), "{script} SMALL LETTER {letter} WITH {mark}"))
      }
    }
  }

  expect 3 * heap_size(build(symbols)) < symbols.sum(given => given.name.size)
}

// Returns a symbol for each way to pick three of the words in turn.
fn phrases_of(words: [Text], between: Str) -> List<Symbol> {
  names = words.flat_map(a => words.flat_map(b => words.map(c => [a, b, c].join(between))))
  List.filled_by(names.size, i => symbol(u64(i), names[i]))
}

test "Russian names in camel case and Japanese names with middle dots share their words" {
  (words, between) = each(
    ("Получить Значение Текущего Элемента Списка Документа", ""),
    ("ラテン スモール レター ウィズ リング アバブ", "・"),
  )

  symbols = phrases_of(words.words().map(word => "{word}"), between)
  expect 3 * heap_size(build(symbols)) < symbols.sum(given => given.name.size)
}

// Draws a character from one of these Unicode categories, so that the small ones come up as well.
fn draw_char(categories: [Str], edit rng: random.Rng) -> Char {
  ranges = unicode.category_ranges(categories[rng.below(categories.size)]) else panic("a category")
  at = 2 * rng.below(ranges.size / 2)
  Char.of(u32(ranges[at] + rng.below(ranges[at + 1] - ranges[at] + 1))) else panic("a character")
}

fn draw_text(categories: [Str], edit rng: random.Rng) -> Text {
  Text.from_chars(List.filled_by(8, _ => draw_char(categories, edit rng)))
}

// A table needs each word twice, since it may end a name or not, and a few bytes for each name.
fn expect_shared_words(words: [Text], between: Str) {
  symbols = phrases_of(words, between)
  names = build(symbols)
  expect heap_size(names) <= 2 * words.sum(word => word.size) + 8 * symbols.size
  expect_both_directions(names, symbols)
}

test "words in any script are shared, whatever space or punctuation is between them" (seed: u64) {
  var rng = random.new(seed)
  words = List.filled_by(6, i => draw_text(["Ll", "Lo", "Lm", "M", "N"], edit rng) + "{i * i}z")
  between = draw_char(["Z", "Pc", "Pd", "Ps", "Pe", "Pi", "Pf", "Po", "Cc", "Cf"], edit rng)
  expect_shared_words(words, "{between}")
}

test "words in camel case are shared in any alphabet" (seed: u64) {
  var rng = random.new(seed)
  words =
    List.filled_by(6, i => "{draw_char(["Lu"], edit rng)}{i * i}{draw_text(["Ll"], edit rng)}")
  expect_shared_words(words, "")
}

fn kernel_list() -> List<Symbol> {
  words = ["read", "write", "open", "close", "file", "page", "lock", "node", "queue", "timer"]
  List.filled_by(100_000, i => {
    name = i.zero_pad(5).bytes.map(digit => words[digit - '0']).join("_")
    symbol(address_of(0xffff_ffff_8100_0000, i), name)
  })
}

test "a symbol at 0, or a run of two, adds at most 1% to a kernel's table" {
  kernel = kernel_list()
  far = [symbol(0, "start"), symbol(1, "next")]
  names = build(kernel + far.first_items(each(1, 2)))
  expect 100 * names.byte_size() <= 101 * build(kernel).byte_size()
  expect names.name_of(0) == "start" and names.number_of("start") == 0
  expect_both_directions(names, kernel.first_items(40))
}

// The kinds of list that a table stores in different ways.
type Layout = scattered | runs | short_series | even_series | uneven_series

fn Layout.symbol(self, first: u64, i: Int) -> Symbol {
  match self {
    :scattered => symbol(address_of(first, i), "word {i % 61} of {i % 67} in {i % 71}")
    :runs => symbol(first + u64(i + i / 3), "word {i % 61} of {i % 67} in {i % 71}")
    :short_series => symbol(first + u64(4 * i), "bank {i / 8} register {i % 8}")
    :even_series => symbol(first + u64(4 * i), "port {i / 32} pin {10 + i % 32}")
    :uneven_series => symbol(address_of(first, i), "handler{i}")
  }
}

// Expects that adding the far symbols costs a fixed amount, however many others there are.
fn expect_little_more(near: [Symbol], far: [Symbol], allowance: Int) {
  names = build(near + far)
  expect heap_size(names) <= heap_size(build(near)) + allowance
  expect_both_directions(names, near.first_items(20) + near.last_items(20) + far)
}

test "a few far numbers cost little, wherever they fall" (layout: Layout, seed: u64) {
  var rng = random.new(seed)

  // The others are in one or two clusters, so that far numbers fall below, between and above them.
  firsts = [u64(0x401000), 1 << 40, 0xffff_ffff_8100_0000]
  halves = [firsts[rng.below(3)], firsts[rng.below(3)]]
  near = List.filled_by(3000 + rng.below(128), i => layout.symbol(halves[i / 1600], i))
  places = [u64(0), 1 << 32, 1 << 56, 1 << 63, u64.max_value() - 2]
  far = List.filled_by(1 + rng.below(3), i => symbol(places[rng.below(5)] + u64(i), "far {i}"))
  expect_little_more(near, far, 400 * far.size)
}

test "far numbers at the ends of a series cost little" (low: u8, high: u8, is_even: Bool) {
  near = List.filled_by(3000 + Int(high), i => {
    symbol(if is_even { u64((1 << 32) + 16 * i) } else { address_of(1 << 32, i) }, "f{1010 + i}")
  })

  far = series_of(low % 4, 0, 1 << 20, i => "f{1010 - Int(low % 4) + i}")
    + series_of(high % 4, u64.max_value() - 4, 2, i => "f{1010 + near.size + i}")
  expect build(near + far).series_count() == 1
  expect_little_more(near, far, 400 * far.size)
}

test "one series with far numbers or a large counter costs the others nothing" {
  (step, counter) = each((u64(1) << 60, 0), (u64(1), 100_000_000_000_000))
  near = List.filled_by(8000, i => Layout.short_series.symbol(0, i))
  expect_little_more(near, series_of(8, 1 << 20, step, i => "far {counter + i}"), 400)
}

test "one very long name costs the others nothing" {
  near = List.filled_by(3000, i => Layout.scattered.symbol(1, i))
  expect_little_more(near, [symbol(0, "x.".repeat(30_000))], 30_000 + 400)
}

test "handlers at uneven addresses are five series, in a quarter of their text" {
  names = build(handlers())
  expect names.series_count() == 5 and names.byte_size() <= 147_222
}

test "an uneven series stays small when its ends are at the smallest and largest numbers" {
  var symbols = handlers().split_off(10_000)
  symbols[0].number = 0
  symbols[39_999].number = u64.max_value()
  names = build(symbols)
  expect names.series_count() == 1 and names.byte_size() <= 120_000
  expect_both_directions(names, symbols)
  for given in symbols {
    expect names.loose_number_of(given.name.upper_ascii()) == given.number
    if 0 < given.number < u64.max_value() {
      expect names.name_of(given.number - 1) is none and names.name_of(given.number + 1) is none
    }
  }
}

test "a series that's even but for one gap takes under 1,000 bytes" {
  symbols = List.filled_by(50_000, i => symbol(u64(256 * i + 16 * Int(i >= 30_000)), "handler{i}"))
  expect build(symbols).byte_size() < 1000
}

test "handlers that are split between a program and its kernel cost little more" {
  (start, base) = each(
    (25_000, u64(0xffff_ffff_8100_0000)),
    (25_000, u64(0x7f00_0000_0000)),
    (45_000, u64(0xffff_ffff_8100_0000)),
  )

  names = build(moved_up(handlers(), start, base - 0x401000))
  expect names.series_count() == 5 and names.byte_size() <= build(handlers()).byte_size() + 500
}

test "split handlers are found on either side of their gap, and nothing is found in it" {
  names = build(moved_up(handlers(), 25_000, 0xffff_ffff_8100_0000 - 0x401000))
  expect names.name_of(0xa1b700) == "handler24999" and names.number_of("handler24999") == 0xa1b700
  expect names.name_of(0xffff_ffff_8161_a810) == "handler25000"
  expect names.number_of("handler25000") == 0xffff_ffff_8161_a810
  expect names.name_of(0xa1b810) is none
}

test "four gaps among the handlers cost at most 2,000 bytes" {
  var symbols = handlers()
  for i, edit given in symbols { given.number += u64(i / 10_000) << 60 }
  expect build(symbols).byte_size() <= build(handlers()).byte_size() + 2000
}

test "functions that are split between a program and its kernel cost little more" {
  var program = kernel_list()
  for i, edit given in program { given.number = address_of(0x401000, i) }
  split = program[..50_000] + kernel_list()[50_000..]
  expect build(split).byte_size() <= build(program).byte_size() + 500
}

// Returns symbols in number order that are in each of the layouts in turn, a stretch at a time.
fn laid_out(layouts: [Layout], stretch: Size, count: Size) -> List<Symbol> {
  var symbols = List<Symbol>(), number = u64(0)
  for i in 0..count {
    layout = layouts[i / stretch % layouts.size]
    symbols.push(symbol(number, layout.symbol(0, i).name))
    number += layout.symbol(0, i + 1).number - layout.symbol(0, i).number
  }

  symbols
}

// Opens gaps of any width anywhere, and expects each to cost at most 500 bytes more than moving the
// same symbols up by `narrow` does.
fn expect_cheap_gaps(symbols: [Symbol], gap_count: Int, narrow: u64, edit rng: random.Rng) {
  var near = copy symbols, spread = copy symbols
  for _ in 0..gap_count {
    start = rng.below(symbols.size)
    near = moved_up(near, start, narrow)
    spread = moved_up(spread, start, u64(1) << (8 + rng.below(53)))
  }

  names = build(spread)
  expect heap_size(names) <= heap_size(build(near)) + 500 * gap_count
  expect_both_directions(names, spread)
}

test "each of up to ten gaps costs at most 500 bytes, in any mix of layouts" (seed: u64) {
  var rng = random.new(seed)
  layouts = rng.sample(Layout.all, 1 + rng.below(Layout.all.size))
  gap_count = [1, 1 + rng.below(10)][rng.below(2)]
  count = 1 + rng.below(5000)
  expect_cheap_gaps(laid_out(layouts, 61, count), gap_count, 0, edit rng)

  // Stretches of 64 line up with the samples, and are smaller for it. Any cut in a run or an even
  // series may lose that, so here a wide gap is compared with the narrowest.
  expect_cheap_gaps(laid_out(layouts, 64, count), gap_count, 1, edit rng)
}

// A gap cuts an even series in two, and here that takes their count past a power of two.
test "a gap costs no more in a large table" {
  layouts = each(Layout.all.chunks(1).list() + [Layout.all[..]])
  var rng = random.new(1)
  expect_cheap_gaps(laid_out(layouts, 61, 1 << 17), 1, 0, edit rng)
}
