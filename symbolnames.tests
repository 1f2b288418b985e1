import random
import sim
import unicode
import ./src/plain
import ./test/helpers {
  address_of, expect_both_directions, handlers, ideographs, letter_table, series_of, symbol,
}

test "a number leads to its name, and other numbers to nothing" {
  names = letter_table()
  expect names.size == 11
  expect names.name_of(0xe5) == "LATIN SMALL LETTER A WITH RING ABOVE"
  expect names.name_of(0x62) == "LATIN SMALL LETTER B"
  for number in [u64(0), 0x60, 0x63, 0x2012, u64.max_value()] {
    expect names.name_of(number) is none
  }
}

test "a name is appended to what the caller has, and a missing one changes nothing" {
  var line = "a: "
  expect not letter_table().append_name(0x63, edit line) and line == "a: "
  expect letter_table().append_name(0x61, edit line) and line == "a: LATIN SMALL LETTER A"
}

test "an exact lookup takes only the name as it was given" {
  expect letter_table().number_of("NON-BREAKING HYPHEN") == 0x2011
  expect letter_table().number_of(each("NON BREAKING HYPHEN", "Non-breaking hyphen", "")) is none
}

test "a loose lookup ignores case, spaces and hyphens, even inside a word" {
  name = each("non breaking hyphen", "NonBreakingHyphen", " -n-on  brea king-HYPHEN- ")
  expect letter_table().loose_number_of(name) == 0x2011
}

test "a loose lookup doesn't take part of a name, or more than one" {
  name = each("", "latin small letter", "latin small letter a w", "latin.small.letter.a")
  expect letter_table().loose_number_of(name) is none
}

test "an empty table finds nothing" {
  names = build([])
  expect names.name_of(0) is none and names.number_of("") is none
  expect names.loose_number_of("a1") is none
}

test "odd names come back exactly" {
  name = each("", " ", "-", " a", "a ", "a  b", "a - b", "a\n\u{0}", "Ærø 😀 ", "x".repeat(70_000))
  names = build([symbol(0, "a b c"), symbol(u64.max_value(), name)])
  expect names.name_of(u64.max_value()) == name and names.name_of(0) == "a b c"
  expect names.number_of(name) == u64.max_value()
}

test "names that differ only in case, spaces and hyphens are refused" {
  (a, b) = each(
    ("RING", "RING"),
    ("RING ABOVE", "ring-above"),
    ("O-E", "OE"),
    ("TIBETAN LETTER A", "TIBETAN LETTER -A"),
    ("AB C", "A BC"),
    ("École", "éCOLE"),
    ("", " - "),
  )

  expect build([symbol(9, b), symbol(5, "other"), symbol(1, a)]) fails Refusal.same_name(
    symbol(1, a),
    symbol(9, b),
  )
}

test "ß isn't ss, and U+2011 isn't a hyphen" {
  names = build([symbol(1, "Maße"), symbol(2, "Masse"), symbol(3, "a-b"), symbol(4, "a\u{2011}b")])
  expect names.loose_number_of("MASSE") == 2 and names.loose_number_of("MAßE") == 1
  expect names.loose_number_of("A B") == 3 and names.loose_number_of("A\u{2011}B") == 4
  expect names.loose_number_of("a\u{a0}b") is none
}

test "a number can't be given twice" {
  expect build([symbol(7, "a"), symbol(1, "b"), symbol(7, "c")]) fails Refusal.same_number(
    symbol(7, "a"),
    symbol(7, "c"),
  )
}

test "a refusal names both symbols" {
  expect "{Refusal.same_number(symbol(7, "a"), symbol(7, "c"))}"
    == `7 is the number of both "a" and "c"`
  expect "{Refusal.same_name(symbol(1, "O-E"), symbol(2, "oe"))}"
    == `"O-E" (1) and "oe" (2) are the same apart from case, spaces and hyphens`
}

// Compares a table with a list that's searched from the start, on each symbol and its neighbors.
fn expect_plain_answers(symbols: [Symbol]) {
  keys = symbols.map(given => plain.key(given.name))
  numbers = symbols.map(given => given.number)
  if Set.of(keys).size < symbols.size or Set.of(numbers).size < symbols.size {
    expect build(symbols) fails _
    return
  }

  names = build(symbols)
  expect names.size == symbols.size
  for number in numbers.flat_map(n => [n -% 1, n, n +% 1]) {
    expect names.name_of(number) == numbers.find(number).map(i => copy symbols[i].name)
  }

  for name in symbols.flat_map(given => names_near(given.name)) {
    expect names.number_of(name) == symbols.first_where(given => given.name == name)?.number
    expect names.loose_number_of(name) == plain.find_loosely(keys, name).map(i => numbers[i])
  }
}

// Returns the name, other spellings of it, and names that a slip of one character would make.
fn names_near(name: Str) -> List<Text> {
  chars = name.char_list()
  [
    name,
    name.lower_ascii(),
    unicode.upper(name),
    chars.map(char => "{char}").join("- "),
    chars.map(char => "{char}").join("_"),
    name.replace(" ", "_").replace("-", "_"),
    name.replace("_", " "),
    "_{name}",
    "{name}_",
    "{name}0",
    "0{name}",
    Text.from_chars(chars.first_items(max(chars.size - 1, 0))),
    name.replace_first("0", ""),
    name.replace_first("0", "00"),
    name.replace_first("1", "2"),
    name.replace_first("9", "a"),
  ]
}

test "any symbols give the plain answers" (symbols: List<Symbol>) { expect_plain_answers(symbols) }

test "names that are much alike give the plain answers" (spellings: List<List<plain.Part>>) {
  var symbols = List<Symbol>(), keys = Set<Text>()
  for i, parts in spellings {
    name = plain.spell(parts)
    if keys.add(plain.key(name)) {
      symbols.push(symbol(u64(i), name))
    } else {
      expect build(symbols + [symbol(u64(i), name)]) fails :same_name(_, _)
    }
  }

  expect_plain_answers(symbols)
}

test "a series is looked up in both directions, and stops at its ends" {
  names = build(ideographs(300))
  expect names.series_count() == 1
  expect names.name_of(0x4eab) == "CJK UNIFIED IDEOGRAPH-4EAB"
  expect names.number_of("CJK UNIFIED IDEOGRAPH-4F2B") == 0x4f2b
  expect names.number_of("CJK UNIFIED IDEOGRAPH-4f2b") is none
  expect names.loose_number_of("cjk unified ideograph 4e-ab") == 0x4eab
  expect names.name_of(0x4dff) is none and names.name_of(0x4f2c) is none
  for counter in ["4DFF", "4F2C", "04E00", "4E0", "4E0G", "+4E0", ""] {
    expect names.loose_number_of("CJK UNIFIED IDEOGRAPH-{counter}") is none
  }
}

test "a long series takes no more room than a short one" {
  expect build(ideographs(3000)).byte_size() <= build(ideographs(8)).byte_size() + 1
  expect build(ideographs(8)).byte_size() < 300
}

test "a name that matches a member of a series is refused" {
  expect build(ideographs(20) + [symbol(1, "cjk unified ideograph 4e 07")]) fails :same_name(_, _)
}

test "two series that spell one name between them are refused" {
  symbols = series_of(10, 0, 1, i => "bank 1 {i}") + series_of(10, 50, 1, i => "bank {i}7")
  expect build(symbols) fails Refusal.same_name(symbol(7, "bank 1 7"), symbol(51, "bank 17"))
}

test "a series may reach the largest number, by the largest steps" {
  step = each(u64(1), u64.max_value() / 9)
  symbols = series_of(10, u64.max_value() - 9 * step, step, i => "{i}")
  expect build(symbols).series_count() == 1
  expect_plain_answers(symbols)
}

test "many series with the same words are told apart" {
  var symbols = List<Symbol>()
  for group in 0..8 {
    // Each of these breaks off, and goes on at another number.
    first = u64(1000 * (8 - group))
    symbols += series_of(8, first, 1, i => "slot {100 + 9 * group + i}")
    symbols += series_of(8, first + 100, 2, i => "SLOT-{(0xa00 + 8 * group + i).hex(3)}")
    symbols += series_of(8, first + 200, 1, i => "slot {i} of {group}")
    symbols += series_of(8, first + 300, 1, i => "bank {group} slot {i}")
  }

  expect build(symbols).series_count() == 32
  expect_plain_answers(symbols)
}

data Run {
  prefix: List<plain.Part>,
  suffix: List<plain.Part>,
  is_hex: Bool,
  is_upper: Bool,
  padding: u8,
  first_counter: u8,
  count: u8,
  gap: u8,
  step: u8,
}

test "series of any form give the plain answers" (runs: List<Run>) {
  var symbols = List<Symbol>(), keys = Set<Text>(), number = u64(0)
  for run in runs.first_items(4) {
    prefix = plain.spell(run.prefix.first_items(3))
    suffix = plain.spell(run.suffix.first_items(3))
    number += u64(run.gap % 3)
    for i in 0..6 + Int(run.count % 16) {
      digits =
        (Int(run.first_counter) + i).to_radix(if run.is_hex { 16 } else { 10 }, run.padding % 5)
      name = "{prefix}{if run.is_upper { digits.upper_ascii() } else { digits }}{suffix}"

      // A name that would clash is left out, which makes a hole in the series.
      if keys.add(plain.key(name)) { symbols.push(symbol(number, name)) }
      number += 1 + u64(run.step % 3)
    }
  }

  expect_plain_answers(symbols.reversed())
}

// Returns rising numbers in stretches of up to `longest`. A stretch's gaps are all the same or all
// drawn, and take up to `bits` bits.
fn draw_numbers(count: Size, longest: Size, bits: Size, edit rng: random.Rng) -> List<u64> {
  var numbers = List<u64>(), number = u64(rng.below(3))
  while numbers.size < count {
    largest = 1 << rng.below(bits + 1)
    (is_even, step) = (rng.below(2) == 0, rng.below(largest))
    for _ in 0..min(1 + rng.below(longest), count - numbers.size) {
      numbers.push(number)
      number += 1 + u64(if is_even { step } else { rng.below(largest) })
    }
  }

  numbers
}

test "any eight or more names that count up are stored as one series" (
  run: Run,
  first: u32,
  seed: u64,
) {
  radix = if run.is_hex { 16 } else { 10 }
  (prefix, suffix) = (plain.spell(run.prefix), plain.spell(run.suffix))
  count = 8 + Int(run.count)
  width = (Int(first) + count - 1).to_radix(radix, run.padding % 20).size
  even = series_of(count, u64(run.gap), 1 + u64(run.step), i => {
    digits = (Int(first) + i).to_radix(radix, width)
    "{prefix}{if run.is_upper { digits.upper_ascii() } else { digits }}{suffix}"
  })

  var rng = random.new(seed)
  numbers = draw_numbers(count, 20, 55, edit rng)
  for symbols in [even, List.filled_by(count, i => symbol(numbers[i], even[i].name))] {
    // No name is stored by itself.
    names = build(symbols)
    expect names.series_count() == 1 and names.names.size() == 0
  }
}

test "series that are spaced in any way give the plain answers" (seed: u64) {
  var rng = random.new(seed)
  numbers = draw_numbers(70, 20, [1, 4, 57][rng.below(3)], edit rng)

  // Now and then the name changes, which ends a series and may leave a few names out of any.
  var symbols = List<Symbol>(), bank = 0
  for i, number in numbers {
    bank += Int(rng.below(15) == 0)
    symbols.push(symbol(number, "bank {bank}, slot {i}"))
  }

  expect_plain_answers(symbols)
}

test "a series takes under a quarter of its text, however it's spaced" (seed: u64) {
  var rng = random.new(seed)
  numbers = draw_numbers(2000, 1 << rng.below(10), rng.below(33), edit rng)
  symbols = List.filled_by(2000, i => symbol(numbers[i], "interrupt_handler_{1000 + i}"))
  expect 4 * heap_size(build(symbols)) < symbols.sum(given => given.name.size)
}

test "a counter may run up to the last value of its fifteen digits" {
  symbols = series_of(20, 7, 3, i => "page {(0xfff_ffff_ffff_ffec + i).hex(15)}")
  expect build(symbols).series_count() == 1
  expect_plain_answers(symbols)
}

// Adds one to a counter of any length, as it's done on paper.
fn next_counter(counter: Str, alphabet: Str) -> Text {
  last = counter.bytes.last() else return "1"
  digit = alphabet.find(last) else panic("a digit")
  rest = counter[..counter.size - 1]
  if digit + 1 < alphabet.size { return rest + alphabet[digit + 1..digit + 2] }
  next_counter(rest, alphabet) + "0"
}

// Returns symbols that are numbered from 0, and whose counters go up by one from `first`.
fn counting(count: Size, prefix: Str, first: Str, alphabet: Str = "0123456789") -> List<Symbol> {
  var symbols = List<Symbol>(), counter: Text = first
  for i in 0..count {
    symbols.push(symbol(u64(i), prefix + counter))
    counter = next_counter(counter, alphabet)
  }

  symbols
}

test "a counter may carry into its sixteenth digit, or past 64 bits" {
  symbols = each(
    counting(8, "id ", "1999999999999996"),
    counting(16, "id ", "1999999999999992"),
    counting(8, "sub_", "0ffffffffffffffc", "0123456789abcdef"),
    counting(8, "id ", "1999999999999999999999999999996"),
  )

  expect build(symbols).series_count() == 1
  expect_plain_answers(symbols)
}

test "a long counter is looked up and searched after its carry" {
  names = build(counting(8, "id ", "1999999999999996"))
  expect names.loose_number_of("ID_2000000000000000") == 4
  expect names.loose_number_of(each("id 2000000000000004", "id 1000000000000000")) is none
  expect names.search("id 2", 0, 50).symbols.map(found => found.number) == [4, 5, 6, 7]
}

test "a long counter still needs eight names, and starts a new series where it gains a digit" {
  expect build(counting(7, "id ", "1999999999999996")).series_count() == 0
  expect build(counting(8, "id ", "999999999999996")).series_count() == 0
  expect build(counting(16, "id ", "999999999999992")).series_count() == 2
}

test "a counter may carry through any number of digits, at any member" (run: Run, seed: u64) {
  var rng = random.new(seed)
  alphabet = ["0123456789", "0123456789abcdef", "0123456789ABCDEF"][rng.below(3)]
  digits = alphabet.char_list()
  leading = Text.from_chars(List.filled_by(rng.below(4), _ => digits[rng.below(digits.size)]))
  carried = alphabet[alphabet.size - 1..].repeat(rng.below(36))
  first = "{leading}{carried}{digits[rng.below(digits.size)]}"
  suffix = plain.spell(run.suffix.first_items(3))
  symbols = counting(1 + rng.below(24), plain.spell(run.prefix.first_items(3)), first, alphabet)
    .map(given => symbol(given.number, given.name + suffix))

  // Each eight or more with as many digits are one series, and only the rest are stored singly.
  lengths = symbols.chunks_by(given => given.name.size).map(same => same.size)
  names = build(symbols)
  expect names.series_count() == lengths.count(length => length >= 8)
  expect names.names.size() == lengths.filter(length => length < 8).sum()
  expect_plain_answers(symbols)
}

// Measures a table without its help, by what a copy of it asks of the heap. That includes any field
// that's added later.
fn heap_size(names: Table) -> Int {
  var copies = List<Table>()
  copies.reserve(1)
  sim.bytes_allocated(() => copies.push(copy names))
}

test "byte_size counts all that a table holds" (singles: u8, series: u8, uneven: u8, far: Bool) {
  var symbols = series_of(singles, 0, 3, i => "WORD {i * i} OF {i % 7}")
  for i in 0..Int(series % 8) {
    symbols += series_of(9, u64(1000 + 100 * i), u64(1 + i), n => "bank {n}{"z".repeat(i)}")
  }

  symbols += List.filled_by(uneven, i => symbol(address_of(2000, i), "handler{i}"))
  if far { symbols.push(symbol(u64.max_value(), "end")) }

  names = build(symbols)
  expect names.byte_size() == heap_size(names)
}

test "names that share words take under a third of their size" {
  var symbols = List<Symbol>()
  for script in ["LATIN", "GREEK", "CYRILLIC"] {
    for letter in "ABCDEFGHIJKLMNOPQRSTUVWXYZ".chars {
      for mark in ["RING ABOVE", "RING BELOW", "ACUTE", "DOUBLE GRAVE"] {
        symbols.push(symbol(u64(symbols.size), "{script} SMALL LETTER {letter} WITH {mark}"))
      }
    }
  }

  expect 3 * heap_size(build(symbols)) < symbols.sum(given => given.name.size)
}

// Returns a symbol for each way to pick three of the words in turn.
fn phrases_of(words: [Text], between: Str) -> List<Symbol> {
  names = words.flat_map(a => words.flat_map(b => words.map(c => [a, b, c].join(between))))
  List.filled_by(names.size, i => symbol(u64(i), names[i]))
}

test "Russian names in camel case and Japanese names with middle dots share their words" {
  (words, between) = each(
    ("Получить Значение Текущего Элемента Списка Документа", ""),
    ("ラテン スモール レター ウィズ リング アバブ", "・"),
  )

  symbols = phrases_of(words.words().map(word => "{word}"), between)
  expect 3 * heap_size(build(symbols)) < symbols.sum(given => given.name.size)
}

// Draws a character from one of these Unicode categories, so that the small ones come up as well.
fn draw_char(categories: [Str], edit rng: random.Rng) -> Char {
  ranges = unicode.category_ranges(categories[rng.below(categories.size)]) else panic("a category")
  at = 2 * rng.below(ranges.size / 2)
  Char.of(u32(ranges[at] + rng.below(ranges[at + 1] - ranges[at] + 1))) else panic("a character")
}

fn draw_text(categories: [Str], edit rng: random.Rng) -> Text {
  Text.from_chars(List.filled_by(8, _ => draw_char(categories, edit rng)))
}

// A table needs each word twice, since it may end a name or not, and a few bytes for each name.
fn expect_shared_words(words: [Text], between: Str) {
  symbols = phrases_of(words, between)
  names = build(symbols)
  expect heap_size(names) <= 2 * words.sum(word => word.size) + 8 * symbols.size
  expect_both_directions(names, symbols)
}

test "words in any script are shared, whatever space or punctuation is between them" (seed: u64) {
  var rng = random.new(seed)
  words = List.filled_by(6, i => draw_text(["Ll", "Lo", "Lm", "M", "N"], edit rng) + "{i * i}z")
  between = draw_char(["Z", "Pc", "Pd", "Ps", "Pe", "Pi", "Pf", "Po", "Cc", "Cf"], edit rng)
  expect_shared_words(words, "{between}")
}

test "words in camel case are shared in any alphabet" (seed: u64) {
  var rng = random.new(seed)
  words =
    List.filled_by(6, i => "{draw_char(["Lu"], edit rng)}{i * i}{draw_text(["Ll"], edit rng)}")
  expect_shared_words(words, "")
}

fn kernel_list() -> List<Symbol> {
  words = ["read", "write", "open", "close", "file", "page", "lock", "node", "queue", "timer"]
  List.filled_by(100_000, i => {
    name = i.zero_pad(5).bytes.map(digit => words[digit - '0']).join("_")
    symbol(address_of(0xffff_ffff_8100_0000, i), name)
  })
}

test "a symbol at 0, or a run of two, adds at most 1% to a kernel's table" {
  kernel = kernel_list()
  far = [symbol(0, "start"), symbol(1, "next")]
  names = build(kernel + far.first_items(each(1, 2)))
  expect 100 * names.byte_size() <= 101 * build(kernel).byte_size()
  expect names.name_of(0) == "start" and names.number_of("start") == 0
  expect_both_directions(names, kernel.first_items(40))
}

// The kinds of list that a table stores in different ways.
type Layout = scattered | runs | short_series | even_series | uneven_series

fn Layout.symbol(self, first: u64, i: Int) -> Symbol {
  match self {
    :scattered => symbol(address_of(first, i), "word {i % 61} of {i % 67} in {i % 71}")
    :runs => symbol(first + u64(i + i / 3), "word {i % 61} of {i % 67} in {i % 71}")
    :short_series => symbol(first + u64(4 * i), "bank {i / 8} register {i % 8}")
    :even_series => symbol(first + u64(4 * i), "port {i / 32} pin {10 + i % 32}")
    :uneven_series => symbol(address_of(first, i), "handler{i}")
  }
}

// Expects that adding the far symbols costs a fixed amount, however many others there are.
fn expect_little_more(near: [Symbol], far: [Symbol], allowance: Int) {
  names = build(near + far)
  expect heap_size(names) <= heap_size(build(near)) + allowance
  expect_both_directions(names, near.first_items(20) + near.last_items(20) + far)
}

test "a few far numbers cost little, wherever they fall" (layout: Layout, seed: u64) {
  var rng = random.new(seed)

  // The others are in one or two clusters, so that far numbers fall below, between and above them.
  firsts = [u64(0x401000), 1 << 40, 0xffff_ffff_8100_0000]
  halves = [firsts[rng.below(3)], firsts[rng.below(3)]]
  near = List.filled_by(3000 + rng.below(128), i => layout.symbol(halves[i / 1600], i))
  places = [u64(0), 1 << 32, 1 << 56, 1 << 63, u64.max_value() - 2]
  far = List.filled_by(1 + rng.below(3), i => symbol(places[rng.below(5)] + u64(i), "far {i}"))
  expect_little_more(near, far, 400 * far.size)
}

test "far numbers at the ends of a series cost little" (low: u8, high: u8, is_even: Bool) {
  near = List.filled_by(3000 + Int(high), i => {
    symbol(if is_even { u64((1 << 32) + 16 * i) } else { address_of(1 << 32, i) }, "f{1010 + i}")
  })

  far = series_of(low % 4, 0, 1 << 20, i => "f{1010 - Int(low % 4) + i}")
    + series_of(high % 4, u64.max_value() - 4, 2, i => "f{1010 + near.size + i}")
  expect build(near + far).series_count() == 1
  expect_little_more(near, far, 400 * far.size)
}

test "one series with far numbers or a large counter costs the others nothing" {
  (step, counter) = each((u64(1) << 60, 0), (u64(1), 100_000_000_000_000))
  near = List.filled_by(8000, i => Layout.short_series.symbol(0, i))
  expect_little_more(near, series_of(8, 1 << 20, step, i => "far {counter + i}"), 400)
}

test "one very long name costs the others nothing" {
  near = List.filled_by(3000, i => Layout.scattered.symbol(1, i))
  expect_little_more(near, [symbol(0, "x.".repeat(30_000))], 30_000 + 400)
}

test "handlers at uneven addresses are five series, in a quarter of their text" {
  names = build(handlers())
  expect names.series_count() == 5 and names.byte_size() <= 147_222
}

test "an uneven series is looked up in both directions, with nothing between its members" {
  names = build(handlers())
  expect names.name_of(0x7049c0) == "handler12345" and names.name_of(0x1035f10) == "handler49999"
  expect names.number_of("handler12345") == 0x7049c0
  expect names.loose_number_of("HANDLER-12 345") == 0x7049c0
  for number in [u64(0x401100), 0x7049c1, 0x1035f11] { expect names.name_of(number) is none }
  for name in ["handler50000", "handler012345"] {
    expect names.number_of(name) is none and names.loose_number_of(name) is none
  }
}

test "a name that's spelled differently amid an uneven series keeps its spelling" {
  var symbols = handlers()
  symbols[12_345] = symbol(0x7049c0, "Handler12345")
  names = build(symbols)
  expect names.name_of(0x7049c0) == "Handler12345" and names.number_of("handler12345") is none
  expect names.loose_number_of("handler12345") == 0x7049c0
}

test "a name that matches a member of an uneven series is refused" {
  expect build(handlers() + [symbol(1, "HANDLER 777")]) fails Refusal.same_name(
    symbol(1, "HANDLER 777"),
    symbol(address_of(0x401000, 777), "handler777"),
  )
}

test "an uneven series stays small when its ends are at the smallest and largest numbers" {
  var symbols = handlers().split_off(10_000)
  symbols[0].number = 0
  symbols[39_999].number = u64.max_value()
  names = build(symbols)
  expect names.series_count() == 1 and names.byte_size() <= 120_000
  expect_both_directions(names, symbols)
  for given in symbols {
    expect names.loose_number_of(given.name.upper_ascii()) == given.number
    if 0 < given.number < u64.max_value() {
      expect names.name_of(given.number - 1) is none and names.name_of(given.number + 1) is none
    }
  }
}

test "a series that's even but for one gap takes under 1,000 bytes" {
  symbols = List.filled_by(50_000, i => symbol(u64(256 * i + 16 * Int(i >= 30_000)), "handler{i}"))
  expect build(symbols).byte_size() < 1000
}

// Returns the symbols with `by` added to the numbers from position `start` on.
fn moved_up(symbols: [Symbol], start: Int, by: u64) -> List<Symbol> {
  symbols[..start] + symbols[start..].map(given => symbol(given.number + by, given.name))
}

test "handlers that are split between a program and its kernel cost little more" {
  (start, base) = each(
    (25_000, u64(0xffff_ffff_8100_0000)),
    (25_000, u64(0x7f00_0000_0000)),
    (45_000, u64(0xffff_ffff_8100_0000)),
  )

  names = build(moved_up(handlers(), start, base - 0x401000))
  expect names.series_count() == 5 and names.byte_size() <= build(handlers()).byte_size() + 500
}

test "split handlers are found on either side of their gap, and nothing is found in it" {
  names = build(moved_up(handlers(), 25_000, 0xffff_ffff_8100_0000 - 0x401000))
  expect names.name_of(0xa1b700) == "handler24999" and names.number_of("handler24999") == 0xa1b700
  expect names.name_of(0xffff_ffff_8161_a810) == "handler25000"
  expect names.number_of("handler25000") == 0xffff_ffff_8161_a810
  expect names.name_of(0xa1b810) is none
}

test "four gaps among the handlers cost at most 2,000 bytes" {
  var symbols = handlers()
  for i, edit given in symbols { given.number += u64(i / 10_000) << 60 }
  expect build(symbols).byte_size() <= build(handlers()).byte_size() + 2000
}

test "functions that are split between a program and its kernel cost little more" {
  var program = kernel_list()
  for i, edit given in program { given.number = address_of(0x401000, i) }
  split = program[..50_000] + kernel_list()[50_000..]
  expect build(split).byte_size() <= build(program).byte_size() + 500
}

// Returns symbols in number order that are in each of the layouts in turn, a stretch at a time.
fn laid_out(layouts: [Layout], stretch: Size, count: Size) -> List<Symbol> {
  var symbols = List<Symbol>(), number = u64(0)
  for i in 0..count {
    layout = layouts[i / stretch % layouts.size]
    symbols.push(symbol(number, layout.symbol(0, i).name))
    number += layout.symbol(0, i + 1).number - layout.symbol(0, i).number
  }

  symbols
}

// Opens gaps of any width anywhere, and expects each to cost at most 500 bytes more than moving the
// same symbols up by `narrow` does.
fn expect_cheap_gaps(symbols: [Symbol], gap_count: Int, narrow: u64, edit rng: random.Rng) {
  var near = copy symbols, spread = copy symbols
  for _ in 0..gap_count {
    start = rng.below(symbols.size)
    near = moved_up(near, start, narrow)
    spread = moved_up(spread, start, u64(1) << (8 + rng.below(53)))
  }

  names = build(spread)
  expect heap_size(names) <= heap_size(build(near)) + 500 * gap_count
  expect_both_directions(names, spread)
}

test "each of up to ten gaps costs at most 500 bytes, in any mix of layouts" (seed: u64) {
  var rng = random.new(seed)
  layouts = rng.sample(Layout.all, 1 + rng.below(Layout.all.size))
  gap_count = [1, 1 + rng.below(10)][rng.below(2)]
  count = 1 + rng.below(5000)
  expect_cheap_gaps(laid_out(layouts, 61, count), gap_count, 0, edit rng)

  // Stretches of 64 line up with the samples, and are smaller for it. Any cut in a run or an even
  // series may lose that, so here a wide gap is compared with the narrowest.
  expect_cheap_gaps(laid_out(layouts, 64, count), gap_count, 1, edit rng)
}

// A gap cuts an even series in two, and here that takes their count past a power of two.
test "a gap costs no more in a large table" {
  layouts = each(Layout.all.chunks(1).list() + [Layout.all[..]])
  var rng = random.new(1)
  expect_cheap_gaps(laid_out(layouts, 61, 1 << 17), 1, 0, edit rng)
}
