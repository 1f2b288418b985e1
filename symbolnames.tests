// Tests which names are noticed as series, and how their members are looked up. These aren't in
// test/ because some read a table's private fields, to see which names are stored by themselves.

import random
import ./src/plain
import ./test/helpers {
  address_of, draw_numbers, expect_plain_answers, handlers, ideographs, moved_up, numbers_of,
  series_of, symbol,
}

test "a series is looked up in both directions, and stops at its ends" {
  names = build(ideographs(300))
  expect names.series_count() == 1
  expect names.name_of(0x4eab) == "CJK UNIFIED IDEOGRAPH-4EAB"
  expect names.number_of("CJK UNIFIED IDEOGRAPH-4F2B") == 0x4f2b
  expect names.number_of("CJK UNIFIED IDEOGRAPH-4f2b") is none
  expect names.loose_number_of("cjk unified ideograph 4e-ab") == 0x4eab
  expect names.name_of(0x4dff) is none and names.name_of(0x4f2c) is none
  for counter in ["4DFF", "4F2C", "04E00", "4E0", "4E0G", "+4E0", ""] {
    expect names.loose_number_of("CJK UNIFIED IDEOGRAPH-{counter}") is none
  }
}

test "a name that matches a member of a series is refused" {
  expect build(ideographs(20) + [symbol(1, "cjk unified ideograph 4e 07")]) fails :same_name(_, _)
}

test "two series that spell one name between them are refused" {
  symbols = series_of(10, 0, 1, i => "bank 1 {i}") + series_of(10, 50, 1, i => "bank {i}7")
  expect build(symbols) fails Refusal.same_name(symbol(7, "bank 1 7"), symbol(51, "bank 17"))
}

test "a series may reach the largest number, by the largest steps" {
  step = each(u64(1), u64.max_value() / 9)
  symbols = series_of(10, u64.max_value() - 9 * step, step, i => "{i}")
  expect build(symbols).series_count() == 1
  expect_plain_answers(symbols)
}

test "many series with the same words are told apart" {
  var symbols = List<Symbol>()
  for group in 0..8 {
    // Each of these breaks off, and goes on at another number.
    first = u64(1000 * (8 - group))
    symbols += series_of(8, first, 1, i => "slot {100 + 9 * group + i}")
    symbols += series_of(8, first + 100, 2, i => "SLOT-{(0xa00 + 8 * group + i).hex(3)}")
    symbols += series_of(8, first + 200, 1, i => "slot {i} of {group}")
    symbols += series_of(8, first + 300, 1, i => "bank {group} slot {i}")
  }

  expect build(symbols).series_count() == 32
  expect_plain_answers(symbols)
}

test "an uneven series is looked up in both directions, with nothing between its members" {
  names = build(handlers())
  expect names.name_of(0x7049c0) == "handler12345" and names.name_of(0x1035f10) == "handler49999"
  expect names.number_of("handler12345") == 0x7049c0
  expect names.loose_number_of("HANDLER-12 345") == 0x7049c0
  for number in [u64(0x401100), 0x7049c1, 0x1035f11] { expect names.name_of(number) is none }
  for name in ["handler50000", "handler012345"] {
    expect names.number_of(name) is none and names.loose_number_of(name) is none
  }
}

test "a name that's spelled differently amid an uneven series keeps its spelling" {
  var symbols = handlers()
  symbols[12_345] = symbol(0x7049c0, "Handler12345")
  names = build(symbols)
  expect names.name_of(0x7049c0) == "Handler12345" and names.number_of("handler12345") is none
  expect names.loose_number_of("handler12345") == 0x7049c0
}

test "a name that matches a member of an uneven series is refused" {
  expect build(handlers() + [symbol(1, "HANDLER 777")]) fails Refusal.same_name(
    symbol(1, "HANDLER 777"),
    symbol(address_of(0x401000, 777), "handler777"),
  )
}

data Run {
  prefix: List<plain.Part>,
  suffix: List<plain.Part>,
  is_hex: Bool,
  is_upper: Bool,
  padding: u8,
  first_counter: u8,
  count: u8,
  gap: u8,
  step: u8,
}

test "series of any form give the plain answers" (runs: List<Run>) {
  var symbols = List<Symbol>(), keys = Set<Text>(), number = u64(0)
  for run in runs.first_items(4) {
    prefix = plain.spell(run.prefix.first_items(3))
    suffix = plain.spell(run.suffix.first_items(3))
    number += u64(run.gap % 3)
    for i in 0..6 + Int(run.count % 16) {
      digits =
        (Int(run.first_counter) + i).to_radix(if run.is_hex { 16 } else { 10 }, run.padding % 5)
      name = "{prefix}{if run.is_upper { digits.upper_ascii() } else { digits }}{suffix}"

      // A name that would clash is left out, which makes a hole in the series.
      if keys.add(plain.key(name)) { symbols.push(symbol(number, name)) }
      number += 1 + u64(run.step % 3)
    }
  }

  expect_plain_answers(symbols.reversed())
}

test "any eight or more names that count up are stored as one series" (
  run: Run,
  first: u32,
  seed: u64,
) {
  radix = if run.is_hex { 16 } else { 10 }
  (prefix, suffix) = (plain.spell(run.prefix), plain.spell(run.suffix))
  count = 8 + Int(run.count)
  width = (Int(first) + count - 1).to_radix(radix, run.padding % 20).size
  even = series_of(count, u64(run.gap), 1 + u64(run.step), i => {
    digits = (Int(first) + i).to_radix(radix, width)
    "{prefix}{if run.is_upper { digits.upper_ascii() } else { digits }}{suffix}"
  })

  var rng = random.new(seed)
  numbers = draw_numbers(count, 20, 55, edit rng)
  for symbols in [even, List.filled_by(count, i => symbol(numbers[i], even[i].name))] {
    // No name is stored by itself.
    names = build(symbols)
    expect names.series_count() == 1 and names.names.size() == 0
  }
}

test "series that are spaced in any way give the plain answers" (seed: u64) {
  var rng = random.new(seed)
  numbers = draw_numbers(70, 20, [1, 4, 57][rng.below(3)], edit rng)

  // Now and then the name changes, which ends a series and may leave a few names out of any.
  var symbols = List<Symbol>(), bank = 0
  for i, number in numbers {
    bank += Int(rng.below(15) == 0)
    symbols.push(symbol(number, "bank {bank}, slot {i}"))
  }

  expect_plain_answers(symbols)
}

test "a counter may run up to the last value of its fifteen digits" {
  symbols = series_of(20, 7, 3, i => "page {(0xfff_ffff_ffff_ffec + i).hex(15)}")
  expect build(symbols).series_count() == 1
  expect_plain_answers(symbols)
}

// Adds one to a counter of any length, as it's done on paper.
fn next_counter(counter: Str, alphabet: Str) -> Text {
  last = counter.bytes.last() else return "1"
  digit = alphabet.find(last) else panic("a digit")
  rest = counter[..counter.size - 1]
  if digit + 1 < alphabet.size { return rest + alphabet[digit + 1..digit + 2] }
  next_counter(rest, alphabet) + "0"
}

// Returns symbols that are numbered from 0, and whose counters go up by one from `first`.
fn counting(count: Size, prefix: Str, first: Str, alphabet: Str = "0123456789") -> List<Symbol> {
  var symbols = List<Symbol>(), counter: Text = first
  for i in 0..count {
    symbols.push(symbol(u64(i), prefix + counter))
    counter = next_counter(counter, alphabet)
  }

  symbols
}

test "a counter may carry into its sixteenth digit, or past 64 bits" {
  symbols = each(
    counting(8, "id ", "1999999999999996"),
    counting(16, "id ", "1999999999999992"),
    counting(8, "sub_", "0ffffffffffffffc", "0123456789abcdef"),
    counting(8, "id ", "1999999999999999999999999999996"),
  )

  expect build(symbols).series_count() == 1
  expect_plain_answers(symbols)
}

test "a long counter is looked up and searched after its carry" {
  names = build(counting(8, "id ", "1999999999999996"))
  expect names.loose_number_of("ID_2000000000000000") == 4
  expect names.loose_number_of(each("id 2000000000000004", "id 1000000000000000")) is none
  expect names.search("id 2", 0, 50).symbols.map(found => found.number) == [4, 5, 6, 7]
}

test "a carry and a wide gap may fall together" {
  far = u64(1) << 63
  names = build(moved_up(counting(8, "id ", "1999999999999996"), 4, far - 4))
  expect names.series_count() == 1
  expect names.name_of(far) == "id 2000000000000000" and names.name_of(4) is none
  page = names.search("id", 3, 2)
  expect numbers_of(page) == [3, far] and page.count == 8
}

test "a long counter still needs eight names, and starts a new series where it gains a digit" {
  expect build(counting(7, "id ", "1999999999999996")).series_count() == 0
  expect build(counting(8, "id ", "999999999999996")).series_count() == 0
  expect build(counting(16, "id ", "999999999999992")).series_count() == 2
}

test "a counter may carry through any number of digits, at any member" (run: Run, seed: u64) {
  var rng = random.new(seed)
  alphabet = ["0123456789", "0123456789abcdef", "0123456789ABCDEF"][rng.below(3)]
  digits = alphabet.char_list()
  leading = Text.from_chars(List.filled_by(rng.below(4), _ => digits[rng.below(digits.size)]))
  carried = alphabet[alphabet.size - 1..].repeat(rng.below(36))
  first = "{leading}{carried}{digits[rng.below(digits.size)]}"
  suffix = plain.spell(run.suffix.first_items(3))
  symbols = counting(1 + rng.below(24), plain.spell(run.prefix.first_items(3)), first, alphabet)
    .map(given => symbol(given.number, given.name + suffix))

  // Each eight or more with as many digits are one series, and only the rest are stored singly.
  lengths = symbols.chunks_by(given => given.name.size).map(same => same.size)
  names = build(symbols)
  expect names.series_count() == lengths.count(length => length >= 8)
  expect names.names.size() == lengths.filter(length => length < 8).sum()
  expect_plain_answers(symbols)
}
