// Tests lookups in both directions, and which tables are refused.

import symbolnames { Refusal, Symbol, build }
import ../src/plain
import ./helpers { expect_plain_answers, letter_table, search, symbol, table_of }

test "a number leads to its name, and other numbers to nothing" {
  names = letter_table()
  expect names.size == 11
  expect names.name_of(0xe5) == "LATIN SMALL LETTER A WITH RING ABOVE"
  expect names.name_of(0x62) == "LATIN SMALL LETTER B"
  for number in [u64(0), 0x60, 0x63, 0x2012, u64.max_value()] {
    expect names.name_of(number) is none
  }
}

test "a name is appended to what the caller has, and a missing one changes nothing" {
  var line = "a: "
  expect not letter_table().append_name(0x63, edit line) and line == "a: "
  expect letter_table().append_name(0x61, edit line) and line == "a: LATIN SMALL LETTER A"
}

test "an exact lookup takes only the name as it was given" {
  expect letter_table().number_of("NON-BREAKING HYPHEN") == 0x2011
  expect letter_table().number_of(each("NON BREAKING HYPHEN", "Non-breaking hyphen", "")) is none
}

test "a loose lookup ignores case, spaces and hyphens, even inside a word" {
  name = each("non breaking hyphen", "NonBreakingHyphen", " -n-on  brea king-HYPHEN- ")
  expect letter_table().loose_number_of(name) == 0x2011
}

test "a loose lookup doesn't take part of a name, or more than one" {
  name = each("", "latin small letter", "latin small letter a w", "latin.small.letter.a")
  expect letter_table().loose_number_of(name) is none
}

test "an empty table finds nothing" {
  names = build([])
  expect names.name_of(0) is none and names.number_of("") is none
  expect names.loose_number_of("a1") is none
}

test "odd names come back exactly" {
  name = each("", " ", "-", " a", "a ", "a  b", "a - b", "a\n\u{0}", "Ærø 😀 ", "x".repeat(70_000))
  names = build([symbol(0, "a b c"), symbol(u64.max_value(), name)])
  expect names.name_of(u64.max_value()) == name and names.name_of(0) == "a b c"
  expect names.number_of(name) == u64.max_value()
}

test "names that differ only in case, spaces and hyphens are refused" {
  (a, b) = each(
    ("RING", "RING"),
    ("RING ABOVE", "ring-above"),
    ("O-E", "OE"),
    ("TIBETAN LETTER A", "TIBETAN LETTER -A"),
    ("AB C", "A BC"),
    ("École", "éCOLE"),
    ("", " - "),
  )

  expect build([symbol(9, b), symbol(5, "other"), symbol(1, a)]) fails Refusal.same_name(
    symbol(1, a),
    symbol(9, b),
  )
}

test "ß isn't ss, and U+2011 isn't a hyphen" {
  names = build([symbol(1, "Maße"), symbol(2, "Masse"), symbol(3, "a-b"), symbol(4, "a\u{2011}b")])
  expect names.loose_number_of("MASSE") == 2 and names.loose_number_of("MAßE") == 1
  expect names.loose_number_of("A B") == 3 and names.loose_number_of("A\u{2011}B") == 4
  expect names.loose_number_of("a\u{a0}b") is none
}

test "a number can't be given twice" {
  expect build([symbol(7, "a"), symbol(1, "b"), symbol(7, "c")]) fails Refusal.same_number(
    symbol(7, "a"),
    symbol(7, "c"),
  )
}

test "a refusal names both symbols" {
  expect "{Refusal.same_number(symbol(7, "a"), symbol(7, "c"))}"
    == `7 is the number of both "a" and "c"`
  expect "{Refusal.same_name(symbol(1, "O-E"), symbol(2, "oe"))}"
    == `"O-E" (1) and "oe" (2) are the same apart from case, spaces and hyphens`
}

test "any symbols give the plain answers" (symbols: List<Symbol>) { expect_plain_answers(symbols) }

test "names that are much alike give the plain answers" (spellings: List<List<plain.Part>>) {
  var symbols = List<Symbol>(), keys = Set<Text>()
  for i, parts in spellings {
    name = plain.spell(parts)
    if keys.add(plain.key(name)) {
      symbols.push(symbol(u64(i), name))
    } else {
      expect build(symbols + [symbol(u64(i), name)]) fails :same_name(_, _)
    }
  }

  expect_plain_answers(symbols)
}

test "a refusal names the first clash in number order" {
  symbols = [symbol(5, "b"), symbol(3, "A"), symbol(5, "c"), symbol(1, "a"), symbol(2, "-a")]
  expect build(symbols) fails Refusal.same_name(symbol(1, "a"), symbol(2, "-a"))
}

test "a symbol that's given twice is refused for its number" {
  twice = symbol(4, "a")
  expect build([twice, twice]) fails Refusal.same_number(twice, twice)
}

test "a loose lookup of a clashing name that was left out finds the other" {
  names = build([symbol(0xf60, "TIBETAN LETTER -A")])
  expect names.loose_number_of("TIBETAN LETTER A") == 0xf60
  expect names.number_of("TIBETAN LETTER A") is none
}

test "text isn't normalized" {
  names = table_of(["caf\u{e9}", "cafe\u{301}"])
  expect names.loose_number_of("CAF\u{c9}") == 1 and names.loose_number_of("CAFE\u{301}") == 2
  expect names.loose_number_of("cafe") is none
  expect search(names, "cafe") == [2]
}

test "a long name keeps its last character, even if that's a space" {
  stem = "ab ".repeat(99) + "ab"
  names = table_of(["{stem} ", "{stem}."])
  (number, last) = each((u64(1), " "), (u64(2), "."))
  var line = ">"
  expect names.append_name(number, edit line) and line == ">{stem}{last}"
  expect names.number_of(stem) is none and names.loose_number_of(stem) == 1
}
