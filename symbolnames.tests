import unicode
import ./src/plain

fn symbol(number: u64, name: Str) -> Symbol { Symbol { number, name } }

fn letters() -> Table {
  build([
    symbol(0xe5, "LATIN SMALL LETTER A WITH RING ABOVE"),
    symbol(0x61, "LATIN SMALL LETTER A"),
    symbol(0x62, "LATIN SMALL LETTER B"),
    symbol(0x2011, "NON-BREAKING HYPHEN"),
  ])
}

test "a number leads to its name, and other numbers to nothing" {
  names = letters()
  expect names.size == 4
  expect names.name_of(0xe5) == "LATIN SMALL LETTER A WITH RING ABOVE"
  expect names.name_of(0x62) == "LATIN SMALL LETTER B"
  for number in [u64(0), 0x60, 0x63, 0x2012, u64.max_value()] {
    expect names.name_of(number) is none
  }
}

test "a name is appended to what the caller has, and a missing one changes nothing" {
  var line = "a: "
  expect not letters().append_name(0x63, edit line) and line == "a: "
  expect letters().append_name(0x61, edit line) and line == "a: LATIN SMALL LETTER A"
}

test "an exact lookup takes only the name as it was given" {
  expect letters().number_of("NON-BREAKING HYPHEN") == 0x2011
  expect letters().number_of(each("NON BREAKING HYPHEN", "Non-breaking hyphen", "")) is none
}

test "a loose lookup ignores case, spaces and hyphens, even inside a word" {
  name = each("non breaking hyphen", "NonBreakingHyphen", " -n-on  brea king-HYPHEN- ")
  expect letters().loose_number_of(name) == 0x2011
}

test "a loose lookup doesn't take part of a name, or more than one" {
  name = each("", "latin small letter", "latin small letter a w", "latin_small_letter_a")
  expect letters().loose_number_of(name) is none
}

test "an empty table finds nothing" {
  names = build([])
  expect names.name_of(0) is none and names.number_of("") is none
  expect names.loose_number_of("a1") is none
}

test "odd names come back exactly" {
  name = each("", " ", "-", " a", "a ", "a  b", "a - b", "a\n\u{0}", "Ærø 😀 ", "x".repeat(70_000))
  names = build([symbol(0, "a b c"), symbol(u64.max_value(), name)])
  expect names.name_of(u64.max_value()) == name and names.name_of(0) == "a b c"
  expect names.number_of(name) == u64.max_value()
}

test "names that differ only in case, spaces and hyphens are refused" {
  (a, b) = each(
    ("RING", "RING"),
    ("RING ABOVE", "ring-above"),
    ("O-E", "OE"),
    ("AB C", "A BC"),
    ("École", "éCOLE"),
    ("", " - "),
  )

  expect build([symbol(9, b), symbol(5, "other"), symbol(1, a)]) fails Refusal.same_name(
    symbol(1, a),
    symbol(9, b),
  )
}

test "a number can't be given twice" {
  expect build([symbol(7, "a"), symbol(1, "b"), symbol(7, "c")]) fails Refusal.same_number(
    symbol(7, "a"),
    symbol(7, "c"),
  )
}

test "a refusal names both symbols" {
  expect "{Refusal.same_number(symbol(7, "a"), symbol(7, "c"))}"
    == `7 is the number of both "a" and "c"`
  expect "{Refusal.same_name(symbol(1, "O-E"), symbol(2, "oe"))}"
    == `"O-E" (1) and "oe" (2) are the same apart from case, spaces and hyphens`
}

// Compares a table with a list that's searched from the start, on each symbol and its neighbors.
fn expect_plain_answers(symbols: [Symbol]) {
  keys = symbols.map(given => plain.key(given.name))
  numbers = symbols.map(given => given.number)
  if Set.of(keys).size < symbols.size or Set.of(numbers).size < symbols.size {
    expect build(symbols) fails _
    return
  }

  names = build(symbols)
  expect names.size == symbols.size
  for number in numbers.flat_map(n => [n -% 1, n, n +% 1]) {
    expect names.name_of(number) == numbers.find(number).map(i => copy symbols[i].name)
  }

  for name in symbols.flat_map(given => names_near(given.name)) {
    expect names.number_of(name) == symbols.first_where(given => given.name == name)?.number
    expect names.loose_number_of(name) == keys.find(plain.key(name)).map(i => numbers[i])
  }
}

// Returns the name, other spellings of it, and names that a slip of one character would make.
fn names_near(name: Str) -> List<Text> {
  chars = name.char_list()
  [
    name,
    name.lower_ascii(),
    unicode.upper(name),
    chars.map(char => "{char}").join("- "),
    "{name}0",
    "0{name}",
    Text.from_chars(chars.first_items(max(chars.size - 1, 0))),
    name.replace_first("0", ""),
    name.replace_first("0", "00"),
    name.replace_first("1", "2"),
    name.replace_first("9", "a"),
  ]
}

test "any symbols give the plain answers" (symbols: List<Symbol>) { expect_plain_answers(symbols) }

test "names that are much alike give the plain answers" (spellings: List<List<plain.Part>>) {
  var symbols = List<Symbol>(), keys = Set<Text>()
  for i, parts in spellings {
    name = plain.spell(parts)
    if keys.add(plain.key(name)) {
      symbols.push(symbol(u64(i), name))
    } else {
      expect build(symbols + [symbol(u64(i), name)]) fails :same_name(_, _)
    }
  }

  expect_plain_answers(symbols)
}
