// A tiny symbol picker. Give it a few words to search for, or a number such as U+E5 to look up.

import symbolnames { Symbol, Table }

fn some_characters() -> List<Symbol> {
  var symbols: List<Symbol> = [
    Symbol { number: 0x61, name: "LATIN SMALL LETTER A" },
    Symbol { number: 0xc5, name: "LATIN CAPITAL LETTER A WITH RING ABOVE" },
    Symbol { number: 0xe5, name: "LATIN SMALL LETTER A WITH RING ABOVE" },
    Symbol { number: 0x2011, name: "NON-BREAKING HYPHEN" },
    Symbol { number: 0x2603, name: "SNOWMAN" },
  ]

  // The table notices that these are a series, and keeps only their formula.
  for code in 0x4e00..=0x9fff {
    symbols.push(Symbol {
      number: u64(code),
      name: "CJK UNIFIED IDEOGRAPH-{code.hex(4).upper_ascii()}",
    })
  }

  symbols
}

const shown_matches = 10

fn describe(number: u64, name: Str) -> Text { "U+{number.hex(4).upper_ascii()} {name}" }

fn look_up(names: Table, digits: Str) -> Text? {
  number = try digits.bytes.parse_digits_u64(16)
  describe(number, try names.name_of(number))
}

fn answer(names: Table, query: Str) -> Text {
  if query.strip_prefix("U+") is some(digits) { return look_up(names, digits) else "not found" }

  page = names.search(query, 0, shown_matches)
  var text = page.count.with_noun("match", "matches")
  for symbol in page.symbols { text.add("\n  {describe(symbol.number, symbol.name)}") }
  text
}

fn main() {
  names = symbolnames.build(some_characters())
  Console.print("{names.size} names in {names.byte_size()} bytes")

  var queries = Env.args().map(arg => "{arg}")
  if queries.is_empty() {
    queries = ["U+E5", "nonbreaking hyphen", "a ring", "cjk 6c3"]
  }

  for query in queries { Console.print("{query}: {answer(names, query)}") }
}
