// A tiny symbol picker. Give it names, or numbers such as U+E5, and it prints the other half.

import symbolnames { Symbol, Table }

fn some_characters() -> List<Symbol> {
  var symbols: List<Symbol> = [
    Symbol { number: 0x61, name: "LATIN SMALL LETTER A" },
    Symbol { number: 0xc5, name: "LATIN CAPITAL LETTER A WITH RING ABOVE" },
    Symbol { number: 0xe5, name: "LATIN SMALL LETTER A WITH RING ABOVE" },
    Symbol { number: 0x2011, name: "NON-BREAKING HYPHEN" },
    Symbol { number: 0x2603, name: "SNOWMAN" },
  ]

  // The table notices that these are a series, and keeps only their formula.
  for code in 0x4e00..=0x9fff {
    symbols.push(Symbol {
      number: u64(code),
      name: "CJK UNIFIED IDEOGRAPH-{code.hex(4).upper_ascii()}",
    })
  }

  symbols
}

fn look_up(names: Table, query: Str) -> Text? {
  number = try match query.strip_prefix("U+") {
    some(digits) => digits.bytes.parse_digits_u64(16)
    none => names.loose_number_of(query)
  }

  "U+{number.hex(4).upper_ascii()} {try names.name_of(number)}"
}

fn main() {
  names = symbolnames.build(some_characters())
  Console.print("{names.size} names in {names.byte_size()} bytes")

  var queries = Env.args().map(arg => "{arg}")
  if queries.is_empty() {
    queries = ["U+E5", "nonbreaking hyphen", "cjk unified ideograph 6c34"]
  }

  for query in queries {
    Console.print("{query}: {look_up(names, query) else "not found"}")
  }
}
