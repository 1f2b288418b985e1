// Builds a table from a file, checks every answer, and prints the table's size and speed. Each line
// of the file is a hexadecimal number, a semicolon and a name.

import random
import symbolnames { Symbol, Table }
import extra/timing
import ./list

data WrongAnswer { symbol: Symbol }

fn respell(name: Str) -> Text { name.lower_ascii().replace("-", " ") }

fn as_identifier(name: Str) -> Text { name.replace(" ", "_").replace("-", "_") }

// Works out what a loose lookup should find, from README.md's rules and without the table.
fn expected_number(text: Str, by_key: Map<Text, u64>) -> u64? {
  inner = text.trim_chars(ascii_set("_ -"))
  spaced = text.replace_first(inner, inner.replace("_", " "))
  by_key.get(symbolnames.loose_key(text)) else by_key.get(symbolnames.loose_key(spaced))
}

fn check_answers(names: Table, symbols: [Symbol]) {
  numbers = Set.of(symbols.map(symbol => symbol.number))
  by_key = Map.of(symbols, symbol => (symbolnames.loose_key(symbol.name), symbol.number))
  for symbol in symbols {
    next = symbol.number +% 1
    nearby = [as_identifier(symbol.name), "{symbol.name}0"]
    is_right = names.name_of(symbol.number) == symbol.name
      and names.number_of(symbol.name) == symbol.number
      and names.loose_number_of(respell(symbol.name)) == symbol.number
      and (names.name_of(next) is not none) == numbers.has(next)
      and nearby.all(text => names.loose_number_of(text) == expected_number(text, by_key))
    if not is_right { fail WrongAnswer { symbol } }
  }
}

// The lookups are in random order, so that neither caches nor branch prediction flatter them.
fn time_lookups(names: Table, symbols: [Symbol]) -> Text {
  var rng = random.new(1)
  sample = rng.sample(symbols, min(symbols.size, 20_000))
  numbers = timing.inputs(sample.map(symbol => symbol.number))
  exact = timing.inputs(sample.map(symbol => symbol.name))
  respelled = timing.inputs(sample.map(symbol => respell(symbol.name)))
  identifiers = timing.inputs(sample.map(symbol => as_identifier(symbol.name)))
  unknown = timing.inputs(sample.map(symbol => "{symbol.name}?"))

  var buffer = ""
  report = timing.run((edit bench) => {
    bench.time("name_of", numbers, number => names.name_of(number))
    bench.time("append_name", numbers, number => {
      buffer.clear()
      _ = names.append_name(number, edit buffer)
      buffer.size
    })

    bench.time("number_of", exact, name => names.number_of(name))
    bench.time("loose_number_of", respelled, name => names.loose_number_of(name))
    bench.time("an identifier", identifiers, name => names.loose_number_of(name))
    bench.time("an unknown name", unknown, name => names.loose_number_of(name))
  })

  report.text()
}

fn main() -> u8 {
  [path] = Env.args() else {
    Log.line("usage: bench FILE")
    return 2
  }

  symbols = list.read("{path}")
  start = Clock.monotonic()
  names = symbolnames.build(symbols)
  Console.print(
    "{names.size} names, {names.series_count()} series, built in {Clock.monotonic() - start}"
  )
  Console.print("{symbols.sum(symbol => symbol.name.size)} bytes of names")
  Console.print("{names.byte_size()} bytes of table")

  check_answers(names, symbols)
  if not symbols.is_empty() { Console.print(time_lookups(names, symbols)) }
  0
}
