// Builds a table in a constant, as README.md suggests. `stet prove` covers this file too, which
// matters because a program that does this has to prove the package's claims for its constant.
//
// Stet reports "code that isn't covered" here if `build` reaches a function that has a plain
// `require` and goes on to hash, order or search a text. `List.filled_by` and `sort_with` count as
// such functions. Write a `proved require`, a loop or `sort_by` instead.

import symbolnames { Symbol }

fn some_symbols() -> List<Symbol> {
  rows = List.filled_by(20, i => Symbol { number: u64(100 + i), name: "ROW {10 + i}" })
  pins = List.filled_by(40, i => Symbol { number: u64(200 + i * i), name: "PIN {10 + i}" })
  far = Symbol { number: u64.max_value(), name: "PIN 50" }
  rows + pins + [far, Symbol { number: 1, name: "ONE" }, Symbol { number: 2, name: "TWO" }]
}

const names = symbolnames.build(some_symbols()) catch e { panic("{e}") }
const pin_count = names.search("pin", 0, 5).count
const last_row = names.loose_number_of("row_29")

fn main() -> u8 {
  is_right = names.series_count() == 2
    and names.name_of(1) == "ONE"
    and names.name_of(3) is none
    and names.number_of("TWO") == 2
    and names.loose_number_of("row-29") == 119
    and last_row == 119
    and names.name_of(209) == "PIN 13"
    and names.name_of(210) is none
    and names.number_of("PIN 50") == u64.max_value()
    and pin_count == 41
    and names.search("", 0, 0).count == 63
    and names.search("t", 0, 5).symbols == [Symbol { number: 2, name: "TWO" }]
    and names.search("1 pin", 3, 1).symbols == [Symbol { number: 209, name: "PIN 13" }]
  if is_right { 0 } else { 1 }
}
