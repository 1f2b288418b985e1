// A small table of long names for numbered symbols, which looks up either the name or the number.
//
// This file has the public calls and what they claim. Their workings are in the parts below.

pub module

part src/building, src/lookup, src/searching
part src/proofs/symbolnames, src/proofs/search

import xxh
import ./src/formulas { Segment }
import ./src/found { Found, without }
import ./src/loose { Wanted, key_of, spaced_of }
import ./src/matching { chars_of }
import ./src/numbering { Numbering, rise }
import ./src/ordering { Ordering }
import ./src/phrases { Phrases }
import ./src/query { Fit, Query, fit_of }
import ./src/scanner as scanning { Scanner }
import ./src/series_table { SeriesTable, has_fits, has_number }

pub data Symbol { number: u64, name: Text }

// Why a table couldn't be built. Each case holds the two symbols that are in each other's way.
pub type Refusal = same_number(Symbol, Symbol) | same_name(Symbol, Symbol)

Refusal is Shown {
  fn text(self) -> Text {
    match self {
      :same_number(a, b) => "{a.number} is the number of both \"{a.name}\" and \"{b.name}\""
      :same_name(a, b) => "\"{a.name}\" ({a.number}) and \"{b.name}\" ({b.number}) are the same"
        + " apart from case, spaces and hyphens"
    }
  }
}

// A table never changes once it's built.
pub type Table {
  // How many symbols it has.
  pub readonly size: Size,

  series: SeriesTable,

  // The symbols that aren't in a series. Their names are in number order.
  numbering: Numbering,
  names: Phrases,
  by_key: Ordering,

  // What it was built from, for claims to read. This takes no memory.
  pub readonly symbols: ProofOnly<List<Symbol>>,
}
  claim @size == @symbols.size <= Size.max_items() and are_distinct(@symbols)

  // It stores every symbol, and nothing else.
  claim stores_just(@symbols, @numbering.numbers, @names.texts, @series.segments)
  claim are_stored_once(@numbering.numbers, @series.segments)

  // The ordering has each name under the hash and in the order that `position_of` expects.
  claim @by_key.hashes.size == @names.texts.size
  claim every i, name in @names.texts { @by_key.hashes[i] == xxh.xxh64_spec(key_of(name), 0) }
  claim every a, first in @names.texts {
    every b, second in @names.texts {
      if @by_key.precedes(a, b) { not key_of(second).less(key_of(first)) }
    }
  }

// Returns what's left of a name after ignoring case, spaces and hyphens. No two names in a table
// have the same key, so use it to find and rename those that `build` would refuse.
pub fn loose_key(name: Str) -> Text {
  claim result == key_of(name)

  loose.key(name)
}

spec fn are_distinct(symbols: [Symbol]) -> Bool {
  symbols.all_distinct(symbol => symbol.number)
    and symbols.all_distinct(symbol => key_of(symbol.name))
}

// Builds a table of the symbols, which may be in any order.
pub fn build(symbols: [Symbol]) -> Table fails Refusal {
  claim never panics
  claim terminates

  // It's refused if two symbols have the same number or the same key, and for no other reason.
  claim succeeds == are_distinct(symbols)

  // A refusal holds two of the symbols, which clash in the way that it says.
  claim if fails :same_number(a, b) { symbols.has(a) and symbols.has(b) and a.number == b.number }
  claim if fails :same_name(a, b) {
    symbols.has(a) and symbols.has(b) and a.number != b.number and key_of(a.name) == key_of(b.name)
  }

  claim if succeeds { result.symbols == symbols and result.size == symbols.size }

  // Every name comes back exactly as it was given, and a number that wasn't given finds nothing.
  claim if succeeds {
    every number: u64 {
      if result.name_of(number) returns found {
        (every symbol in symbols {
          if symbol.number == number { found == symbol.name }
        }) and (found is none or any symbol in symbols { symbol.number == number })
      }
    }
  }

  // A name leads to its own number, and one that wasn't given finds nothing.
  claim if succeeds {
    every name: Text {
      if result.number_of(name) returns found {
        (every symbol in symbols {
          if symbol.name == name { found == symbol.number }
        }) and (found is none or any symbol in symbols { symbol.name == name })
      }
    }
  }

  // The same is true of a loose lookup, for names that have the same key as the text, or else the
  // key that it has with spaces for its inner underscores.
  claim if succeeds {
    every name: Text {
      if result.loose_number_of(name) returns found {
        sought = sought_key(symbols, name)
        (every symbol in symbols {
          if key_of(symbol.name) == key_of(name) or key_of(symbol.name) == sought {
            found == symbol.number
          }
        }) and (found is none or any symbol in symbols { key_of(symbol.name) == sought })
      }
    }
  }

  sorted = symbols.sorted_by(symbol => symbol.number)
  keys = sorted.map(symbol => loose.key(symbol.name))
  refuse_clashes(sorted, keys)
  Table.of_sorted(sorted, keys, proof_only(symbols))
}

// Returns a number's name, exactly as it was given.
pub fn Table.name_of(self, number: u64) -> Text? {
  claim never panics
  claim terminates
  claim every symbol in @symbols {
    if symbol.number == number { result == symbol.name }
  }

  claim result is none or any symbol in @symbols { symbol.number == number }

  var name = ""
  if @append_name(number, edit name) { name } else { none }
}

// Adds a number's name to `out`, so that a caller with many to show can reuse one buffer. If the
// number has no name, this returns false and leaves `out` alone.
pub fn Table.append_name(self, number: u64, edit out: Text) -> Bool {
  claim never panics
  claim terminates
  claim result == any symbol in @symbols { symbol.number == number }
  claim every symbol in @symbols {
    if symbol.number == number { out == old out + symbol.name }
  }

  claim result or out == old out

  position = @numbering.position_of(number) else return @series.append_name(number, edit out)
  @names.append(position, edit out)
  true
}

// Returns the number of the name that's spelled exactly like this.
pub fn Table.number_of(self, name: Str) -> u64? {
  claim never panics
  claim terminates
  claim every symbol in @symbols {
    if symbol.name == name { result == symbol.number }
  }

  claim result is none or any symbol in @symbols { symbol.name == name }

  loose.with_key(name, key => {
    if @position_of(key) is some(position) {
      return if @names.is_spelled(position, name) { @numbering.number_at(position) } else { none }
    }

    number = try @series.find(key)
    if @name_of(number) == name { number } else { none }
  })
}

// Returns the number of the name that's the same as this one apart from case, spaces and hyphens.
// If there's none, its inner underscores stand for spaces, so `ring_above` finds RING ABOVE.
pub fn Table.loose_number_of(self, name: Str) -> u64? {
  claim never panics
  claim terminates

  // No underscore leads a name away from its own number, as from `read_file` to `readFile`.
  claim every symbol in @symbols {
    if key_of(symbol.name) == key_of(name) { result == symbol.number }
  }

  claim every symbol in @symbols {
    if key_of(symbol.name) == sought_key(@symbols, name) { result == symbol.number }
  }

  claim result is none
    or any symbol in @symbols { key_of(symbol.name) == sought_key(@symbols, name) }

  if @number_by_key(name) is some(number) { return number }
  if name.has('_') { @number_by_key(loose.spaced(name)) } else { none }
}

// What the claims mean by the key that a loose lookup of a text looks for.
pub spec fn sought_key(symbols: [Symbol], text: [u8]) -> [u8] {
  opaque
  is_a_name = any symbol in symbols { key_of(symbol.name) == key_of(text) }
  key_of(if is_a_name { text } else { spaced_of(text) })
}

pub type Count = Int where it >= 0

// Some of a search's matches, and how many it has in all.
pub data Page { symbols: List<Symbol>, count: Size }

// Searches the names for a few typed words. It skips the first `skip` matches, and returns at most
// `limit` of the rest. README.md says what matches, and in which order.
pub fn Table.search(self, query: Str, skip: Count, limit: Count) -> Page {
  spec all = matches_among(@symbols, query)

  claim never panics
  claim terminates

  // Every page is a piece of one list, which depends on the symbols and not on how they're stored.
  claim result.count == all.size
  claim result.symbols == all[min(skip, all.size)..min(skip + limit, all.size)]

  numbers = @matches(query)
  shown = numbers[min(skip, numbers.size)..].first_items(limit)
  proof matches_are_given(@symbols, query)
  prove every i, number in shown {
    number == all[skip + i].number and @symbols.has(all[skip + i])
  }

  Page {
    symbols: shown.map(number => Symbol { number, name: @known_name(number) }),
    count: numbers.size,
  }
}

// What the claims mean by a search's matches, in order.
pub spec fn matches_among(symbols: [Symbol], query: [u8]) -> [Symbol] {
  opaque
  sorted = symbols.sorted_by(symbol => symbol.number)
  sought = sought_key(symbols, query)
  in_group(sorted, query, sought, 1)
    + in_group(sorted, query, sought, 2)
    + in_group(sorted, query, sought, 3)
}

spec fn in_group(symbols: [Symbol], query: [u8], sought: [u8], group: Int) -> [Symbol] {
  symbols.filter(symbol => group_of(symbol.name, query, sought) == group)
}

// `sought` is the query's `sought_key`, which depends on the table's other names too.
pub spec fn group_of(name: [u8], query: [u8], sought: [u8]) -> Int? {
  opaque
  if key_of(query) != [] and key_of(name) == sought { return 1 }
  if matching.matches_whole(chars_of(query), chars_of(name)) { return 2 }
  if matching.matches(chars_of(query), chars_of(name)) { 3 } else { none }
}

// Returns how many series were replaced by formulas.
pub fn Table.series_count(self) -> Size { @series.series_count }

// Returns how many bytes the table has on the heap.
pub fn Table.byte_size(self) -> Int {
  @series.byte_size() + @numbering.byte_size() + @names.byte_size() + @by_key.byte_size()
}
