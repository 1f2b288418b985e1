// How `search` finds its matches. A Scanner reads the single names and the series as they're
// stored, and that settles a query whose terms have up to 64 letters in all. For a longer one, the
// names that it finds are spelled out and confirmed.

part of symbolnames

// Returns the numbers of all the symbols that match, in order.
fn Table.matches(self, text: Str) -> List<u64> {
  claim never panics
  claim terminates
  claim result == matches_among(@symbols, text).map(symbol => symbol.number)

  query = Query(text)
  scanner = Scanner(query)
  var found = @scan(scanner)
  prove every symbol in @symbols {
    fit = fit_of(query.typed, chars_of(symbol.name))
    (found.fit_at(symbol.number) == fit or not scanner.is_exact)
      and (fit is :miss or found.fit_at(symbol.number) is not :miss)
  } by {
    scanning.scan_is_right(scanner, symbol.name)
  }

  if not scanner.is_exact { found = @confirm(found, query) }

  // An empty query lists the table in number order, even if one of its names is empty too.
  first = if query.key.is_empty() { none } else { @loose_number_of(text) }
  proof {
    matching.key_is_loosely(text)
    ranks_as_matches(@symbols, text, found, first)
  }

  found.ranked(first)
}

fn Table.scan(self, scanner: Scanner) -> Found {
  claim never panics
  claim terminates
  claim every symbol in @symbols { result.fit_at(symbol.number) == scanner.fit_of(symbol.name) }
  claim has_only(result, @symbols)

  fits = @names.fits(scanner)
  numbers = @numbering.list()
  var singles = Found()
  for position, number in numbers {
    invariant every i in 0..position { singles.fit_at(numbers[i]) == fits[i] }
    invariant every n: u64 {
      singles.fit_at(n) is :miss or any i in 0..position { numbers[i] == n }
    }

    singles.add(number, fits[position])
  }

  members = @series.matches(scanner)
  proof scans_join(self, scanner, singles, members)
  singles.merged_with(members)
}

// Tries the whole of a long query on the names that matched part of it.
fn Table.confirm(self, likely: Found, query: Query) -> Found {
  proved require has_only(likely, @symbols)
  claim never panics
  claim terminates
  claim has_only(result, @symbols)
  claim every symbol in @symbols {
    result.fit_at(symbol.number)
      == if likely.fit_at(symbol.number) is :miss {
        Fit.miss
      } else {
        fit_of(query.typed, chars_of(symbol.name))
      }
  }

  numbers = likely.numbers()
  var found = Found()
  for done, number in numbers {
    invariant every n: u64 { found.fit_at(n) is :miss or numbers[..done].has(n) }
    invariant every symbol in @symbols {
      if numbers[..done].has(symbol.number) {
        found.fit_at(symbol.number) == fit_of(query.typed, chars_of(symbol.name))
      }
    }

    prove numbers.has(number)
    name = @known_name(number)
    chars = name.char_list()
    proof matching.chars_are_listed(name, chars)
    found.add(number, query.fit_slowly(chars))
  }

  found
}

fn Table.known_name(self, number: u64) -> Text {
  proved require any symbol in @symbols { symbol.number == number }
  claim never panics
  claim terminates
  claim every symbol in @symbols {
    if symbol.number == number { result == symbol.name }
  }

  @name_of(number) else panic("a search only finds numbers that have names")
}
