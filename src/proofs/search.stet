part of symbolnames

spec fn has_only(found: Found, symbols: [Symbol]) -> Bool {
  every number: u64 {
    found.fit_at(number) is :miss or any symbol in symbols { symbol.number == number }
  }
}

// Each symbol is found either among the singles or among the series, and as its name would be.
proof fn scans_join(table: Table, scanner: Scanner, singles: Found, members: Found) {
  spec (numbers, segments) = (table.numbering.numbers, table.series.segments)

  require numbers.size == table.names.texts.size
  require every i, number in numbers {
    singles.fit_at(number) == scanner.fit_of(table.names.texts[i])
  }

  require every number: u64 { singles.fit_at(number) is :miss or numbers.has(number) }
  require every segment in segments { has_fits(members, segment, segment.count, scanner) }
  require every number: u64 {
    members.fit_at(number) is :miss
      or any segment in segments { has_number(segment, segment.count, number) }
  }

  claim every number: u64 {
    singles.fit_at(number) is :miss or members.fit_at(number) is :miss
  }

  claim has_only(singles, table.symbols) and has_only(members, table.symbols)
  claim every symbol in table.symbols {
    fit = scanner.fit_of(symbol.name)
    (singles.fit_at(symbol.number) == fit and members.fit_at(symbol.number) is :miss)
      or (members.fit_at(symbol.number) == fit and singles.fit_at(symbol.number) is :miss)
  }
}

proof fn matches_are_given(symbols: [Symbol], query: [u8]) {
  require symbols.size <= Size.max_items()
  claim every symbol in matches_among(symbols, query) { symbols.has(symbol) }
}

internal proof fn groups_are_apart(symbols: [Symbol], query: [u8]) {
  require symbols.size <= Size.max_items(), symbols.all_distinct(symbol => symbol.number)
  claim matches_among(symbols, query).all_distinct(symbol => symbol.number)

  sorted = symbols.sorted_by(symbol => symbol.number)
  sought = sought_key(symbols, query)
  prove sorted.all_distinct(symbol => symbol.number)
  distinct_join(
    in_group(sorted, query, sought, 1) + in_group(sorted, query, sought, 2),
    in_group(sorted, query, sought, 3),
  )
}

proof fn distinct_join(a: [Symbol], b: [Symbol]) {
  require a.all_distinct(symbol => symbol.number), b.all_distinct(symbol => symbol.number)
  require every x in a {
    every y in b { x.number != y.number }
  }

  claim (a + b).all_distinct(symbol => symbol.number)
}

proof fn ranks_as_matches(symbols: [Symbol], query: [u8], found: Found, first: u64?) {
  spec sought = sought_key(symbols, query)

  require symbols.size <= Size.max_items(), are_distinct(symbols), has_only(found, symbols)
  require every symbol in symbols {
    found.fit_at(symbol.number) == fit_of(chars_of(query), chars_of(symbol.name))
      and (first == symbol.number) == (key_of(query) != [] and key_of(symbol.name) == sought)
  }

  require first is none or any symbol in symbols { first == symbol.number }

  claim (if first is some(number) { [number] } else { [] })
      + without(found.whole, first)
      + without(found.partial, first)
    == matches_among(symbols, query).map(symbol => symbol.number)

  sorted = symbols.sorted_by(symbol => symbol.number)

  numbers_are_group(if first is some(number) { [number] } else { [] }, sorted, query, sought, 1)
  numbers_are_group(without(found.whole, first), sorted, query, sought, 2)
  numbers_are_group(without(found.partial, first), sorted, query, sought, 3)
}

proof fn numbers_are_group(
  numbers: [u64],
  sorted: [Symbol],
  query: [u8],
  sought: [u8],
  group: Int,
) {
  spec expected = in_group(sorted, query, sought, group).map(symbol => symbol.number)

  require rise(numbers), sorted.strictly_sorted((a, b) => a.number < b.number)
  require every symbol in sorted {
    (group_of(symbol.name, query, sought) == group) == numbers.has(symbol.number)
  }

  require every number in numbers {
    any symbol in sorted { symbol.number == number }
  }

  claim numbers == expected

  same_members_sorted(numbers, expected, (a, b) => a < b)
}
