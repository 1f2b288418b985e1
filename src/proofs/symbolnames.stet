part of symbolnames

spec fn are_sorted_with_keys(symbols: [Symbol], keys: [Text]) -> Bool {
  symbols.sorted((a, b) => a.number < b.number)
    and keys.size == symbols.size
    and every i, key in keys { key == key_of(symbols[i].name) }
}

spec fn is_given(symbols: [Symbol], number: Int, name: [u8]) -> Bool {
  any symbol in symbols { symbol.number == number and symbol.name == name }
}

// The single symbols, which have these numbers and names, and the series' members are the symbols.
spec fn stores_just(symbols: [Symbol], numbers: [u64], names: [[u8]], segments: [Segment]) -> Bool {
  opaque
  numbers.size == names.size
    and (every i, name in names { is_given(symbols, numbers[i], name) })
    and (every segment in segments {
      every member in 0..segment.count {
        is_given(symbols, segment.number_of(member), segment.formula.name_of(member))
      }
    })
    and every symbol in symbols {
      (any i in 0..names.size { numbers[i] == symbol.number and names[i] == symbol.name })
        or any segment in segments { has_member(segment, symbol) }
    }
}

spec fn has_member(segment: Segment, symbol: Symbol) -> Bool {
  any member in 0..segment.count { segment.gives(member, symbol.number, symbol.name) }
}

proof fn singles_and_series_are_all(
  symbols: [Symbol],
  sorted: [Symbol],
  numbers: [u64],
  names: [Str],
  singles: [Int],
  segments: [Segment],
) {
  require is_permutation(sorted, symbols), are_those_outside(singles, segments, sorted.size)
  require numbers.size == sorted.size, names.size == sorted.size
  require every i, symbol in sorted { numbers[i] == symbol.number and names[i] == symbol.name }
  require every segment in segments { segment.is_true_of(numbers, names) }
  claim stores_just(
    symbols,
    singles.map(i => numbers[i]),
    singles.map(i => names[i].bytes),
    segments,
  )
}

// No single symbol is in a series too.
spec fn are_stored_once(numbers: [u64], segments: [Segment]) -> Bool {
  opaque
  every number in numbers {
    every segment in segments { not has_number(segment, segment.count, number) }
  }
}
