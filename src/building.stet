// How `build` refuses clashes, and then shares the symbols out between series and single names.

part of symbolnames

fn refuse_clashes(sorted: [Symbol], keys: [Text]) fails Refusal {
  proved require are_sorted_with_keys(sorted, keys)
  claim succeeds == are_distinct(sorted)
  claim if fails :same_number(a, b) { sorted.has(a) and sorted.has(b) and a.number == b.number }
  claim if fails :same_name(a, b) {
    sorted.has(a) and sorted.has(b) and a.number != b.number and key_of(a.name) == key_of(b.name)
  }

  var first_with_key = Map<Str, Int>()
  for i, symbol in sorted {
    invariant every key, first in first_with_key { 0 <= first < i and keys[first] == key }
    invariant every j in 0..i { first_with_key.get(keys[j]) == j }

    if i > 0 and sorted[i - 1].number == symbol.number { fail :same_number(sorted[i - 1], symbol) }
    first = first_with_key.get_or_insert(keys[i], i)
    if first != i { fail :same_name(sorted[first], symbol) }
  }
}

fn Table.of_sorted(sorted: [Symbol], keys: [Text], symbols: ProofOnly<List<Symbol>>) -> Table {
  proved require is_permutation(sorted, symbols) and are_distinct(symbols) and are_distinct(sorted)
  proved require are_sorted_with_keys(sorted, keys)
  claim never panics
  claim result.symbols == symbols

  numbers = sorted.map(symbol => symbol.number)
  names = sorted.map(symbol => symbol.name[..])
  series = formulas.find_series(numbers, names)
  singles = positions_outside(series.segments, sorted.size)
  single_numbers = singles.map(i => numbers[i])
  single_names = singles.map(i => names[i])
  single_keys = singles.map(i => keys[i][..])
  hashes = single_keys.map(key => xxh.xxh64(key))

  proof {
    series_table.found_segments_are_apart(series.segments, numbers, names)
    series_table.found_segments_have_distinct_keys(series.segments, numbers, names)
    singles_and_series_are_all(symbols, sorted, numbers, names, singles, series.segments)
    prove are_stored_once(single_numbers, series.segments)
    prove stores_just(symbols, single_numbers, single_names, series.segments)
    prove every i, name in single_names { single_keys[i] == key_of(name) }
  }

  Table {
    size: sorted.size,
    series: SeriesTable(series),
    numbering: Numbering(single_numbers),
    names: Phrases(single_names),
    by_key: Ordering(hashes, single_keys),
    symbols,
  }
}

fn positions_outside(segments: [Segment], size: Size) -> List<Int> {
  proved require formulas.are_in_order(segments)
    and every segment in segments { segment.end() <= size }
  claim are_those_outside(result, segments, size)

  var positions = List<Int>(), next = 0
  for i, segment in segments {
    invariant next == if i == 0 { 0 } else { segments[i - 1].end() }

    // All that's before `next` is settled.
    invariant are_those_outside(positions, segments, next)

    for position in next..segment.start { positions.push(position) }
    next = segment.start + segment.count
  }

  for position in next..size { positions.push(position) }
  positions
}

// `positions` are all those before `end` that are in no series, in order.
spec fn are_those_outside(positions: [Int], segments: [Segment], end: Int) -> Bool {
  positions.strictly_sorted((a, b) => a < b)
    and (every position in positions {
      0 <= position < end and not is_in_series(position, segments)
    })
    and every position in 0..end { positions.has(position) or is_in_series(position, segments) }
}

spec fn is_in_series(position: Int, segments: [Segment]) -> Bool {
  any segment in segments { segment.start <= position < segment.end() }
}
