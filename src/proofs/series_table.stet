part of series_table

// A member's number is past its own series' start and before any later one's.
proof fn is_only_place(all: [Series], series: Series, member: Int, number: Int) {
  spec formula = series.formula

  require are_apart(all)

  claim if all.has(series) and 0 <= member < series.count and formula.number_of(member) == number {
    formula.first_number <= number <= formula.number_of(series.count - 1)
  }
}

proof fn is_in_range(series: Series, member: Int) {
  spec formula = series.formula

  require series.is_well_formed(), 0 <= member < series.count

  claim formula.first_number <= formula.number_of(member) <= formula.number_of(series.count - 1)
}

proof fn lists_rise(all: [Series]) {
  require are_apart(all)
  claim rise_throughout(all.map(series => series.formula.spacing.list()))
}

pub proof fn found_series_are_apart(all: [Series], numbers: [u64], names: [Str]) {
  require rise(numbers), are_in_order(all)
  require every series in all {
    series.is_well_formed() and series.is_true_of(numbers, names)
  }

  claim are_apart(all)

  prove every series in all {
    numbers[series.start] == series.formula.first_number
      and numbers[series.end() - 1] == series.formula.number_of(series.count - 1)
  }
}

pub proof fn found_series_have_distinct_keys(all: [Series], numbers: [u64], names: [Str]) {
  require names.all_distinct(name => key_of(name)), are_in_order(all)
  require every series in all { series.is_true_of(numbers, names) }
  claim have_distinct_keys(all)
}

spec fn hash_for(shape_id: Int, prefix_key: [u8], suffix_key: [u8]) -> u64 {
  opaque
  xxh.xxh64_spec(suffix_key, xxh.xxh64_spec(prefix_key, u64.wrap(shape_id)))
}

spec fn sorts_before(a_shape: Int, a: Formula, b_shape: Int, b: Formula) -> Bool {
  if a_shape != b_shape { return a_shape < b_shape }
  if key_of(a.prefix) != key_of(b.prefix) { return key_of(a.prefix).less(key_of(b.prefix)) }
  if key_of(a.suffix) != key_of(b.suffix) { return key_of(a.suffix).less(key_of(b.suffix)) }
  a.first_counter < b.first_counter
}

spec fn has_key(series: Series, key: [u8]) -> Bool {
  any member in 0..series.count { key_of(series.formula.name_of(member)) == key }
}

// What `compare` works out from the stored series.
spec fn SeriesTable.order(
  self,
  i: Int,
  shape_id: Int,
  prefix: [u8],
  suffix: [u8],
  counter: Int,
) -> Order {
  opaque

  require 0 <= i < @all.size

  formula = @all[i].formula
  if @shape_ids.numbers[i] != shape_id {
    return if @shape_ids.numbers[i] < shape_id { :before } else { :after }
  }

  if key_of(formula.prefix) != prefix { return key_order(key_of(formula.prefix), prefix) }
  if key_of(formula.suffix) != suffix { return key_order(key_of(formula.suffix), suffix) }
  if counter < formula.first_counter { return :after }
  if counter < formula.first_counter + @all[i].count { :same } else { :before }
}

// The key can be cut by series i's shape, and a search for its parts finds that series.
spec fn SeriesTable.leads_to(self, i: Int, key: [u8]) -> Bool {
  require 0 <= i < @all.size

  id = @shape_ids.numbers[i]
  shape = @shapes[id]
  end = key.size - shape.suffix_size
  start = end - shape.width
  if start < 0 { return false }
  counter = key[start..end].parse_digits(shape.digits.radix) else return false
  @is_found(i, id, key[..start], key[end..], counter)
}

// Series i has the hash that's searched for, and no comparison points away from it.
spec fn SeriesTable.is_found(
  self,
  i: Int,
  id: Int,
  prefix: [u8],
  suffix: [u8],
  counter: Int,
) -> Bool {
  opaque

  require 0 <= i < @all.size

  @by_key.hashes[i] == hash_for(id, prefix, suffix) and every other in 0..@all.size {
    order = @order(other, id, prefix, suffix, counter)
    not ((other == i or @by_key.precedes(other, i)) and order == :after)
      and not ((other == i or @by_key.precedes(i, other)) and order == :before)
  }
}

proof fn key_leads_to_series(table: SeriesTable, i: Int, key: [u8]) {
  require 0 <= i < table.all.size
  claim if has_key(table.all[i], key) { table.leads_to(i, key) }

  prove every member in 0..table.all[i].count {
    table.leads_to(i, key_of(table.all[i].formula.name_of(member)))
  } by {
    member_leads_to_series(table, i, member)
  }
}

proof fn member_leads_to_series(table: SeriesTable, i: Int, member: Int) {
  require 0 <= i < table.all.size, 0 <= member < table.all[i].count
  claim table.leads_to(i, key_of(table.all[i].formula.name_of(member)))

  formula = table.all[i].formula
  id = table.shape_ids.numbers[i]
  counter = formula.first_counter + member
  (prefix, suffix) = (key_of(formula.prefix), key_of(formula.suffix))
  cuts_member(table.all[i], member)
  prove every other in 0..table.all.size {
    order = table.order(other, id, prefix, suffix, counter)
    not (table.by_key.precedes(other, i) and order == :after)
      and not (table.by_key.precedes(i, other) and order == :before)
  } by {
    points_to_series(table, i, other, counter)
  }
}

proof fn cuts_member(series: Series, member: Int) {
  spec formula = series.formula
  spec key = key_of(formula.name_of(member))
  spec start = key_of(formula.prefix).size

  require series.is_well_formed(), 0 <= member < series.count

  claim key.size == start + formula.width + key_of(formula.suffix).size
  claim key[..start] == key_of(formula.prefix)
    and key[start + formula.width..] == key_of(formula.suffix)
  claim key[start..start + formula.width].parse_digits(formula.digits.radix)
    == formula.first_counter + member

  formulas.key_of_member(formula, member)
  formulas.counter_reads_back(formula.digits, formula.first_counter + member, formula.width)
  counters_fit(series)
}

// A later series with the same affixes can't start among this one's counters, or the two would
// share a key.
proof fn points_to_series(table: SeriesTable, i: Int, other: Int, counter: Int) {
  spec formula = table.all[i].formula
  spec order = table.order(
    other,
    table.shape_ids.numbers[i],
    key_of(formula.prefix),
    key_of(formula.suffix),
    counter,
  )

  require 0 <= i < table.all.size, 0 <= other < table.all.size
  require 0 <= counter - formula.first_counter < table.all[i].count

  claim if table.by_key.precedes(other, i) { order != :after }
  claim if table.by_key.precedes(i, other) { order != :before }

  theirs = table.all[other].formula
  member = theirs.first_counter - formula.first_counter
  formulas.key_of_member(theirs, 0)
  formulas.key_of_member(formula, member)
}

proof fn match_is_member(table: SeriesTable, i: Int, id: Int, key: [u8], counter: Int) {
  spec shape = table.shapes[id]
  spec end = key.size - shape.suffix_size
  spec start = end - shape.width

  require 0 <= i < table.all.size, 0 <= id < table.shapes.size, start >= 0
  require every byte in key { byte is not 'A'..='Z' }
  require key[start..end].parse_digits(shape.digits.radix) == counter
  require table.order(i, id, key[..start], key[end..], counter) == :same

  claim 0 <= counter - table.all[i].formula.first_counter < table.all[i].count
  claim key_of(table.all[i].formula.name_of(counter - table.all[i].formula.first_counter)) == key

  formulas.key_of_member(table.all[i].formula, counter - table.all[i].formula.first_counter)
  formulas.counter_has_one_key(shape.digits, key[start..end])
}

proof fn counters_fit(series: Series) {
  spec formula = series.formula

  require series.is_well_formed()

  claim formula.first_counter + series.count <= 1 << 60
}

pub spec fn has_number(formula: Formula, count: Int, number: u64) -> Bool {
  any member in 0..count { formula.number_of(member) == number }
}

// Each of the first `count` members was found as its name would be.
pub spec fn has_fits(found: Found, formula: Formula, count: Int, scanner: Scanner) -> Bool {
  every member in 0..count {
    every number: u64 {
      if formula.number_of(member) == number {
        found.fit_at(number) == scanner.fit_of(formula.name_of(member))
      }
    }
  }
}

spec fn has_added(
  before: Found,
  found: Found,
  formula: Formula,
  count: Int,
  scanner: Scanner,
) -> Bool {
  has_fits(found, formula, count, scanner) and every number: u64 {
    found.fit_at(number) == before.fit_at(number) or has_number(formula, count, number)
  }
}

proof fn adds_member(
  first: Found,
  before: Found,
  found: Found,
  series: Series,
  member: Int,
  scanner: Scanner,
) {
  spec formula = series.formula

  require series.is_well_formed(), 0 <= member < series.count
  require has_added(first, before, formula, member, scanner)
  require every number: u64 {
    found.fit_at(number)
      == if formula.number_of(member) == number {
        scanner.fit_of(formula.name_of(member))
      } else {
        before.fit_at(number)
      }
  }

  claim has_added(first, found, formula, member + 1, scanner)
}

proof fn comes_next(series: Series, member: Int) {
  require series.is_well_formed(), 0 <= member < series.count
  claim every earlier in 0..member {
    series.formula.number_of(earlier) < series.formula.number_of(member)
  }
}

proof fn comes_after(all: [Series], next: Int) {
  require are_apart(all), 0 <= next < all.size
  claim every i in 0..next {
    every member in 0..all[i].count {
      all[i].formula.number_of(member) < all[next].formula.first_number
    }
  }

  claim every member in 0..all[next].count {
    all[next].formula.first_number <= all[next].formula.number_of(member)
  }
}

proof fn reads_member(formula: Formula, member: Int, tens: Int, digit: Int, scanner: Scanner) {
  spec digits = formula.digits
  spec leading = digits.spelling(tens, formula.width - 1)
  spec after_prefix = scanner.after_text(Scan(), formula.prefix)
  spec after_leading = scanner.after_text(after_prefix, leading)

  require 0 <= tens, 0 <= digit < digits.radix
  require formula.first_counter + member == tens * digits.radix + digit

  claim scanner.after_text(Scan(), formula.name_of(member)) == scanner.after_text(
    scanner.read_char(after_leading, Char(digits.alphabet[digit])),
    formula.suffix,
  )

  last = digits.alphabet[digit]
  formulas.is_ascii(digits, tens, formula.width - 1)
  scanning.reads_on(scanner, Scan(), formula.prefix, leading + ([last] + formula.suffix))
  scanning.reads_on(scanner, after_leading, [last], formula.suffix)
  scanning.reads_ascii(scanner, after_leading, last)
}
