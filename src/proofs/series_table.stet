part of series_table

// A member's number is past its own segment's start and before any later one's.
proof fn is_only_place(segments: [Segment], segment: Segment, member: Int, number: Int) {
  require are_apart(segments)
  claim if segments.has(segment)
      and 0 <= member < segment.count
      and segment.number_of(member) == number {
    segment.first_number <= number <= segment.number_of(segment.count - 1)
  }
}

proof fn is_in_range(segment: Segment, member: Int) {
  require segment.is_well_formed(), 0 <= member < segment.count
  claim segment.first_number <= segment.number_of(member) <= segment.number_of(segment.count - 1)
}

proof fn lists_rise(segments: [Segment]) {
  require are_apart(segments)
  claim rise_throughout(segments.map(segment => segment.spacing.list()))
}

pub proof fn found_segments_are_apart(segments: [Segment], numbers: [u64], names: [Str]) {
  require rise(numbers), are_in_order(segments)
  require every segment in segments {
    segment.is_well_formed() and segment.is_true_of(numbers, names)
  }

  claim are_apart(segments)

  prove every segment in segments {
    numbers[segment.start] == segment.first_number
      and numbers[segment.end() - 1] == segment.number_of(segment.count - 1)
  }
}

pub proof fn found_segments_have_distinct_keys(segments: [Segment], numbers: [u64], names: [Str]) {
  require names.all_distinct(name => key_of(name)), are_in_order(segments)
  require every segment in segments { segment.is_true_of(numbers, names) }
  claim have_distinct_keys(segments)
}

spec fn hash_for(shape_id: Int, prefix_key: [u8], suffix_key: [u8]) -> u64 {
  opaque
  xxh.xxh64_spec(suffix_key, xxh.xxh64_spec(prefix_key, u64.wrap(shape_id)))
}

spec fn sorts_before(a_shape: Int, a: Formula, b_shape: Int, b: Formula) -> Bool {
  if a_shape != b_shape { return a_shape < b_shape }
  if key_of(a.prefix) != key_of(b.prefix) { return key_of(a.prefix).less(key_of(b.prefix)) }
  if key_of(a.suffix) != key_of(b.suffix) { return key_of(a.suffix).less(key_of(b.suffix)) }
  a.first_counter < b.first_counter
}

spec fn has_key(segment: Segment, key: [u8]) -> Bool {
  any member in 0..segment.count { key_of(segment.formula.name_of(member)) == key }
}

// What `compare` works out from the stored segment.
spec fn SeriesTable.order(
  self,
  i: Int,
  shape_id: Int,
  prefix: [u8],
  suffix: [u8],
  counter: Int,
) -> Order {
  opaque

  require 0 <= i < @segments.size

  formula = @segments[i].formula
  if @shape_ids.numbers[i] != shape_id {
    return if @shape_ids.numbers[i] < shape_id { :before } else { :after }
  }

  if key_of(formula.prefix) != prefix { return key_order(key_of(formula.prefix), prefix) }
  if key_of(formula.suffix) != suffix { return key_order(key_of(formula.suffix), suffix) }
  if counter < formula.first_counter { return :after }
  if counter < formula.first_counter + @segments[i].count { :same } else { :before }
}

// The key can be cut by segment i's shape, and a lookup of its parts finds that segment.
spec fn SeriesTable.leads_to(self, i: Int, key: [u8]) -> Bool {
  require 0 <= i < @segments.size

  id = @shape_ids.numbers[i]
  shape = @shapes[id]
  end = key.size - shape.suffix_size
  start = end - shape.width
  if start < 0 { return false }
  counter = key[start..end].parse_digits(shape.digits.radix) else return false
  @is_found(i, id, key[..start], key[end..], counter)
}

// Segment i has the hash that's looked for, and no comparison points away from it.
spec fn SeriesTable.is_found(
  self,
  i: Int,
  id: Int,
  prefix: [u8],
  suffix: [u8],
  counter: Int,
) -> Bool {
  opaque

  require 0 <= i < @segments.size

  @by_key.hashes[i] == hash_for(id, prefix, suffix) and every other in 0..@segments.size {
    order = @order(other, id, prefix, suffix, counter)
    not ((other == i or @by_key.precedes(other, i)) and order == :after)
      and not ((other == i or @by_key.precedes(i, other)) and order == :before)
  }
}

proof fn key_leads_to_segment(table: SeriesTable, i: Int, key: [u8]) {
  require 0 <= i < table.segments.size
  claim if has_key(table.segments[i], key) { table.leads_to(i, key) }

  prove every member in 0..table.segments[i].count {
    table.leads_to(i, key_of(table.segments[i].formula.name_of(member)))
  } by {
    member_leads_to_segment(table, i, member)
  }
}

proof fn member_leads_to_segment(table: SeriesTable, i: Int, member: Int) {
  require 0 <= i < table.segments.size, 0 <= member < table.segments[i].count
  claim table.leads_to(i, key_of(table.segments[i].formula.name_of(member)))

  formula = table.segments[i].formula
  id = table.shape_ids.numbers[i]
  counter = formula.first_counter + member
  (prefix, suffix) = (key_of(formula.prefix), key_of(formula.suffix))
  cuts_member(table.segments[i], member)
  prove every other in 0..table.segments.size {
    order = table.order(other, id, prefix, suffix, counter)
    not (table.by_key.precedes(other, i) and order == :after)
      and not (table.by_key.precedes(i, other) and order == :before)
  } by {
    points_to_segment(table, i, other, counter)
  }
}

proof fn cuts_member(segment: Segment, member: Int) {
  spec formula = segment.formula
  spec key = key_of(formula.name_of(member))
  spec start = key_of(formula.prefix).size

  require segment.is_well_formed(), 0 <= member < segment.count

  claim key.size == start + formula.width + key_of(formula.suffix).size
  claim key[..start] == key_of(formula.prefix)
    and key[start + formula.width..] == key_of(formula.suffix)
  claim key[start..start + formula.width].parse_digits(formula.digits.radix)
    == formula.first_counter + member

  formulas.key_of_member(formula, member)
  formulas.counter_reads_back(formula.digits, formula.first_counter + member, formula.width)
  counters_fit(segment)
}

// A later segment with the same affixes can't start among this one's counters, or the two would
// share a key.
proof fn points_to_segment(table: SeriesTable, i: Int, other: Int, counter: Int) {
  spec formula = table.segments[i].formula
  spec order = table.order(
    other,
    table.shape_ids.numbers[i],
    key_of(formula.prefix),
    key_of(formula.suffix),
    counter,
  )

  require 0 <= i < table.segments.size, 0 <= other < table.segments.size
  require 0 <= counter - formula.first_counter < table.segments[i].count

  claim if table.by_key.precedes(other, i) { order != :after }
  claim if table.by_key.precedes(i, other) { order != :before }

  theirs = table.segments[other].formula
  member = theirs.first_counter - formula.first_counter
  formulas.key_of_member(theirs, 0)
  formulas.key_of_member(formula, member)
}

proof fn match_is_member(table: SeriesTable, i: Int, id: Int, key: [u8], counter: Int) {
  spec shape = table.shapes[id]
  spec end = key.size - shape.suffix_size
  spec start = end - shape.width

  require 0 <= i < table.segments.size, 0 <= id < table.shapes.size, start >= 0
  require every byte in key { byte is not 'A'..='Z' }
  require key[start..end].parse_digits(shape.digits.radix) == counter
  require table.order(i, id, key[..start], key[end..], counter) == :same

  claim 0 <= counter - table.segments[i].formula.first_counter < table.segments[i].count
  claim key_of(table.segments[i].formula.name_of(counter - table.segments[i].formula.first_counter))
    == key

  formulas.key_of_member(
    table.segments[i].formula,
    counter - table.segments[i].formula.first_counter,
  )
  formulas.counter_has_one_key(shape.digits, key[start..end])
}

proof fn counters_fit(segment: Segment) {
  spec formula = segment.formula

  require segment.is_well_formed()

  claim formula.first_counter + segment.count <= 1 << 60
}

pub spec fn has_number(segment: Segment, count: Int, number: u64) -> Bool {
  any member in 0..count { segment.number_of(member) == number }
}

// Each of the first `count` members was found as its name would be.
pub spec fn has_fits(found: Found, segment: Segment, count: Int, scanner: Scanner) -> Bool {
  every member in 0..count {
    every number: u64 {
      if segment.number_of(member) == number {
        found.fit_at(number) == scanner.fit_of(segment.formula.name_of(member))
      }
    }
  }
}

spec fn has_added(
  before: Found,
  found: Found,
  segment: Segment,
  count: Int,
  scanner: Scanner,
) -> Bool {
  has_fits(found, segment, count, scanner) and every number: u64 {
    found.fit_at(number) == before.fit_at(number) or has_number(segment, count, number)
  }
}

proof fn adds_member(
  first: Found,
  before: Found,
  found: Found,
  segment: Segment,
  member: Int,
  scanner: Scanner,
) {
  require segment.is_well_formed(), 0 <= member < segment.count
  require has_added(first, before, segment, member, scanner)
  require every number: u64 {
    found.fit_at(number)
      == if segment.number_of(member) == number {
        scanner.fit_of(segment.formula.name_of(member))
      } else {
        before.fit_at(number)
      }
  }

  claim has_added(first, found, segment, member + 1, scanner)
}

proof fn comes_next(segment: Segment, member: Int) {
  require segment.is_well_formed(), 0 <= member < segment.count
  claim every earlier in 0..member { segment.number_of(earlier) < segment.number_of(member) }
}

proof fn comes_after(segments: [Segment], next: Int) {
  require are_apart(segments), 0 <= next < segments.size
  claim every i in 0..next {
    every member in 0..segments[i].count {
      segments[i].number_of(member) < segments[next].first_number
    }
  }

  claim every member in 0..segments[next].count {
    segments[next].first_number <= segments[next].number_of(member)
  }
}
