// Stores series as the formulas of their segments, and looks up their members in both directions.

part proofs/series_table

import xxh
import ./clustered { Clustered }
import ./formulas { AllSeries, Counter, Digits, Formula, Segment, Width, are_in_order }
import ./found { Found }
import ./listed { Listed, rise_throughout }
import ./loose { Order, Wanted, key_of, key_order, order_of }
import ./member_scanner { MemberScanner }
import ./numbering { rise }
import ./ordering { Ordering }
import ./patched { Patched }
import ./phrases { Phrases }
import ./scanner { Scanner }

// Where a segment has its counter in a loose key, and how it's written. A key can't show that by
// itself, since a prefix or a suffix may have digits too, so a lookup tries each shape in the
// table. Real tables have few, however many series they have.
data Shape { digits: Digits, width: Width, suffix_size: Size }

// All the members of a segment have the same hash, since it leaves out the counter.
fn hash_of(shape_id: Size, prefix_key: [u8], suffix_key: [u8]) -> u64 {
  claim result == hash_for(shape_id, prefix_key, suffix_key)

  xxh.xxh64(suffix_key, xxh.xxh64(prefix_key, u64(shape_id)))
}

pub type SeriesTable {
  pub readonly series_count: Size,

  shapes: List<Shape>,
  by_key: Ordering,

  // Each of these has an item for each segment, in number order.
  first_numbers: Clustered,
  number_steps: Patched,
  counts: Patched,
  first_counters: Patched,
  shape_ids: Patched,

  // A segment that isn't evenly spaced has 0 for its step, and its numbers here.
  listed: Listed?,

  // Each segment's prefix, and then its suffix.
  affixes: Phrases,

  pub readonly segments: ProofOnly<List<Segment>>,
}
  claim are_apart(@segments) and have_distinct_keys(@segments)

  // Every segment is stored in full.
  claim @first_numbers.numbers == @segments.map(segment => segment.first_number)
  claim @number_steps.numbers == @segments.map(segment => segment.spacing.step())
  claim if @listed is some(listed) {
    listed.lists == @segments.map(segment => segment.spacing.list())
  } else {
    every segment in @segments { segment.spacing is :even(_) }
  }
  claim @counts.size() == @segments.size and @first_counters.size() == @segments.size
  claim @shape_ids.size() == @segments.size and @affixes.texts.size == 2 * @segments.size
  claim every i, segment in @segments {
    @counts.numbers[i] == segment.count
      and @first_counters.numbers[i] == segment.formula.first_counter
      and @shapes.get(@shape_ids.numbers[i]) is some(shape)
      and shape.describes(segment.formula)
      and @affixes.texts[2 * i] == segment.formula.prefix
      and @affixes.texts[2 * i + 1] == segment.formula.suffix
  }

  // The ordering has each segment under the hash and in the order that `find` expects.
  claim @by_key.hashes.size == @segments.size
  claim every i, segment in @segments {
    @by_key.hashes[i] == hash_for(
      @shape_ids.numbers[i],
      key_of(segment.formula.prefix),
      key_of(segment.formula.suffix),
    )
  }
  claim every a in 0..@segments.size {
    every b in 0..@segments.size {
      if @by_key.precedes(a, b) {
        not sorts_before(
          @shape_ids.numbers[b],
          @segments[b].formula,
          @shape_ids.numbers[a],
          @segments[a].formula,
        )
      }
    }
  }

spec fn Shape.describes(self, formula: Formula) -> Bool {
  @digits == formula.digits
    and @width == formula.width
    and @suffix_size == key_of(formula.suffix).size
}

// Each segment's numbers all come before the next one's.
pub spec fn are_apart(segments: [Segment]) -> Bool {
  (every segment in segments {
    segment.is_well_formed() and segment.number_of(segment.count - 1) <= u64.max_value()
  })
    and every j in 0..segments.size {
      every i in 0..j {
        segments[i].number_of(segments[i].count - 1) < segments[j].first_number
      }
    }
}

pub spec fn have_distinct_keys(segments: [Segment]) -> Bool {
  opaque
  every j, later in segments {
    every i in 0..j {
      every a in 0..segments[i].count {
        every b in 0..later.count {
          key_of(segments[i].formula.name_of(a)) != key_of(later.formula.name_of(b))
        }
      }
    }
  }
}

pub fn SeriesTable.new(series: AllSeries) -> SeriesTable {
  proved require are_apart(series.segments) and have_distinct_keys(series.segments)
  claim never panics
  claim result.segments == series.segments

  segments = series.segments
  formulas = segments.map(segment => segment.formula)
  prefix_keys = formulas.map(formula => loose.key(formula.prefix))
  suffix_keys = formulas.map(formula => loose.key(formula.suffix))

  own_shapes = List.filled_by(segments.size, i => {
    Shape { digits: formulas[i].digits, width: formulas[i].width, suffix_size: suffix_keys[i].size }
  })

  var shapes = number_shapes(own_shapes, segments), shape_ids = List<Size>(), affixes = List<Str>()
  for i, formula in formulas {
    invariant every shape, id in shapes { shapes.keys().get(id) == shape }
    invariant shape_ids.size == i and affixes.size == 2 * i
    invariant every j in 0..i {
      shapes.keys().get(shape_ids[j]) is some(shape)
        and shape.describes(formulas[j])
        and affixes[2 * j] == formulas[j].prefix
        and affixes[2 * j + 1] == formulas[j].suffix
    }

    shape_ids.push(shapes.get_or_insert(own_shapes[i], shapes.size))
    affixes.extend([formula.prefix, formula.suffix])
  }

  // This can't be a `filled_by`, for the reason that test/const_table.stet gives.
  var hashes = List<u64>()
  for i, id in shape_ids {
    invariant hashes.size == i
    invariant every j in 0..i {
      hashes[j] == hash_for(shape_ids[j], prefix_keys[j], suffix_keys[j])
    }

    hashes.push(hash_of(id, prefix_keys[i], suffix_keys[i]))
  }

  sort_keys = List.filled_by(segments.size, i => {
    (shape_ids[i], prefix_keys[i][..], suffix_keys[i][..], formulas[i].first_counter)
  })

  lists = segments.map(segment => segment.spacing.list())
  proof lists_rise(segments)
  SeriesTable {
    series_count: series.count,
    shapes: shapes.keys(),
    by_key: Ordering(hashes, sort_keys),
    first_numbers: Clustered(segments.map(segment => segment.first_number)),
    number_steps: Patched(segments.map(segment => segment.spacing.step())),
    counts: Patched(segments.map(segment => u64(segment.count))),
    first_counters: Patched(formulas.map(formula => u64(formula.first_counter))),
    shape_ids: Patched(shape_ids.map(id => u64(id))),
    listed: if lists.all(list => list.is_empty()) { none } else { Listed(lists) },
    affixes: Phrases(affixes),
    segments: proof_only(segments),
  }
}

// A lookup tries the shapes in order, so those with the most members get the first ids.
fn number_shapes(own_shapes: [Shape], segments: [Segment]) -> Map<Shape, Size> {
  proved require own_shapes.size == segments.size
  claim never panics
  claim every shape, id in result { result.keys().get(id) == shape }

  var members = Map<Shape, i128>()
  for i, shape in own_shapes {
    invariant every _, total in members { 0 <= total <= i * (1 << 56) }

    members.get_or_insert(shape, 0) += i128(segments[i].count)
  }

  var ids = Map<Shape, Size>()
  for entry in members.entry_list().sorted_by(entry => entry.value).reversed() {
    invariant every shape, id in ids { ids.keys().get(id) == shape }

    _ = ids.get_or_insert(entry.key, ids.size)
  }

  ids
}

// Returns which member of a segment has this number, if any.
inline fn SeriesTable.member_with(self, segment: Int, first: u64, number: u64) -> u64? {
  proved require 0 <= segment < @segments.size
    and @segments[segment].first_number == first <= number
  claim never panics
  claim terminates
  claim if result is some(member) {
    member < @segments[segment].count and @segments[segment].number_of(member) == number
  }

  claim every member in 0..@segments[segment].count {
    if @segments[segment].number_of(member) == number { result is some(found) and found == member }
  }

  step = @number_steps.get(segment)
  member = if step == 0 and @listed is some(listed) {
    try listed.member_with(segment, number)
  } else {
    offset = number - first
    if offset % step != 0 { return none }
    offset / step
  }

  if member < @counts.get(segment) { member } else { none }
}

inline fn SeriesTable.number_at(self, segment: Int, member: u64) -> u64 {
  proved require 0 <= segment < @segments.size and member < @segments[segment].count
  claim never panics
  claim result == @segments[segment].number_of(member)

  proof is_in_range(@segments[segment], member)
  step = @number_steps.get(segment)
  if step == 0 and @listed is some(listed) { return listed.number_at(segment, member) }
  @first_numbers.get(segment) + member * step
}

// Adds the name of the member that has this number. Returns false if there's none.
pub fn SeriesTable.append_name(self, number: u64, edit out: Text) -> Bool {
  claim never panics
  claim terminates
  claim every segment in @segments {
    every member in 0..segment.count {
      if segment.number_of(member) == number {
        result and out == old out + segment.formula.name_of(member)
      }
    }
  } by {
    is_only_place(@segments, segment, member, number)
  }

  claim if result {
    any segment in @segments {
      any member in 0..segment.count { segment.number_of(member) == number }
    }
  } else {
    out == old out
  }

  (segment, first) = @first_numbers.last_at_most(number) else return false
  member = @member_with(segment, first, number) else return false
  proof counters_fit(@segments[segment])
  shape = @shapes[Int(@shape_ids.get(segment))]
  @affixes.append(2 * segment, edit out)
  shape.digits.append(Int(@first_counters.get(segment) + member), shape.width, edit out)
  @affixes.append(2 * segment + 1, edit out)
  true
}

// Returns the number of the member that has this loose key.
pub fn SeriesTable.find(self, key: Wanted) -> u64? {
  proved require every byte in key.bytes() { byte is not 'A'..='Z' }
  claim never panics
  claim terminates
  claim if result is some(number) {
    any segment in @segments {
      any member in 0..segment.count {
        key_of(segment.formula.name_of(member)) == key.bytes()
          and segment.number_of(member) == number
      }
    }
  } else {
    every segment in @segments { not has_key(segment, key.bytes()) }
  }

  for id, shape in @shapes {
    invariant every i, segment in @segments {
      @shape_ids.numbers[i] >= id or not has_key(segment, key.bytes())
    }

    prove every i, segment in @segments {
      if @shape_ids.numbers[i] == id and has_key(segment, key.bytes()) { @leads_to(i, key.bytes()) }
    } by {
      key_leads_to_segment(self, i, key.bytes())
    }

    end = key.size - shape.suffix_size
    start = end - shape.width
    if start < 0 { continue }
    counter = key.bytes()[start..end].parse_digits(shape.digits.radix) else continue
    (prefix, suffix) = (key.part(0, start), key.part(end, key.size))
    segment = @segment_with(id, prefix, suffix, counter) else continue
    proof match_is_member(self, segment, id, key.bytes(), counter)
    return @number_at(segment, u64(counter) - @first_counters.get(segment))
  }

  none
}

// Returns the segment that has this shape and these affixes, and whose counters include this one.
inline fn SeriesTable.segment_with(
  self,
  shape_id: Size,
  prefix: Wanted,
  suffix: Wanted,
  counter: Counter,
) -> Int? {
  claim if result is some(i) {
    0 <= i < @segments.size
      and @order(i, shape_id, prefix.bytes(), suffix.bytes(), counter) == :same
  } else {
    every i in 0..@segments.size {
      not @is_found(i, shape_id, prefix.bytes(), suffix.bytes(), counter)
    }
  }

  hash = hash_of(shape_id, prefix.bytes(), suffix.bytes())
  match @by_key.find(hash, segment => @compare(segment, shape_id, prefix, suffix, counter)) {
    :found(segment) => segment
    :between(below, above) => {
      // A proof only knows the comparisons that were made, so it has to be shown which.
      prove if below is some(i) {
        @order(i, shape_id, prefix.bytes(), suffix.bytes(), counter) == :before
      }

      prove if above is some(i) {
        @order(i, shape_id, prefix.bytes(), suffix.bytes(), counter) == :after
      }

      none
    }
  }
}

// This has to follow the order of the sort keys in `new`. Two segments that agree up to their
// counters can't share a counter, since a table with two names that match is refused.
fn SeriesTable.compare(
  self,
  segment: Int,
  shape_id: Int,
  prefix: Wanted,
  suffix: Wanted,
  counter: Counter,
) -> Order {
  require 0 <= segment < @segment_count()
  claim never panics
  claim terminates
  claim result == @order(segment, shape_id, prefix.bytes(), suffix.bytes(), counter)

  var order = order_of(Int(@shape_ids.get(segment)), shape_id)
  if order == :same { order = @affixes.compare(2 * segment, prefix) }
  if order == :same { order = @affixes.compare(2 * segment + 1, suffix) }
  if order != :same { return order }

  member = counter - Int(@first_counters.get(segment))
  if member < 0 { :after } else if member < Int(@counts.get(segment)) { :same } else { :before }
}

// Finds the members whose names match a query.
pub fn SeriesTable.matches(self, scanner: Scanner) -> Found {
  claim never panics
  claim terminates
  claim every segment in @segments { has_fits(result, segment, segment.count, scanner) }
  claim every number: u64 {
    result.fit_at(number) is :miss
      or any segment in @segments { has_number(segment, segment.count, number) }
  }

  var found = Found(), prefix = "", suffix = ""
  for segment in 0..@segment_count() {
    invariant every i in 0..segment { has_fits(found, @segments[i], @segments[i].count, scanner) }

    invariant every number: u64 {
      found.fit_at(number) is :miss
        or any i in 0..segment { has_number(@segments[i], @segments[i].count, number) }
    }

    proof comes_after(@segments, segment)
    @add_members(segment, scanner, edit prefix, edit suffix, edit found)
  }

  found
}

// Adds the members of one segment that match. The caller's two texts save an allocation or two for
// each segment.
fn SeriesTable.add_members(
  self,
  segment: Int,
  scanner: Scanner,
  edit prefix: Text,
  edit suffix: Text,
  edit found: Found,
) {
  proved require 0 <= segment < @segments.size
  proved require every number: u64 {
    number < @segments[segment].first_number or found.fit_at(number) is :miss
  }

  claim never panics
  claim terminates
  claim has_added(old found, found, @segments[segment], @segments[segment].count, scanner)

  prefix.clear()
  suffix.clear()
  @affixes.append(2 * segment, edit prefix)
  @affixes.append(2 * segment + 1, edit suffix)
  proof counters_fit(@segments[segment])
  shape = @shapes[Int(@shape_ids.get(segment))]
  first_counter = Int(@first_counters.get(segment))
  formula = Formula { prefix, suffix, digits: shape.digits, width: shape.width, first_counter }

  var members = MemberScanner(formula, scanner)
  for member in 0..Int(@counts.get(segment)) {
    invariant identical(members.formula, formula) and members.is_at(member, scanner)
    invariant has_added(old found, found, @segments[segment], member, scanner)

    proof {
      comes_next(@segments[segment], member)
      is_in_range(@segments[segment], member)
    }

    fit = members.next_fit(scanner)
    prove fit == scanner.fit_of(@segments[segment].formula.name_of(member))
    spec before = found
    if fit is not :miss { found.add(@number_at(segment, u64(member)), fit) }
    proof adds_member(old found, before, found, @segments[segment], member, scanner)
  }
}

fn SeriesTable.segment_count(self) -> Size { @counts.size() }

// A Shape is three fields, each of at most eight bytes.
const shape_bytes = 24

pub fn SeriesTable.byte_size(self) -> Int {
  @shapes.size * shape_bytes
    + @by_key.byte_size()
    + @first_numbers.byte_size()
    + @number_steps.byte_size()
    + @counts.byte_size()
    + @first_counters.byte_size()
    + @shape_ids.byte_size()
    + (@listed?.byte_size() else 0)
    + @affixes.byte_size()
}
