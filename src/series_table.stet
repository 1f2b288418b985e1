// Stores series as their formulas, and looks up their members in both directions.

import xxh
import ./formulas { Digits, Series, Width }
import ./loose { Order, Wanted, order_of }
import ./ordering { Ordering }
import ./packed { Packed }
import ./phrases { Phrases }
import ./sampled { Sampled }

// Where a series has its counter in a loose key, and how it's written. A key can't show that by
// itself, since a prefix or a suffix may have digits too, so a lookup tries each shape in the
// table. Real tables have few, however many series they have.
data Shape { digits: Digits, width: Width, suffix_size: Size }

// All the members of a series have the same hash, since it leaves out the counter.
fn hash_of(shape_id: Int, prefix_key: [u8], suffix_key: [u8]) -> u64 {
  xxh.xxh64(suffix_key, xxh.xxh64(prefix_key, u64(shape_id)))
}

pub type SeriesTable {
  shapes: List<Shape>,
  by_key: Ordering,

  // Each of these has an item for each series, in number order.
  first_numbers: Sampled,
  number_steps: Packed,
  counts: Packed,
  first_counters: Packed,
  shape_ids: Packed,

  // Each series' prefix, and then its suffix.
  affixes: Phrases,
}

pub fn SeriesTable.new(all: [Series]) -> SeriesTable {
  formulas = all.map(series => series.formula)
  prefix_keys = formulas.map(formula => loose.key(formula.prefix))
  suffix_keys = formulas.map(formula => loose.key(formula.suffix))

  var shapes = Map<Shape, Int>(), shape_ids = List<Int>(), affixes = List<Str>()
  for i, formula in formulas {
    shape = Shape { digits: formula.digits, width: formula.width, suffix_size: suffix_keys[i].size }
    shape_ids.push(shapes.get_or_insert(shape, shapes.size))
    affixes.extend([formula.prefix, formula.suffix])
  }

  hashes = List.filled_by(all.size, i => hash_of(shape_ids[i], prefix_keys[i], suffix_keys[i]))
  sort_keys = List.filled_by(all.size, i => {
    (shape_ids[i], prefix_keys[i][..], suffix_keys[i][..], formulas[i].first_counter)
  })

  SeriesTable {
    shapes: shapes.keys(),
    by_key: Ordering(hashes, sort_keys),
    first_numbers: Sampled(formulas.map(formula => formula.first_number)),
    number_steps: Packed(formulas.map(formula => formula.number_step)),
    counts: Packed(all.map(series => u64(series.count))),
    first_counters: Packed(formulas.map(formula => u64(formula.first_counter))),
    shape_ids: Packed(shape_ids.map(id => u64(id))),
    affixes: Phrases(affixes),
  }
}

// Adds the name of the member that has this number. Returns false if there's none.
pub fn SeriesTable.append_name(self, number: u64, edit out: Text) -> Bool {
  series = @first_numbers.last_at_most(number) else return false
  offset = number - @first_numbers.get(series)
  step = @number_steps.get(series)
  if offset % step != 0 or offset / step >= @counts.get(series) { return false }

  shape = @shapes[Int(@shape_ids.get(series))]
  @affixes.append(2 * series, edit out)
  shape.digits.append(Int(@first_counters.get(series) + offset / step), shape.width, edit out)
  @affixes.append(2 * series + 1, edit out)
  true
}

// Returns the number of the member that has this loose key.
pub fn SeriesTable.find(self, key: Wanted) -> u64? {
  for id, shape in @shapes {
    end = key.size - shape.suffix_size
    start = end - shape.width
    if start < 0 { continue }
    counter = key.bytes()[start..end].parse_digits(shape.digits.radix) else continue
    (prefix, suffix) = (key.part(0, start), key.part(end, key.size))
    hash = hash_of(id, prefix.bytes(), suffix.bytes())
    series = @by_key.find(hash, other => @compare(other, id, prefix, suffix, counter)) else continue
    member = u64(counter) - @first_counters.get(series)
    return @first_numbers.get(series) + member * @number_steps.get(series)
  }

  none
}

// This has to follow the order of the sort keys in `new`. Two series that agree up to their
// counters can't share a counter, since a table with two names that match is refused.
fn SeriesTable.compare(
  self,
  series: Int,
  shape_id: Int,
  prefix: Wanted,
  suffix: Wanted,
  counter: Int,
) -> Order {
  var order = order_of(Int(@shape_ids.get(series)), shape_id)
  if order == :same { order = @affixes.compare(2 * series, prefix) }
  if order == :same { order = @affixes.compare(2 * series + 1, suffix) }
  if order != :same { return order }

  member = counter - Int(@first_counters.get(series))
  if member < 0 { :after } else if member < Int(@counts.get(series)) { :same } else { :before }
}

pub fn SeriesTable.size(self) -> Size { @counts.size }

// A Shape is three fields, each of at most eight bytes.
const shape_bytes = 24

pub fn SeriesTable.byte_size(self) -> Int {
  @shapes.size * shape_bytes
    + @by_key.byte_size()
    + @first_numbers.byte_size()
    + @number_steps.byte_size()
    + @counts.byte_size()
    + @first_counters.byte_size()
    + @shape_ids.byte_size()
    + @affixes.byte_size()
}
