// Stores series as their formulas, and looks up their members in both directions.

import xxh
import ./formulas { Digits, Series, Width }
import ./loose { Order, order_of }
import ./ordering { Ordering }
import ./packed { Packed }
import ./phrases { Phrases }
import ./sampled { Sampled }

// Where a series has its counter in a loose key, and how it's written. A key can't show that by
// itself, since a prefix or a suffix may have digits too, so a lookup tries each shape in the
// table. Real tables have few, however many series they have.
data Shape { digits: Digits, width: Width, suffix_size: Size }

// A loose key that's been taken apart. `shape` is a position in the table's list of shapes.
data Parts { shape: Int, prefix: [u8], suffix: [u8], counter: Int }

// All the members of a series have the same hash, since it leaves out the counter.
fn Parts.hash(self) -> u64 { xxh.xxh64(@suffix, xxh.xxh64(@prefix, u64(@shape))) }

fn Parts.is_before(self, other: Parts) -> Bool {
  (@shape, @prefix, @suffix, @counter) < (other.shape, other.prefix, other.suffix, other.counter)
}

pub type SeriesTable {
  shapes: List<Shape>,
  by_key: Ordering,

  // Each of these has an item for each series, in number order.
  first_numbers: Sampled,
  number_steps: Packed,
  counts: Packed,
  first_counters: Packed,
  shape_ids: Packed,

  // Each series' prefix, and then its suffix.
  affixes: Phrases,
}

pub fn SeriesTable.new(all: [Series]) -> SeriesTable {
  formulas = all.map(series => series.formula)
  prefix_keys = formulas.map(formula => loose.key(formula.prefix))
  suffix_keys = formulas.map(formula => loose.key(formula.suffix))

  var shapes = Map<Shape, Int>(), firsts = List<Parts>(), affixes = List<Str>()
  for i, formula in formulas {
    shape = Shape { digits: formula.digits, width: formula.width, suffix_size: suffix_keys[i].size }
    firsts.push(Parts {
      shape: shapes.get_or_insert(shape, shapes.size),
      prefix: prefix_keys[i].bytes,
      suffix: suffix_keys[i].bytes,
      counter: formula.first_counter,
    })

    affixes.extend([formula.prefix, formula.suffix])
  }

  SeriesTable {
    shapes: shapes.keys(),
    by_key: Ordering(firsts.map(parts => parts.hash()), (a, b) => firsts[a].is_before(firsts[b])),
    first_numbers: Sampled(formulas.map(formula => formula.first_number)),
    number_steps: Packed(formulas.map(formula => formula.number_step)),
    counts: Packed(all.map(series => u64(series.count))),
    first_counters: Packed(firsts.map(parts => u64(parts.counter))),
    shape_ids: Packed(firsts.map(parts => u64(parts.shape))),
    affixes: Phrases(affixes),
  }
}

// Adds the name of the member that has this number. Returns false if there's none.
pub fn SeriesTable.append_name(self, number: u64, edit out: Text) -> Bool {
  series = @first_numbers.last_at_most(number) else return false
  offset = number - @first_numbers.get(series)
  step = @number_steps.get(series)
  if offset % step != 0 or offset / step >= @counts.get(series) { return false }

  shape = @shapes[Int(@shape_ids.get(series))]
  @affixes.append(2 * series, edit out)
  shape.digits.append(Int(@first_counters.get(series) + offset / step), shape.width, edit out)
  @affixes.append(2 * series + 1, edit out)
  true
}

// Returns the number of the member that has this loose key.
pub fn SeriesTable.find(self, key: [u8]) -> u64? {
  for id, shape in @shapes {
    end = key.size - shape.suffix_size
    start = end - shape.width
    if start < 0 { continue }
    counter = key[start..end].parse_digits(shape.digits.radix) else continue
    wanted = Parts { shape: id, prefix: key[..start], suffix: key[end..], counter }
    series = @by_key.find(wanted.hash(), candidate => @compare(candidate, wanted)) else continue
    member = u64(counter) - @first_counters.get(series)
    return @first_numbers.get(series) + member * @number_steps.get(series)
  }

  none
}

// This has to follow the order of Parts.is_before. Two series that agree up to their counters can't
// share a counter, since a table with two names that match is refused.
fn SeriesTable.compare(self, series: Int, wanted: Parts) -> Order {
  var order = order_of(Int(@shape_ids.get(series)), wanted.shape)
  if order == :same { order = @affixes.compare(2 * series, wanted.prefix) }
  if order == :same { order = @affixes.compare(2 * series + 1, wanted.suffix) }
  if order != :same { return order }

  member = wanted.counter - Int(@first_counters.get(series))
  if member < 0 { :after } else if member < Int(@counts.get(series)) { :same } else { :before }
}

pub fn SeriesTable.size(self) -> Size { @counts.size }

// A Shape is three fields, each of at most eight bytes.
const shape_bytes = 24

pub fn SeriesTable.byte_size(self) -> Int {
  @shapes.size * shape_bytes
    + @by_key.byte_size()
    + @first_numbers.byte_size()
    + @number_steps.byte_size()
    + @counts.byte_size()
    + @first_counters.byte_size()
    + @shape_ids.byte_size()
    + @affixes.byte_size()
}
