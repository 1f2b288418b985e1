// Notices series: symbols that are next to each other in number order, and whose names differ only
// by a counter that goes up by one.
//
// A counter has a fixed number of digits, so "row 1" to "row 500" is three series. That way a name
// can be matched without guessing whether it was padded.
//
// A series is stored as segments, each of which has one formula. Most series are a single segment.
// A new one starts where the spacing of the numbers changes, or where the counter carries into its
// prefix.

part proofs/formulas

import ./loose { key_of }
import ./numbering { rise }

// A shorter series saves little, and each new kind of series adds to the cost of a failed lookup.
const min_members = 8

// A counter has to fit in an Int. Any digits before these are part of the prefix, and a carry into
// them starts a new segment.
const max_width = 15

pub table Digits | radix: Int | alphabet: Str {
  decimal        | 10         | "0123456789"
  upper_hex      | 16         | "0123456789ABCDEF"
  lower_hex      | 16         | "0123456789abcdef"
}

pub type Counter = Int where it >= 0
pub type Width = Int where 1 <= it <= max_width

pub spec fn Digits.spelling(self, counter: Int, width: Int) -> [u8] {
  decreases width
  claim result.size == max(width, 0)

  if width <= 0 { return [] }
  @spelling(counter.floor_div(@radix), width - 1) + [@alphabet[counter.floor_mod(@radix)]]
}

// Adds the last `width` digits of a counter, with zeros in front if it has fewer.
pub fn Digits.append(self, counter: Counter, width: Width, edit out: Text) {
  claim out == old out + @spelling(counter, width)

  out.add(@spell(counter, width)[..width].utf8() else panic("digits are ASCII"))
}

// Returns those digits at the start of an array.
pub inline fn Digits.spell(self, counter: Counter, width: Int) -> [u8; max_width] {
  proved require 0 <= width <= max_width
  claim result[..width] == @spelling(counter, width)

  var digits = [u8(0); max_width], left = counter
  for at in reverse 0..width {
    invariant left >= 0 and @spelling(left, at) + digits[at..width] == @spelling(counter, width)

    // Each radix is spelled out, since dividing by a constant is much faster.
    (rest, digit) = if self is :decimal { (left / 10, left % 10) } else { (left / 16, left % 16) }
    digits[at] = @alphabet[digit]
    left = rest
  }

  digits
}

// Even numbers follow from their step. Any others have to be listed, one for each member.
pub type Spacing = even(u64) | listed([u64])

pub fn Spacing.step(self) -> u64 {
  if self is :even(step) { step } else { 0 }
}

pub fn Spacing.list(self) -> [u64] {
  if self is :listed(numbers) { numbers } else { [] }
}

pub spec fn Spacing.number_of(self, first: u64, member: Int) -> Int {
  match self {
    :even(step) => first + step * member
    :listed(numbers) => numbers.get(member) else 0
  }
}

// Gives names that differ only by a counter. It says nothing of their numbers.
pub data Formula { prefix: Str, suffix: Str, digits: Digits, width: Width, first_counter: Counter }

pub spec fn Formula.name_of(self, member: Int) -> [u8] {
  @prefix + @digits.spelling(@first_counter + member, @width) + @suffix
}

fn Formula.append_name(self, member: Size, edit out: Text) {
  claim out == old out + @name_of(member)

  out.add(@prefix)
  @digits.append(@first_counter + member, @width, edit out)
  out.add(@suffix)
}

// The `count` symbols from position `start`, whose names follow one formula and whose numbers have
// one spacing.
pub data Segment { start: Size, count: Size, formula: Formula, first_number: u64, spacing: Spacing }

pub spec fn Segment.number_of(self, member: Int) -> Int {
  @spacing.number_of(@first_number, member)
}

pub spec fn Segment.gives(self, member: Int, number: u64, name: Str) -> Bool {
  number == @number_of(member) and name == @formula.name_of(member)
}

pub spec fn Segment.end(self) -> Int { @start + @count }

pub spec fn are_in_order(segments: [Segment]) -> Bool {
  every j in 0..segments.size {
    every i in 0..j { segments[i].end() <= segments[j].start }
  }
}

pub spec fn Spacing.is_rising(self, first: u64, count: Int) -> Bool {
  match self {
    :even(step) => step > 0
    :listed(numbers) => numbers.size == count and numbers.first() == first and rise(numbers)
  }
}

// It has members, and no two of them have the same number or the same counter.
pub spec fn Segment.is_well_formed(self) -> Bool {
  @count > 0
    and @spacing.is_rising(@first_number, @count)
    and @formula.first_counter + @count <= @formula.digits.radix.power(@formula.width)
}

pub spec fn Segment.is_true_of(self, numbers: [u64], names: [Str]) -> Bool {
  @start + @count <= min(numbers.size, names.size)
    and every i in 0..@count { @gives(i, numbers[@start + i], names[@start + i]) }
}

// The `count` symbols from position `start`, which count up by one. `formula` gives their names
// until its counter runs out. Any further names are past a carry, and have another prefix. It would
// take 10^15 more to carry again.
data Series { start: Size, count: Size, formula: Formula, carry: Carry? }

// The first member that's past a carry, and the prefix from there on.
data Carry { member: Size, prefix: Str }

// Returns the formula for the names from this member on, and how many of them it gives.
inline fn Series.rest_from(self, member: Size) -> (Formula, Size) {
  if @carry is some(carry) and member >= carry.member {
    formula = Formula { ..@formula, prefix: carry.prefix, first_counter: member - carry.member }
    return (formula, @count - member)
  }

  formula = Formula { ..@formula, first_counter: @formula.first_counter + member }
  (formula, (@carry?.member else @count) - member)
}

// The formula gives `count` names from position `start`, before its counter runs out.
spec fn Formula.gives_names(self, names: [Str], start: Int, count: Int) -> Bool {
  0 <= start <= start + count <= names.size
    and (count == 0 or @first_counter + count <= @digits.radix.power(@width))
    and every i in 0..count { names[start + i] == @name_of(i) }
}

spec fn Series.has_names(self, names: [Str]) -> Bool {
  carry = @carry else return @formula.gives_names(names, @start, @count)
  carried = Formula { ..@formula, prefix: carry.prefix, first_counter: 0 }
  @formula.gives_names(names, @start, carry.member)
    and carried.gives_names(names, @start + carry.member, @count - carry.member)
}

// These are true segments, in order, between two positions.
spec fn are_found(segments: [Segment], numbers: [u64], names: [Str], start: Int, end: Int) -> Bool {
  are_in_order(segments) and every segment in segments {
    start <= segment.start
      and segment.end() <= end
      and segment.is_well_formed()
      and segment.is_true_of(numbers, names)
  }
}

// The segments of all the series in a list, in order, and how many series they make.
pub data AllSeries { segments: List<Segment>, count: Size }

pub fn find_series(numbers: [u64], names: [Str]) -> AllSeries {
  proved require numbers.size == names.size and rise(numbers)
  claim every segment in result.segments {
    segment.is_well_formed() and segment.is_true_of(numbers, names)
  }

  // No symbol is in two segments.
  claim are_in_order(result.segments)

  var found = List<Segment>(), count = 0, start = 0
  while start + min_members <= names.size {
    invariant count <= start and are_found(found, numbers, names, 0, start)

    series = longest_from(start, names) else {
      start += 1
      continue
    }

    found.append(split(series, numbers, proof_only(names)))
    start += series.count
    count += 1
  }

  AllSeries { segments: found, count }
}

// Returns the longest series that begins at `start`, in any kind of digits.
fn longest_from(start: Size, names: [Str]) -> Series? {
  proved require start + min_members <= names.size
  claim never panics
  claim terminates
  claim if result is some(series) {
    series.start == start and series.count > 0 and series.has_names(names)
  }

  var best: Series? = none, longest = min_members - 1
  for digits in Digits.all {
    invariant longest >= 0
      and if best is some(series) {
        series.start == start and series.count > 0 and series.has_names(names)
      }

    formula = guess(names[start], names[start + 1], digits) else continue
    series = follow(formula, start, names)
    if series.count > longest {
      best = series
      longest = series.count
    }
  }

  best
}

// Follows a formula for as long as it gives the names from `start` on, across a carry if there's
// one.
inline fn follow(formula: Formula, start: Size, names: [Str]) -> Series {
  proved require start <= names.size
  claim never panics
  claim terminates
  claim result.start == start and result.has_names(names)

  count = count_members(formula, names[start..])
  rest = names[start + count..]
  prefix = carried_prefix(formula, count, rest)
    else return Series { start, count, formula, carry: none }
  further = count_members(Formula { ..formula, prefix, first_counter: 0 }, rest)
  Series { start, count: count + further, formula, carry: Carry { member: count, prefix } }
}

// Returns the next name's prefix, if `count` members have used up a formula's counter and it
// carries into that prefix.
fn carried_prefix(formula: Formula, count: Size, rest: [Str]) -> Str? {
  claim never panics
  claim terminates

  if formula.first_counter < formula.digits.radix.pow(formula.width) - count { return none }
  prefix = try rest.first()?.slice(0, formula.prefix.size)
  if goes_up_by_one(formula.prefix, prefix, formula.digits) { prefix } else { none }
}

// Says whether two texts differ only in the digits at their ends, as `id 199` and `id 200` do.
fn goes_up_by_one(before: [u8], after: [u8], digits: Digits) -> Bool {
  at = before.common_prefix(after).size
  at < before.size == after.size
    and digits.alphabet.bytes.contains([before[at], after[at]])
    and before[at + 1..].all(byte => byte == digits.alphabet[digits.radix - 1])
    and after[at + 1..].all(byte => byte == '0')
}

// Splits a series at its carry, and so that the numbers of its long even stretches needn't be
// listed.
fn split(series: Series, numbers: [u64], names: ProofOnly<List<Str>>) -> List<Segment> {
  proved require rise(numbers) and numbers.size == names.size and series.has_names(names)
  claim never panics
  claim terminates
  claim are_found(result, numbers, names, series.start, series.start + series.count)

  var segments = List<Segment>(), done = 0
  while done < series.count {
    invariant are_found(segments, numbers, names, series.start, series.start + done)

    start = series.start + done
    (formula, most) = series.rest_from(done)
    (count, spacing) = first_stretch(numbers[start..start + most])
    segments.push(Segment { start, count, formula, first_number: numbers[start], spacing })
    done += count
  }

  segments
}

// Returns the length and spacing of a long even stretch at the start, or else of all before the
// next.
fn first_stretch(numbers: [u64]) -> (Size, Spacing) {
  proved require numbers.size > 0 and rise(numbers)
  claim never panics
  claim terminates
  claim 0 < result.0 <= numbers.size and result.1.is_rising(numbers[0], result.0)
  claim every i in 0..result.0 { numbers[i] == result.1.number_of(numbers[0], i) }

  even = count_even(numbers)
  if even >= min_members { return (even, :even(numbers[1] - numbers[0])) }

  var count = 1
  while count < numbers.size and count_even(numbers[count..]) < min_members { count += 1 }
  (count, :listed(numbers[..count]))
}

// Returns how many of the first numbers are evenly spaced.
fn count_even(numbers: [u64]) -> Size {
  proved require numbers.size > 0 and rise(numbers)
  claim never panics
  claim terminates
  claim 0 < result <= numbers.size
  claim every i in 1..result { numbers[i] == numbers[0] + (numbers[1] - numbers[0]) * i }

  var count = 1
  while count < numbers.size and numbers[count] - numbers[count - 1] == numbers[1] - numbers[0] {
    count += 1
  }

  count
}

// Proposes a formula from two names in a row. Adding one always changes a counter's last digit,
// so the counter ends where the two names last differ.
fn guess(name: Str, next: Str, digits: Digits) -> Formula? {
  if name.size != next.size { return none }
  end = name.size - name.bytes.common_suffix(next).size
  var start = end
  while start > max(end - max_width, 0) and digits.alphabet.has(name[start - 1]) { start -= 1 }
  first_counter = try name.bytes[start..end].parse_digits(digits.radix)

  Formula { prefix: name[..start], suffix: name[end..], digits, width: end - start, first_counter }
}

// Returns how many of the first names a formula reproduces. It stops before the counter would run
// out of digits, so that no two members have the same counter.
fn count_members(formula: Formula, names: [Str]) -> Size {
  claim result <= names.size
  claim result == 0 or formula.first_counter + result <= formula.digits.radix.power(formula.width)
  claim every i in 0..result { names[i] == formula.name_of(i) }

  counters_left = formula.digits.radix.pow(formula.width) - formula.first_counter
  most = min(names.size, counters_left)
  var count = 0, name = ""
  while count < most {
    name.clear()
    formula.append_name(count, edit name)
    if names[count] != name { break }
    count += 1
  }

  count
}
