// Describes each segment in symbols that are numbered from 0, as in "3+10 row <07 decimal>". It
// also says how many series there are, unless each segment is one.
fn describe(names: [Text]) -> List<Text> {
  describe_numbered(List.filled_by(names.size, i => u64(i)), names)
}

fn describe_numbered(numbers: [u64], names: [Text]) -> List<Text> {
  series = find_series(numbers, names.map(name => name[..]))
  var lines = series.segments.map(describe_segment)
  if series.count != lines.size { lines.push("{series.count} series") }
  lines
}

fn describe_segment(segment: Segment) -> Text {
  formula = segment.formula
  var counter = ""
  formula.digits.append(formula.first_counter, formula.width, edit counter)
  "{segment.start}+{segment.count} {formula.prefix}<{counter} {formula.digits}>{formula.suffix}"
    + (if segment.spacing is :listed(_) { ", listed" } else { "" })
}

test "a counter may be decimal or hexadecimal, and stand anywhere in a name" {
  expect describe(List.filled_by(30, i => "TILE {(i + 7).zero_pad(3)} OF 99"))
    == ["0+30 TILE <007 decimal> OF 99"]
  expect describe(List.filled_by(300, i => "IDEOGRAPH-{(0x4e00 + i).hex(4).upper_ascii()}"))
    == ["0+300 IDEOGRAPH-<4E00 upper_hex>"]
  expect describe(List.filled_by(20, i => "{(i + 8).hex(2)}é")) == ["0+20 <08 lower_hex>é"]
}

test "a series ends where its counter gains a digit" {
  expect describe(List.filled_by(120, i => "row {i + 1}"))
    == ["0+9 row <1 decimal>", "9+90 row <10 decimal>", "99+21 row <100 decimal>"]
}

test "a series ends where its counter wraps around" {
  expect describe(List.filled_by(20, i => "row {((i + 90) % 100).zero_pad(2)}"))
    == ["0+10 row <90 decimal>", "10+10 row <00 decimal>"]
}

test "a name that's slightly off is left out of the series around it" {
  var names = List.filled_by(21, i => "row {i + 10}")
  names[10] = each("Row 20", "row-20", "row 20 ", "row 020", "row 2O", "row 99")
  expect describe(names) == ["0+10 row <10 decimal>", "11+10 row <21 decimal>"]
}

test "numbers may be any even distance apart, and a new segment starts where that changes" {
  numbers = List.filled_by(20, i => u64(16 * i + Int(i >= 12)))
  expect describe_numbered(numbers, List.filled_by(20, i => "vector {i + 10}"))
    == ["0+12 vector <10 decimal>", "12+8 vector <22 decimal>", "1 series"]
}

test "numbers are listed, except where eight or more are evenly spaced" {
  numbers: List<u64> =
    [0, 5] + List.filled_by(8, i => u64(100 + 2 * i)) + List.filled_by(7, i => u64(200 + 2 * i))
  expect describe_numbered(numbers, List.filled_by(17, i => "vector {i + 10}")) == [
    "0+2 vector <10 decimal>, listed",
    "2+8 vector <12 decimal>",
    "10+7 vector <20 decimal>, listed",
    "1 series",
  ]
}

test "seven names are too few, and a counter has to go up by one" {
  expect describe(List.filled_by(7, i => "row {i}")) == []
  expect describe(List.filled_by(8, i => "row {i}")) == ["0+8 row <0 decimal>"]
  expect describe(List.filled_by(20, i => "row {90 - i}")) == []
  expect describe(List.filled_by(20, i => "row {10 + 2 * i}")) == []
}

test "digits beyond what a counter holds stay in the prefix" {
  expect describe(List.filled_by(16, i => "{"f".repeat(19)}{i.hex(1)}"))
    == ["0+16 fffff<ffffffffffffff0 lower_hex>"]
}

test "a carry into the prefix goes on with the series, and no other change of prefix does" {
  (nines, zeros) = ("9".repeat(14), "0".repeat(14))
  before = List.filled_by(4, i => "id 19{nines}{6 + i}")
  expect describe(before + List.filled_by(4, i => "id 20{zeros}{i}"))
    == ["0+4 id 19<{nines}6 decimal>, listed", "4+4 id 20<{zeros}0 decimal>, listed", "1 series"]

  prefix = each("id 10", "id 21", "id 29", "id 30", "id 1a", "ie 00", "id 020", "id 2é")
  expect describe(before + List.filled_by(4, i => "{prefix}{zeros}{i}")) == []
  expect describe(List.filled_by(8, i => "id {i / 4}{nines}{i}")) == []
  expect describe(List.filled_by(8, i => "id {i / 4}{zeros}{i % 4}")) == []
}

test "a counter is written as std would write it" (digits: Digits, number: Size, width: Width) {
  counter = number % digits.radix.pow(width)
  var written = ""
  digits.append(counter, width, edit written)
  expected = counter.to_radix(digits.radix, width)
  expect written == if digits is :upper_hex { expected.upper_ascii() } else { expected }
}
