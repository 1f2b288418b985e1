import ./formulas { Formula }

// Each segment here is a whole series.
fn table_of(segments: [Segment]) -> SeriesTable {
  SeriesTable(AllSeries { segments, count: segments.size })
}

// Looks up a segment's first, middle and last members both ways, and what lies just past its ends.
fn expect_members(table: SeriesTable, segment: Segment) {
  formula = segment.formula
  for member in [-1, 0, segment.count / 2, segment.count - 1, segment.count] {
    digits = (formula.first_counter + member).to_radix(formula.digits.radix, formula.width)
    counter = if formula.digits is :upper_hex { digits.upper_ascii() } else { digits }
    name = "{formula.prefix}{counter}{formula.suffix}"
    :even(step) = segment.spacing else panic("these tests' segments are even")
    number = u64(i128(segment.first_number) + i128(step) * i128(member))

    var stored = ""
    is_named = table.append_name(number, edit stored)
    found = loose.with_key(name, key => table.find(key))
    if 0 <= member < segment.count {
      expect is_named and stored == name and found == number
    } else {
      expect not is_named and stored == "" and found is none
    }
  }
}

test "a series keeps all the bits of its counter, its count and its numbers" (digits: Digits) {
  formula = Formula {
    prefix: "Block-",
    suffix: " of RAM",
    digits,
    width: 15,
    first_counter: digits.radix.pow(15) / 2 + 1,
  }

  first_number = each(u64(1) << 40, (u64(1) << 63) + 1)
  for segment in [
    Segment { start: 0, count: 1 << 45, formula, first_number, spacing: :even(1) },
    Segment { start: 0, count: 70_000, formula, first_number, spacing: :even((1 << 40) - 1) },
  ] {
    expect_members(table_of([segment]), segment)
  }
}

test "series of more than 256 shapes are told apart" {
  suffixes = List.filled_by(7, size => "z".repeat(size))
  prefixes = Digits.all.map(digits => "{digits} ")
  var segments = List<Segment>()
  for digits in Digits.all {
    for suffix in suffixes {
      for width in 2..=15 {
        formula = Formula { prefix: prefixes[Int(digits)], suffix, digits, width, first_counter: 3 }

        (start, first_number) = (20 * segments.size, u64(100 * segments.size + 1))
        segments.push(Segment { start, count: 20, formula, first_number, spacing: :even(1) })
      }
    }
  }

  table = table_of(segments)
  expect table.shapes.size == 294
  for segment in segments { expect_members(table, segment) }
}

test "the shapes that have the most members are tried first" {
  segments = [(2, 30), (3, 40), (2, 30), (4, 9)].map(((width, count)) => {
    formula = Formula { prefix: "row ", suffix: "", digits: :decimal, width, first_counter: 0 }
    Segment { start: 0, count, formula, first_number: 0, spacing: :even(1) }
  })

  shapes = segments.map(segment => Shape {
    digits: :decimal,
    width: segment.formula.width,
    suffix_size: 0,
  })

  expect number_shapes(shapes, segments).keys().map(shape => shape.width) == [2, 3, 4]
}
