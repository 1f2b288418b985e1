import ./formulas { Formula }

// Looks up a series' first, middle and last members both ways, and what lies just past its ends.
fn expect_members(table: SeriesTable, series: Series) {
  formula = series.formula
  for member in [-1, 0, series.count / 2, series.count - 1, series.count] {
    digits = (formula.first_counter + member).to_radix(formula.digits.radix, formula.width)
    counter = if formula.digits is :upper_hex { digits.upper_ascii() } else { digits }
    name = "{formula.prefix}{counter}{formula.suffix}"
    :even(step) = formula.spacing else panic("these tests' series are even")
    number = u64(i128(formula.first_number) + i128(step) * i128(member))

    var stored = ""
    is_named = table.append_name(number, edit stored)
    found = loose.with_key(name, key => table.find(key))
    if 0 <= member < series.count {
      expect is_named and stored == name and found == number
    } else {
      expect not is_named and stored == "" and found is none
    }
  }
}

test "a series keeps all the bits of its counter, its count and its numbers" (digits: Digits) {
  formula = Formula {
    prefix: "Block-",
    suffix: " of RAM",
    digits,
    width: 15,
    first_counter: digits.radix.pow(15) / 2 + 1,
    first_number: each(u64(1) << 40, (u64(1) << 63) + 1),
    spacing: :even(1),
  }

  for series in [
    Series { start: 0, count: 1 << 45, formula },
    Series {
      start: 0,
      count: 70_000,
      formula: Formula { ..formula, spacing: :even((1 << 40) - 1) },
    },
  ] {
    expect_members(SeriesTable([series]), series)
  }
}

test "series of more than 256 shapes are told apart" {
  suffixes = List.filled_by(7, size => "z".repeat(size))
  prefixes = Digits.all.map(digits => "{digits} ")
  var all = List<Series>()
  for digits in Digits.all {
    for suffix in suffixes {
      for width in 2..=15 {
        formula = Formula {
          prefix: prefixes[Int(digits)],
          suffix,
          digits,
          width,
          first_counter: 3,
          first_number: u64(100 * all.size + 1),
          spacing: :even(1),
        }

        all.push(Series { start: 20 * all.size, count: 20, formula })
      }
    }
  }

  table = SeriesTable(all)
  expect table.shapes.size == 294
  for series in all { expect_members(table, series) }
}

test "the shapes that have the most members are tried first" {
  all = [(2, 30), (3, 40), (2, 30), (4, 9)].map(((width, count)) => {
    formula = Formula {
      prefix: "row ",
      suffix: "",
      digits: :decimal,
      width,
      first_counter: 0,
      first_number: 0,
      spacing: :even(1),
    }

    Series { start: 0, count, formula }
  })

  shapes =
    all.map(series => Shape { digits: :decimal, width: series.formula.width, suffix_size: 0 })
  expect number_shapes(shapes, all).keys().map(shape => shape.width) == [2, 3, 4]
}
