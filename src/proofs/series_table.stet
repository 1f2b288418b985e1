part of series_table

// A member's number is past its own series' start and before any later one's, and gives its place.
proof fn is_only_place(all: [Series], series: Series, member: Int, number: Int) {
  spec formula = series.formula

  require are_apart(all)

  claim if all.has(series) and 0 <= member < series.count and formula.number_of(member) == number {
    formula.first_number <= number <= formula.number_of(series.count - 1)
      and (number - formula.first_number) % formula.number_step == 0
      and (number - formula.first_number) / formula.number_step == member
  }
}

pub proof fn found_series_are_apart(all: [Series], numbers: [u64], names: [Str]) {
  require rise(numbers), are_in_order(all)
  require every series in all {
    series.is_well_formed() and series.is_true_of(numbers, names)
  }

  claim are_apart(all)

  prove every series in all {
    numbers[series.start] == series.formula.first_number
      and numbers[series.end() - 1] == series.formula.number_of(series.count - 1)
  } by {
    prove series.formula.gives(0, numbers[series.start], names[series.start])
    prove series.formula.gives(series.count - 1, numbers[series.end() - 1], names[series.end() - 1])
  }
}
