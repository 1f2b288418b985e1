fn numbered(names: [Text]) -> List<Symbol> {
  List.filled_by(names.size, i => Symbol { number: u64(i + 1), name: names[i] })
}

test "it's right that a name with a 0 added finds another through its underscore" {
  (first, second) = each(("gpio_1", "GPIO10"), ("log_", "log0"))
  symbols = numbered([first, second])
  check_answers(symbolnames.build(symbols), symbols)
}
