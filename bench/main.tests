import random
import ../test/helpers { numbered }

test "it's right that a name with a 0 added finds another through its underscore" {
  (first, second) = each(("gpio_1", "GPIO10"), ("log_", "log0"))
  symbols = numbered([first, second])
  check_answers(symbolnames.build(symbols), symbols)
}

// Short names from a few characters often lead to each other, by every rule of a loose lookup.
fn draw_symbols(edit rng: random.Rng) -> List<Symbol> {
  chars = "aA0__ -é".char_list()
  var names = List<Text>(), keys = Set<Text>()
  for _ in 0..1 + rng.below(60) {
    name = Text.from_chars(List.filled_by(rng.below(6), _ => chars[rng.below(chars.size)]))
    if keys.add(symbolnames.loose_key(name)) { names.push(name) }
  }

  numbered(names.map(name => name[..]))
}

test "any list that the package accepts passes" (seed: u64) {
  var rng = random.new(seed)
  symbols = draw_symbols(edit rng)
  check_answers(symbolnames.build(symbols), symbols)
}

test "a table that has lost, respelled or renumbered any symbol fails" (seed: u64) {
  var rng = random.new(seed)
  symbols = draw_symbols(edit rng)
  var stored = copy symbols
  at = rng.below(symbols.size)
  match each(0..3) {
    0 => _ = stored.remove(at)
    1 => stored[at].name += " "
    else => stored[at].number = 0
  }

  expect check_answers(symbolnames.build(stored), symbols) fails WrongAnswer { .. }
}

test "a table that finds a name which wasn't given fails, even through an underscore" {
  symbols = numbered(["gpio_1"])
  stored = symbols + [Symbol { number: 9, name: each("gpio_10", "GPIO10") }]
  expect check_answers(symbolnames.build(stored), symbols) fails WrongAnswer { .. }
}
