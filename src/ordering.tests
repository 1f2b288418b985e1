import ./loose

fn Outcome.item(self) -> Int? {
  if self is :found(item) { item } else { none }
}

test "it finds what a search from the start would" (given: List<u8>, multiplier: u64) {
  keys = Set.of(given).keys()
  ordering = Ordering(keys.map(key => u64(key) *% multiplier), keys)
  for key in 0..256 {
    found = ordering.find(u64(key) *% multiplier, item => loose.order_of(keys[item], key))
    expect found.item() == keys.find(u8(key))
  }
}

test "a search is short even if every hash is the same" {
  ordering = Ordering(List.filled(1000, u64.max_value()), List.filled_by(1000, item => -item))
  for wanted in 0..1000 {
    var comparisons = 0
    found = ordering.find(u64.max_value(), item => {
      comparisons += 1
      loose.order_of(-item, -wanted)
    })

    expect found.item() == wanted and comparisons <= 10
  }
}
