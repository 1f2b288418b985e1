import random

test "it agrees with a plain list" (firsts: List<u64>, offsets: List<u8>) {
  numbers = firsts.flat_map(first => offsets.map(offset => first +% u64(offset))).sorted()
  clustered = Clustered(numbers)
  expect List.filled_by(clustered.size(), i => clustered.get(i)) == numbers
  for limit in firsts.flat_map(n => [0, n -% 1, n, n +% 100, n +% 300, u64.max_value()]) {
    expect clustered.last_at_most(limit)
      == numbers.find_last_where(n => n <= limit).map(i => (i, numbers[i]))
  }
}

test "only the wide gaps are kept aside, and a limit inside one finds the number before it" {
  numbers = [u64(1 << 40), 1 << 63].flat_map(first => List.filled_by(1000, i => first + u64(3 * i)))
  clustered = Clustered(numbers)
  expect clustered.gaps.map(gap => gap.index) == [0, 1000]
  expect clustered.last_at_most(each(u64(0), 5, (1 << 40) - 1)) is none
  expect clustered.last_at_most(each(numbers[999], numbers[999] + 5, numbers[1000] - 1))
    == (999, numbers[999])
  expect clustered.last_at_most(numbers[1000]) == (1000, numbers[1000])
}

test "the gaps that it closes are about the best that building each choice would find" (seed: u64) {
  var rng = random.new(seed), numbers = List<u64>(), number = u64(0)
  (usual, rarity) = (1 << rng.below(12), 1 << rng.below(9))
  for _ in 0..rng.below(2000) {
    number += u64(rng.below(if rng.below(rarity) == 0 { 1 << rng.below(53) } else { usual }))
    numbers.push(number)
  }

  // The samples and the distances may each be rounded down to a byte.
  size = Clustered(numbers).byte_size()
  for width in 1..=wider_than_any_gap {
    expect size <= Clustered.closing(numbers, width).byte_size() + least_saving + 2
  }
}
