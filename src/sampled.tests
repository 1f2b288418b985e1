test "it agrees with a plain list" (unsorted: List<u64>, limit: u64) {
  numbers = unsorted.sorted()
  sampled = Sampled(numbers)
  expect List.filled_by(sampled.size(), i => sampled.get(i)) == numbers
  expect sampled.last_at_most(limit) == numbers.find_last_where(n => n <= limit)
}

test "a search finds the last of equal numbers, on either side of a sample" {
  for size in [0, 1, 15, 16, 17, 32, 33, 100] {
    numbers = List.filled_by(size, i => u64(5 + i / 3 * 2))
    sampled = Sampled(numbers)
    for limit in 0..80 {
      expect sampled.last_at_most(u64(limit)) == numbers.find_last_where(n => n <= u64(limit))
    }
  }
}

test "large offsets that are close together take about a byte each" {
  expect Sampled(List.filled_by(1600, i => u64(1_000_000 + 7 * i))).byte_size() < 1700
}
