// Mostly small numbers, with the large ones spread among them.
fn mix(small: [u8], large: [u64]) -> List<u64> {
  var numbers = (small + small + small).map(n => u64(n))
  for i, number in large { numbers.insert(7 * i % (numbers.size + 1), number) }
  numbers
}

test "it agrees with a plain list, and is no larger than a Packed" (small: [u8], large: [u64]) {
  numbers = mix(small, large)
  patched = Patched(numbers)
  expect List.filled_by(patched.size(), i => patched.get(i)) == numbers
  expect patched.byte_size() <= Packed(numbers).byte_size()
}

test "a search agrees with a plain list" (small: [u8], large: [u64]) {
  numbers = mix(small, large).sorted()
  patched = Patched(numbers)
  for limit in numbers.flat_map(n => [n -% 1, n, n +% 1]) {
    expected = numbers.find_last_where(n => n <= limit) else 0
    expect patched.last_at_most(limit, 0, numbers.size) == expected
  }
}

test "numbers on either side of the cap come back, and only the outliers cost more" {
  numbers = List.filled(795, u64(5)) + [6, 7, 8, 1 << 40, u64.max_value()]
  patched = Patched(numbers)
  expect patched.cap == 7 and patched.byte_size() == 300 + 8 + 3 * outlier_bytes
  for i in 794..800 {
    expect patched.get(i) == numbers[i] and patched.last_at_most(numbers[i], 0, 800) == i
  }
}
