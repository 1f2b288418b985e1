test "numbers of every width come back, at every position in a byte" {
  for width in 1..=64 {
    largest = u64.max_value() >> (64 - width)
    numbers = List.filled_by(19, i => if i % 3 == 1 { u64(0) } else { largest >> (i % 2) })
    packed = Packed(numbers)
    for i, number in numbers { expect packed.get(i) == number }
  }
}

test "numbers take only the bits that the largest needs" {
  expect Packed(List.filled(800, u64(0))).byte_size() == 8
  expect Packed(List.filled(800, u64(5))).byte_size() == 300 + 8
}
