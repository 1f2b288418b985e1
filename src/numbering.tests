test "it agrees with a plain list" (small: List<u8>, large: List<u64>) {
  var numbers = (small.map(n => u64(n % 64)) + large).sorted()
  numbers.dedup()
  numbering = Numbering(numbers)
  for position, number in numbers {
    expect numbering.number_at(position) == number
    for near in [number -% 1, number, number +% 1] {
      expect numbering.position_of(near) == numbers.find(near)
    }
  }
}
