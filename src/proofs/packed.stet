part of packed

// The `width` bits from `bit` on are all of `number`.
spec fn holds(bytes: [u8], bit: Int, width: Int, number: u64) -> Bool {
  opaque
  every k in 0..64 {
    has_bit(number, k) == (k < width and bit_at(bytes, bit + k) == 1)
  }
}

spec fn is_clear_from(bytes: [u8], bit: Int) -> Bool {
  opaque
  every at in bit..8 * bytes.size { bit_at(bytes, at) == 0 }
}

spec fn agree_before(a: [u8], b: [u8], bit: Int) -> Bool {
  opaque
  every at in 0..bit { bit_at(a, at) == bit_at(b, at) }
}

proof fn still_holds(before: [u8], after: [u8], end: Int, bit: Int, width: Int, number: u64) {
  require agree_before(before, after, end), holds(before, bit, width, number)
  require 0 <= bit, bit + width <= end
  claim holds(after, bit, width, number)
}

proof fn bits_of_small(number: u64, width: Int, k: Int) {
  require 0 <= width <= k < 64, number <= low_bits.low_mask(width)
  claim not has_bit(number, k) by bits
}

// One pass of `new` adds a number, and leaves alone what's before and after it.
proof fn store_appends(before: [u8], after: [u8], bit: Int, width: Int, number: u64) {
  spec at = bit / 8

  require 0 <= bit, 0 <= width, bit % 8 + width <= 64, number <= low_bits.low_mask(width)
  require before.size == after.size, at + 8 <= before.size, is_clear_from(before, bit)
  require every i in 0..before.size { at <= i < at + 8 or after[i] == before[i] }
  require after.load_le64(at) == before.load_le64(at) | (number <<% (bit % 8))

  claim agree_before(before, after, bit)
  claim holds(after, bit, width, number) and is_clear_from(after, bit + width)

  low_bits.load_matches(before, at)
  low_bits.load_matches(after, at)
  prove every k in width..64 { not has_bit(number, k) } by { bits_of_small(number, width, k) }
  prove every p in 0..8 * after.size {
    (bit_at(after, p) == 1) == (bit_at(before, p) == 1 or has_bit(number, p - bit))
  }
}

proof fn reads_back(packed: Packed, index: Int) {
  require 0 <= index < packed.size
  claim (index * packed.width) / 8 + 8 <= packed.bytes.size
  claim packed.at_bit(index * packed.width) == packed.numbers[index]

  bit = index * packed.width
  field_reads_back(packed.bytes, bit, packed.width, packed.numbers[index])
}

proof fn field_reads_back(bytes: [u8], bit: Int, width: Int, number: u64) {
  require 0 <= bit, 0 <= width, bit % 8 + width <= 64, bit / 8 + 8 <= bytes.size
  require holds(bytes, bit, width, number)
  claim (bytes.load_le64(bit / 8) >> (bit % 8)) & low_bits.low_mask(width) == number

  low_bits.shifted_load_matches(bytes, bit)
}
