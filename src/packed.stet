// A fixed list of numbers, each stored in just as many bits as the largest one needs.

part proofs/packed

import cursor/low_bits { bit_at }

// A number is read by one 64-bit load from the byte that it starts in, which leaves room for 57
// bits. Wider numbers take all 64, so that they start on a byte.
pub const max_narrow_width = 57

type Width = Int where 0 <= it <= max_narrow_width or it == 64

pub type Packed {
  bytes: List<u8>,
  width: Width,
  mask: u64,
  pub readonly size: Size,
  pub readonly numbers: ProofOnly<List<u64>>,
} where bytes.size == size * width / 8 + 8
  claim @numbers.size == @size and @mask == low_bits.low_mask(@width)
  claim every i, number in @numbers { holds(@bytes, i * @width, @width, number) }

pub fn Packed.new(numbers: [u64]) -> Packed {
  claim result.numbers == numbers

  width = width_for(numbers.max() else 0)

  // The eight spare bytes let the last number be read like the others.
  var bytes = List.filled(numbers.size * width / 8 + 8, u8(0))
  for i, number in numbers {
    invariant every j in 0..i { holds(bytes, j * width, width, numbers[j]) }

    // The bits that are still to be written are zeros, so an `|` is enough to write them.
    invariant is_clear_from(bytes, i * width)

    spec before = bytes
    bit = i * width
    bytes.store_le64(bit / 8, bytes.load_le64(bit / 8) | (number << (bit % 8)))
    proof store_appends(before, bytes, bit, width, number)
    prove every j in 0..i { holds(bytes, j * width, width, numbers[j]) } by {
      still_holds(before, bytes, bit, j * width, width, numbers[j])
    }
  }

  mask = if width == 64 { u64.max_value() } else { (u64(1) << width) - 1 }
  Packed { bytes, width, mask, size: numbers.size, numbers: proof_only(numbers) }
}

pub fn width_for(largest: u64) -> Width {
  claim largest <= low_bits.low_mask(result)

  if largest.bit_width() > max_narrow_width { 64 } else { largest.bit_width() }
}

pub inline fn Packed.get(self, index: Int) -> u64 {
  require 0 <= index < @size
  claim result == @numbers[index]

  proof reads_back(self, index)
  @at_bit(index * @width)
}

inline fn Packed.at_bit(self, bit: Int) -> u64 { (@bytes.load_le64(bit >> 3) >> (bit & 7)) & @mask }

// Returns the last index in start..end whose number is at most `limit`, or `start` if there's none.
// The numbers there have to be in order. Each pass selects a half, with no branch to mispredict.
pub inline fn Packed.last_at_most(self, limit: u64, start: Int, end: Int) -> Int {
  proved require 0 <= start < end <= @size
  proved require never_fall(@numbers[start..end])
  claim start <= result < end
  claim result == start or @numbers[result] <= limit
  claim every i in result + 1..end { limit < @numbers[i] }

  // The bit offset is kept beside the index, so that no load has to wait for a multiplication.
  var low = start, low_bit = start * @width, count = end - start
  while count > 1 {
    invariant start <= low and count >= 1 and low + count <= end and low_bit == low * @width
    invariant low == start or @numbers[low] <= limit
    invariant every i in low + count..end { limit < @numbers[i] }

    half = count >> 1
    half_bits = half * @width
    proof reads_back(self, low + half)
    all_or_none = -Int(@at_bit(low_bit + half_bits) <= limit)
    low += half & all_or_none
    low_bit += half_bits & all_or_none
    count -= half
  }

  low
}

pub spec fn never_fall(numbers: [u64]) -> Bool {
  every j in 0..numbers.size {
    every i in 0..j { numbers[i] <= numbers[j] }
  }
}

pub fn Packed.byte_size(self) -> Int { @bytes.size }
