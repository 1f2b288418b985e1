// A fixed list of numbers that never fall, such as offsets. Every sixteenth is kept whole, as a
// sample, and each number is stored as its distance from the sample at or before it.

import ./packed { never_fall }
import ./patched { Patched }

const block_bits = 4
pub const block_size = 1 << block_bits

pub type Sampled {
  samples: Patched,
  distances: Patched,
  pub readonly numbers: ProofOnly<List<u64>>,
}
  claim never_fall(@numbers)
  claim @distances.size() == @numbers.size and @samples.size() == @numbers.size.ceil_div(block_size)
  claim every block, sample in @samples.numbers { sample == @numbers[block * block_size] }
  claim every i, number in @numbers {
    number == @samples.numbers[i / block_size] + @distances.numbers[i]
  }

// `best_width` and `sampled_bits` in clustered.stet mirror these samples and distances, to predict
// a list's size without building it. If the two drift apart, answers stay right but tables grow.
pub fn Sampled.new(numbers: [u64]) -> Sampled {
  require numbers.is_sorted()
  claim result.numbers == numbers

  samples = List.filled_by(numbers.size.ceil_div(block_size), i => numbers[i * block_size])
  distances = List.filled_by(numbers.size, i => numbers[i] - samples[i / block_size])
  Sampled { samples: Patched(samples), distances: Patched(distances), numbers: proof_only(numbers) }
}

pub fn Sampled.size(self) -> Size {
  claim result == @numbers.size

  @distances.size()
}

pub inline fn Sampled.get(self, index: Int) -> u64 {
  claim 0 <= index < @numbers.size and result == @numbers[index]

  @samples.get(index >> block_bits) + @distances.get(index)
}

// For a list of offsets, returns where an item starts and ends.
pub inline fn Sampled.span(self, index: Int) -> (Int, Int) {
  claim 0 <= index < @numbers.size - 1
  claim result.0 == @numbers[index] and result.1 == @numbers[index + 1]

  (Int(@get(index)), Int(@get(index + 1)))
}

// Returns the index of the last number that's at most `limit`.
pub fn Sampled.last_at_most(self, limit: u64) -> Int? {
  claim never panics
  claim terminates
  claim if result is some(last) { 0 <= last < @numbers.size }
  claim every i, number in @numbers { (number <= limit) == (i <= (result else -1)) }

  if @size() == 0 or limit < @samples.get(0) { return none }
  block = @samples.last_at_most(limit, 0, @samples.size())
  start = block * block_size
  @distances.last_at_most(limit - @samples.get(block), start, min(start + block_size, @size()))
}

pub fn Sampled.byte_size(self) -> Int { @samples.byte_size() + @distances.byte_size() }
