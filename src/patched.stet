// A fixed list of numbers, each stored in as many bits as most of them need. The few that need more
// are kept aside as outliers, so that they don't widen the rest.

import ./packed { Packed, never_fall }

data Outlier { index: Int, number: u64 }

const outlier_bytes = 16

// A u64 takes from 0 to 64 bits.
pub const width_count = 65

// How many numbers there are of each width.
pub type WidthCounts = [Int; width_count]

// A number that's over the cap is an outlier, and the cap is packed in its place.
pub type Patched {
  cap: u64,
  capped: Packed,
  outliers: List<Outlier>,
  pub readonly numbers: ProofOnly<List<u64>>,
}
  claim @capped.numbers == @numbers.map(number => min(number, @cap))
  claim are_outliers(@outliers, @numbers, @cap)

// These are all the numbers that are over the cap, in order.
spec fn are_outliers(outliers: [Outlier], numbers: [u64], cap: u64) -> Bool {
  outliers.strictly_sorted((a, b) => a.index < b.index)
    and (every outlier in outliers { numbers.get(outlier.index) == outlier.number })
    and every i, number in numbers {
      number <= cap or any outlier in outliers { outlier.index == i }
    }
}

pub fn Patched.new(numbers: [u64]) -> Patched {
  claim result.numbers == numbers

  var counts = [0; width_count]
  for number in numbers { counts[number.bit_width()] += 1 }
  cap = best_cap(counts).cap
  var outliers = List<Outlier>()
  for index, number in numbers {
    if number > cap { outliers.push(Outlier { index, number }) }
  }

  outliers.shrink_to_fit()
  Patched {
    cap,
    capped: Packed(numbers.map(number => min(number, cap))),
    outliers,
    numbers: proof_only(numbers),
  }
}

// A cap, and how many bits a list takes with it, outliers included.
pub data Choice { cap: u64, bits: i128 }

// No real list comes near this. It's only there to prove that sums of bits fit in an i128, whatever
// the counts are: 65 Ints add up to less than 2^70, and each number costs less than 2^8 bits.
const bits_bound: i128 = 1 << 80

// Returns the cap that takes the fewest bits. Any other cap would give the same answers.
pub fn best_cap(counts: WidthCounts) -> Choice {
  claim never panics
  claim -bits_bound < result.bits < bits_bound

  size = counts.sum(count => i128(count))
  widest = counts.find_last_where(count => count > 0) else 0
  var cap = u64.max_value(), outliers = size
  var fewest_bits = size * i128(if widest > packed.max_narrow_width { 64 } else { widest })
  for width in 0..=packed.max_narrow_width {
    // `outliers` starts as the sum of all the counts, and loses one of them in each pass.
    invariant -bits_bound < fewest_bits < bits_bound
      and -((width_count + width) << 63) <= outliers <= (width_count + width) << 63

    outliers -= counts[width]
    bits = size * width + outliers * outlier_bytes * 8
    if bits < fewest_bits {
      cap = (u64(1) << width) - 1
      fewest_bits = bits
    }
  }

  Choice { cap, bits: fewest_bits }
}

pub inline fn Patched.size(self) -> Size {
  claim result == @numbers.size

  @capped.size
}

pub inline fn Patched.get(self, index: Int) -> u64 {
  require 0 <= index < @size()
  claim result == @numbers[index]

  number = @capped.get(index)
  if number < @cap { number } else { @uncapped(index) }
}

// A number that's packed as the cap is either an outlier or the cap itself.
fn Patched.uncapped(self, index: Int) -> u64 {
  proved require 0 <= index < @numbers.size and @numbers[index] >= @cap
  claim never panics
  claim terminates
  claim result == @numbers[index]

  at = @outliers.partition_point(outlier => outlier.index < index)
  if @outliers.get(at) is some(outlier) and outlier.index == index { outlier.number } else { @cap }
}

// Returns the last index in start..end whose number is at most `limit`, or `start` if there's none.
// The numbers there have to be in order.
pub inline fn Patched.last_at_most(self, limit: u64, start: Int, end: Int) -> Int {
  proved require 0 <= start < end <= @numbers.size
  proved require never_fall(@numbers[start..end])
  claim start <= result < end
  claim result == start or @numbers[result] <= limit
  claim every i in result + 1..end { limit < @numbers[i] }

  // Below the cap, an outlier and the cap that stands for it are both too large.
  if limit < @cap { return @capped.last_at_most(limit, start, end) }
  @search_with_outliers(limit, start, end)
}

fn Patched.search_with_outliers(self, limit: u64, start: Int, end: Int) -> Int {
  proved require 0 <= start < end <= @numbers.size
  proved require never_fall(@numbers[start..end])
  claim never panics
  claim terminates
  claim start <= result < end
  claim result == start or @numbers[result] <= limit
  claim every i in result + 1..end { limit < @numbers[i] }

  var low = start, high = end
  while high - low > 1 {
    // The answer is always in low..high.
    invariant start <= low < high <= end

    middle = (low + high) >> 1
    if @get(middle) <= limit { low = middle } else { high = middle }
  }

  low
}

pub fn Patched.byte_size(self) -> Int { @capped.byte_size() + @outliers.size * outlier_bytes }
