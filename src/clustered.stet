// A fixed list of numbers that never fall, and that may lie in clusters which are far apart, such
// as the addresses of a program and its kernel. The wide gaps are kept aside, and the numbers are
// sampled as if those were closed. Otherwise one gap would widen all the samples.

import ./packed { never_fall }
import ./patched { WidthCounts, best_cap, width_count }
import ./sampled { Sampled, block_size }

// `number` is the first after the gap, and has this index. The gaps up to here add up to `total`.
data Gap { index: Int, number: u64, total: u64 }

const gap_bytes = 24

// Each read has to search the gaps, so closing more of them has to save more bytes than this.
const least_saving = 100

// No gap takes this many bits, so closing those that do leaves a list as it is.
const wider_than_any_gap = 65

pub type Clustered { closed: Sampled, gaps: List<Gap>, pub readonly numbers: ProofOnly<List<u64>> }
  claim never_fall(@numbers) and @closed.numbers.size == @numbers.size
  claim are_closed(@numbers, @gaps, @closed.numbers)

// `closed` is the first of the numbers, each less the gaps before it.
spec fn are_closed(numbers: [u64], gaps: [Gap], closed: [u64]) -> Bool {
  closed.size <= numbers.size
    and gaps.strictly_sorted((a, b) => a.index < b.index)
    and (every gap in gaps {
      0 <= gap.index < closed.size and numbers[gap.index] == gap.number
    })
    and every count in 0..=gaps.size {
      every i, number in closed {
        if (count == 0 or gaps[count - 1].index <= i)
            and (count == gaps.size or i < gaps[count].index) {
          numbers[i] == number + if count == 0 { 0 } else { gaps[count - 1].total }
        }
      }
    }
}

pub fn Clustered.new(numbers: [u64]) -> Clustered {
  proved require never_fall(numbers)
  claim never panics
  claim result.numbers == numbers

  if best_width(numbers) is some(width) { return Clustered.closing(numbers, width) }
  Clustered { closed: Sampled(numbers), gaps: [], numbers: proof_only(numbers) }
}

// Closes each gap that takes at least `width` bits.
fn Clustered.closing(numbers: [u64], width: Int) -> Clustered {
  proved require never_fall(numbers)
  claim never panics
  claim result.numbers == numbers

  var closed = List<u64>(), gaps = List<Gap>(), total = u64(0)
  for index, number in numbers {
    invariant closed.size == index and never_fall(closed) and are_closed(numbers, gaps, closed)
    invariant total == total_of(gaps, gaps.size)
    invariant if index > 0 { numbers[index - 1] == closed[index - 1] + total }

    gap = gap_before(numbers, index)
    if gap.bit_width() >= width {
      total += gap
      gaps.push(Gap { index, number, total })
    }

    closed.push(number - total)
  }

  gaps.shrink_to_fit()
  Clustered { closed: Sampled(closed), gaps, numbers: proof_only(numbers) }
}

// Returns the width from which closing the gaps makes the list smallest. Any other would give the
// same answers. Building the list for each width would take too many of a constant's steps, so
// this and `sampled_bits` work out what `Sampled.new` would store, and have to change along with
// it.
fn best_width(numbers: [u64]) -> Int? {
  proved require never_fall(numbers)
  claim never panics

  // These count the gaps and the distances of each width, and give each block's widest gap.
  var gaps = [0; width_count]
  var distances = [0; width_count]
  var widest = List.filled(numbers.size.ceil_div(block_size), 0)
  for index, number in numbers {
    (block, width) = (index / block_size, gap_before(numbers, index).bit_width())
    gaps[width] += 1
    distances[(number - numbers[block * block_size]).bit_width()] += 1
    if width > widest[block] { widest[block] = width }
  }

  var best: Int? = none
  var fewest_bits = sampled_bits(numbers, widest, distances, wider_than_any_gap)
  var gap_bits = i128(0)
  for width in reverse 1..=64 {
    if gaps[width] == 0 { continue }
    gap_bits += i128(gaps[width]) * gap_bytes * 8
    if gap_bits >= fewest_bits { break }
    bits = gap_bits + sampled_bits(numbers, widest, distances, width)
    if bits + least_saving * 8 < fewest_bits {
      best = width
      fewest_bits = bits
    }
  }

  best
}

// Returns what the samples and distances take if the gaps of at least `width` bits are closed. Only
// the blocks that have such a gap are read.
fn sampled_bits(numbers: [u64], widest: [Int], open_distances: WidthCounts, width: Int) -> i128 {
  proved require never_fall(numbers) and widest.size == numbers.size.ceil_div(block_size)
  proved require every count in open_distances { 0 <= count <= numbers.size }
  claim never panics

  var samples = [0; width_count], distances = open_distances, total = u64(0)
  for block, own_width in widest {
    invariant total
      <= if block == 0 { 0 } else { numbers[min(block * block_size, numbers.size) - 1] }

    start = block * block_size
    if own_width >= width { total += closed_gap(numbers, start, width) }
    samples[(numbers[start] - total).bit_width()] += 1
    if own_width < width { continue }

    var inside = u64(0)
    for index in start + 1..min(start + block_size, numbers.size) {
      invariant inside <= numbers[index - 1] - numbers[start]
      invariant every count in distances { count.abs() <= numbers.size + index }

      inside += closed_gap(numbers, index, width)
      distance = numbers[index] - numbers[start]
      distances[distance.bit_width()] -= 1
      distances[(distance - inside).bit_width()] += 1
    }

    total += inside
  }

  best_cap(samples).bits + best_cap(distances).bits
}

inline fn closed_gap(numbers: [u64], index: Int, width: Int) -> u64 {
  gap = gap_before(numbers, index)
  if gap.bit_width() >= width { gap } else { 0 }
}

// A list that starts far from 0 has a gap before its first number.
inline fn gap_before(numbers: [u64], index: Int) -> u64 {
  numbers[index] - if index == 0 { 0 } else { numbers[index - 1] }
}

// Returns what the first `count` gaps add up to.
inline fn total_of(gaps: [Gap], count: Int) -> u64 {
  if count == 0 { 0 } else { gaps[count - 1].total }
}

pub fn Clustered.size(self) -> Size {
  claim result == @numbers.size

  @closed.size()
}

pub inline fn Clustered.get(self, index: Int) -> u64 {
  claim 0 <= index < @numbers.size and result == @numbers[index]

  @closed.get(index) + total_of(@gaps, @gaps.partition_point(gap => gap.index <= index))
}

// Returns the last number that's at most `limit`, after its index.
pub inline fn Clustered.last_at_most(self, limit: u64) -> (Int, u64)? {
  claim never panics
  claim terminates
  claim if result is some((last, number)) { @numbers.get(last) == number }
  claim every i, number in @numbers {
    (number <= limit) == (result is some((last, _)) and i <= last)
  }

  passed = @gaps.partition_point(gap => gap.number <= limit)
  total = total_of(@gaps, passed)
  var last = try @closed.last_at_most(limit - total)

  // A limit that's inside the next gap reaches numbers beyond it, now that it's closed.
  if @gaps.get(passed) is some(next) { last = min(last, next.index - 1) }
  if last < 0 { none } else { (last, @closed.get(last) + total) }
}

pub fn Clustered.byte_size(self) -> Int { @closed.byte_size() + @gaps.size * gap_bytes }
