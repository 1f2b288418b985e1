// A fixed list of numbers that never fall, and that may lie in clusters which are far apart, such
// as the addresses of a program and its kernel. The wide gaps are kept aside, and the numbers are
// sampled as if those were closed. Otherwise one gap would widen all the samples.

import ./packed { never_fall }
import ./sampled { Sampled }

// `number` is the first after the gap, and has this index. The gaps up to here add up to `total`.
data Gap { index: Int, number: u64, total: u64 }

const gap_bytes = 24

// Each read has to search the gaps, so closing more of them has to save more bytes than this.
const least_saving = 100

pub type Clustered { closed: Sampled, gaps: List<Gap>, pub readonly numbers: ProofOnly<List<u64>> }
  claim never_fall(@numbers) and @closed.numbers.size == @numbers.size
  claim are_closed(@numbers, @gaps, @closed.numbers)

// `closed` is the first of the numbers, each less the gaps before it.
spec fn are_closed(numbers: [u64], gaps: [Gap], closed: [u64]) -> Bool {
  closed.size <= numbers.size
    and gaps.strictly_sorted((a, b) => a.index < b.index)
    and (every gap in gaps {
      0 <= gap.index < closed.size and numbers[gap.index] == gap.number
    })
    and every count in 0..=gaps.size {
      every i, number in closed {
        if (count == 0 or gaps[count - 1].index <= i)
            and (count == gaps.size or i < gaps[count].index) {
          numbers[i] == number + if count == 0 { 0 } else { gaps[count - 1].total }
        }
      }
    }
}

// Tries closing the widest gaps, and then narrower ones too, and keeps what's smallest.
pub fn Clustered.new(numbers: [u64]) -> Clustered {
  proved require never_fall(numbers)
  claim never panics
  claim result.numbers == numbers

  var counts = [0; 65]
  for index in 0..numbers.size { counts[gap_before(numbers, index).bit_width()] += 1 }

  var best = Clustered { closed: Sampled(numbers), gaps: [], numbers: proof_only(numbers) }
  var gap_count = 0
  for width in reverse 1..=64 {
    invariant best.numbers == numbers

    if counts[width] == 0 { continue }
    gap_count += counts[width]
    if gap_count * gap_bytes >= best.byte_size() { break }
    candidate = Clustered.closing(numbers, width)
    if candidate.byte_size() + least_saving < best.byte_size() { best = candidate }
  }

  best
}

// Closes each gap that takes at least `width` bits.
fn Clustered.closing(numbers: [u64], width: Int) -> Clustered {
  proved require never_fall(numbers)
  claim never panics
  claim result.numbers == numbers

  var closed = List<u64>(), gaps = List<Gap>(), total = u64(0)
  for index, number in numbers {
    invariant closed.size == index and never_fall(closed) and are_closed(numbers, gaps, closed)
    invariant total == total_of(gaps, gaps.size)
    invariant if index > 0 { numbers[index - 1] == closed[index - 1] + total }

    gap = gap_before(numbers, index)
    if gap.bit_width() >= width {
      total += gap
      gaps.push(Gap { index, number, total })
    }

    closed.push(number - total)
  }

  gaps.shrink_to_fit()
  Clustered { closed: Sampled(closed), gaps, numbers: proof_only(numbers) }
}

// A list that starts far from 0 has a gap before its first number.
inline fn gap_before(numbers: [u64], index: Int) -> u64 {
  numbers[index] - if index == 0 { 0 } else { numbers[index - 1] }
}

// Returns what the first `count` gaps add up to.
inline fn total_of(gaps: [Gap], count: Int) -> u64 {
  if count == 0 { 0 } else { gaps[count - 1].total }
}

pub fn Clustered.size(self) -> Size {
  claim result == @numbers.size

  @closed.size()
}

pub inline fn Clustered.get(self, index: Int) -> u64 {
  claim 0 <= index < @numbers.size and result == @numbers[index]

  @closed.get(index) + total_of(@gaps, @gaps.partition_point(gap => gap.index <= index))
}

// Returns the last number that's at most `limit`, after its index.
pub inline fn Clustered.last_at_most(self, limit: u64) -> (Int, u64)? {
  claim never panics
  claim terminates
  claim if result is some((last, number)) { @numbers.get(last) == number }
  claim every i, number in @numbers {
    (number <= limit) == (result is some((last, _)) and i <= last)
  }

  passed = @gaps.partition_point(gap => gap.number <= limit)
  total = total_of(@gaps, passed)
  var last = try @closed.last_at_most(limit - total)

  // A limit that's inside the next gap reaches numbers beyond it, now that it's closed.
  if @gaps.get(passed) is some(next) { last = min(last, next.index - 1) }
  if last < 0 { none } else { (last, @closed.get(last) + total) }
}

pub fn Clustered.byte_size(self) -> Int { @closed.byte_size() + @gaps.size * gap_bytes }
