// Converts between symbols' numbers and their positions in number order. A run of consecutive
// numbers is stored as just its first number and that number's position.

import ./clustered { Clustered }
import ./sampled { Sampled }

// first_positions has one more item than there are runs, which is where the last run ends.
pub type Numbering {
  first_numbers: Clustered,
  first_positions: Sampled,
  pub readonly numbers: ProofOnly<List<u64>>,
}
  claim rise(@numbers) and @numbers.size <= Size.max_items()
  claim @first_positions.numbers.size == @first_numbers.numbers.size + 1
  claim @first_positions.numbers[0] == 0 and @first_positions.numbers.last() == @numbers.size
  claim every run, first in @first_numbers.numbers {
    is_run(@numbers, @first_positions.numbers[run], @first_positions.numbers[run + 1], first)
  }

pub spec fn rise(numbers: [u64]) -> Bool {
  every j in 0..numbers.size {
    every i in 0..j { numbers[i] < numbers[j] }
  }
}

// The numbers from position `start` to `end` count up from `first`.
spec fn is_run(numbers: [u64], start: Int, end: Int, first: u64) -> Bool {
  0 <= start < end <= numbers.size
    and numbers[start] == first
    and every i in start..end { numbers[i] == first + (i - start) }
}

pub fn Numbering.new(numbers: [u64]) -> Numbering {
  proved require rise(numbers)
  claim result.numbers == numbers

  var first_numbers = List<u64>(), first_positions = List<u64>()
  for position, number in numbers {
    invariant first_positions.size == first_numbers.size
    invariant if position == 0 { first_positions.is_empty() } else { first_positions.first() == 0 }
    invariant every run, first in first_numbers {
      is_run(numbers, first_positions[run], (first_positions + [u64(position)])[run + 1], first)
    }

    if position == 0 or number - numbers[position - 1] > 1 {
      first_numbers.push(number)
      first_positions.push(u64(position))
    }
  }

  first_positions.push(u64(numbers.size))
  Numbering {
    first_numbers: Clustered(first_numbers),
    first_positions: Sampled(first_positions),
    numbers: proof_only(numbers),
  }
}

pub fn Numbering.position_of(self, number: u64) -> Int? {
  claim never panics
  claim terminates
  claim if result is some(position) { @numbers.get(position) == number }
  claim if result is none { not @numbers.has(number) }

  (run, first) = try @first_numbers.last_at_most(number)
  (start, end) = @first_positions.span(run)
  offset = number - first
  if offset < u64(end - start) { start + Int(offset) } else { none }
}

pub fn Numbering.number_at(self, position: Int) -> u64 {
  proved require 0 <= position < @numbers.size
  claim never panics
  claim terminates
  claim result == @numbers[position]

  run = @first_positions.last_at_most(u64(position)) else panic("the first run starts at 0")
  prove @numbers[position]
    == @first_numbers.numbers[run] + (position - @first_positions.numbers[run])
  @first_numbers.get(run) + (u64(position) - @first_positions.get(run))
}

// Returns all the numbers, in order.
pub fn Numbering.list(self) -> List<u64> {
  claim never panics
  claim result == @numbers

  var numbers = List<u64>()
  for run in 0..@first_numbers.size() {
    invariant numbers == @numbers[..@first_positions.numbers[run]]

    (start, end) = @first_positions.span(run)
    first = @first_numbers.get(run)
    for offset in 0..end - start {
      invariant numbers == @numbers[..start + offset]

      prove @numbers[start + offset] == first + offset
      numbers.push(first + u64(offset))
    }
  }

  numbers
}

pub fn Numbering.byte_size(self) -> Int {
  @first_numbers.byte_size() + @first_positions.byte_size()
}
