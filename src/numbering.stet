// Converts between symbols' numbers and their positions in number order. A run of consecutive
// numbers is stored as just its first number and that number's position.

import ./sampled { Sampled }

// first_positions has one more item than there are runs, which is where the last run ends.
pub type Numbering { first_numbers: Sampled, first_positions: Sampled }

// The numbers have to rise.
pub fn Numbering.new(numbers: [u64]) -> Numbering {
  var first_numbers = List<u64>(), first_positions = List<u64>()
  for position, number in numbers {
    if position == 0 or number - numbers[position - 1] > 1 {
      first_numbers.push(number)
      first_positions.push(u64(position))
    }
  }

  first_positions.push(u64(numbers.size))
  Numbering { first_numbers: Sampled(first_numbers), first_positions: Sampled(first_positions) }
}

pub fn Numbering.position_of(self, number: u64) -> Int? {
  run = try @first_numbers.last_at_most(number)
  (start, end) = @first_positions.span(run)
  offset = number - @first_numbers.get(run)
  if offset < u64(end - start) { start + Int(offset) } else { none }
}

pub fn Numbering.number_at(self, position: Int) -> u64 {
  run = @first_positions.last_at_most(u64(position)) else panic("the first run starts at 0")
  @first_numbers.get(run) + (u64(position) - @first_positions.get(run))
}

pub fn Numbering.byte_size(self) -> Int {
  @first_numbers.byte_size() + @first_positions.byte_size()
}
