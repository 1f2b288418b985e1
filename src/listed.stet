// Stores a list of numbers for each series, end to end. The numbers rise, within a list and from
// each list to the next.

import ./numbering { rise }
import ./patched { Patched }
import ./sampled { Sampled }

// An empty list's start is 0, which takes no room if most lists are empty.
pub type Listed {
  numbers: Sampled,
  starts: Patched,
  pub readonly lists: ProofOnly<List<List<u64>>>,
}
  claim rise(@numbers.numbers) and are_placed(@lists, @starts.numbers, @numbers.numbers)

spec fn are_placed(lists: [[u64]], starts: [u64], numbers: [u64]) -> Bool {
  starts.size == lists.size and every i, list in lists {
    starts[i] + list.size <= numbers.size
      and every member, number in list { numbers[starts[i] + member] == number }
  }
}

pub fn Listed.new(lists: [[u64]]) -> Listed {
  var numbers = List<u64>(), starts = List<u64>()
  for list in lists {
    starts.push(if list.is_empty() { 0 } else { u64(numbers.size) })
    numbers.extend(list)
  }

  Listed { numbers: Sampled(numbers), starts: Patched(starts), lists: proof_only(lists) }
}

// Returns a number's place in a list. For a number in a later list, that's past this one's end.
pub fn Listed.member_with(self, list: Int, number: u64) -> u64? {
  at = try @numbers.last_at_most(number)
  if @numbers.get(at) == number { u64(at).checked_sub(@starts.get(list)) } else { none }
}

pub fn Listed.number_at(self, list: Int, member: u64) -> u64 {
  @numbers.get(Int(@starts.get(list) + member))
}

pub fn Listed.byte_size(self) -> Int { @numbers.byte_size() + @starts.byte_size() }
