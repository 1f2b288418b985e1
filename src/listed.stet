// Stores a list of numbers for each segment, end to end. The numbers rise, within a list and from
// each list to the next.

import ./clustered { Clustered }
import ./numbering { rise }
import ./patched { Patched }

// An empty list's start is 0, which takes no room if most lists are empty.
pub type Listed {
  numbers: Clustered,
  starts: Patched,
  pub readonly lists: ProofOnly<List<List<u64>>>,
}
  claim rise(@numbers.numbers) and are_placed(@lists, @starts.numbers, @numbers.numbers)

pub spec fn rise_throughout(lists: [[u64]]) -> Bool {
  every j, list in lists {
    rise(list) and every i in 0..j { all_below(lists[i], list) }
  }
}

spec fn all_below(lower: [u64], higher: [u64]) -> Bool {
  every low in lower {
    every high in higher { low < high }
  }
}

spec fn are_placed(lists: [[u64]], starts: [u64], numbers: [u64]) -> Bool {
  starts.size == lists.size and every i, list in lists {
    starts[i] + list.size <= numbers.size
      and every member, number in list { numbers[starts[i] + member] == number }
  }
}

pub fn Listed.new(lists: [[u64]]) -> Listed {
  proved require rise_throughout(lists)
  claim never panics
  claim result.lists == lists

  var numbers = List<u64>(), starts = List<u64>()
  for done, list in lists {
    invariant rise(numbers) and are_placed(lists[..done], starts, numbers)
    invariant every i in done..lists.size { all_below(numbers, lists[i]) }

    starts.push(if list.is_empty() { 0 } else { u64(numbers.size) })
    numbers.extend(list)
  }

  Listed { numbers: Clustered(numbers), starts: Patched(starts), lists: proof_only(lists) }
}

// Returns a number's place in a list. For a number in a later list, that's past this one's end.
pub fn Listed.member_with(self, list: Int, number: u64) -> u64? {
  proved require 0 <= list < @lists.size
  claim never panics
  claim terminates
  claim every member, own in @lists[list] { (own == number) == (result == u64.wrap(member)) }

  (at, nearest) = try @numbers.last_at_most(number)
  if nearest == number { u64(at).checked_sub(@starts.get(list)) } else { none }
}

pub fn Listed.number_at(self, list: Int, member: u64) -> u64 {
  proved require 0 <= list < @lists.size and member < @lists[list].size
  claim never panics
  claim result == @lists[list][member]

  @numbers.get(Int(@starts.get(list) + member))
}

pub fn Listed.byte_size(self) -> Int { @numbers.byte_size() + @starts.byte_size() }
