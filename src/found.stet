// The numbers of the symbols that a search has found, by how well they match.

import ./query { Fit }

pub type Found { pub readonly whole: List<u64> = [], pub readonly partial: List<u64> = [] }

pub fn Found.new() -> Found { Found {} }

pub inline fn Found.add(edit self, number: u64, fit: Fit) {
  match fit {
    :whole => @whole.push(number)
    :partial => @partial.push(number)
    :miss => {}
  }
}

// Returns `first`, then the other whole matches, and then the other partial ones. Each group is in
// number order.
pub fn Found.in_order(take self, first: u64?) -> List<u64> {
  var numbers: List<u64> = if first is some(number) { [number] } else { [] }
  numbers.append(sorted_without(take @whole, first))
  numbers.append(sorted_without(take @partial, first))
  numbers
}

fn sorted_without(take numbers: List<u64>, left_out: u64?) -> List<u64> {
  numbers.retain(number => number != left_out)
  numbers.sort()
  numbers
}
