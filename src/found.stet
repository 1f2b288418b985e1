// The numbers of the symbols that a search has found, by how well they match. They're added in
// number order.

import ./query { Fit }

pub type Found { pub readonly whole: List<u64> = [], pub readonly partial: List<u64> = [] }

pub fn Found.new() -> Found { Found {} }

pub inline fn Found.add(edit self, number: u64, fit: Fit) {
  match fit {
    :whole => @whole.push(number)
    :partial => @partial.push(number)
    :miss => {}
  }
}

pub fn Found.merged_with(self, other: Found) -> Found {
  Found { whole: merged(@whole, other.whole), partial: merged(@partial, other.partial) }
}

// Returns all the numbers, in number order.
pub fn Found.numbers(self) -> List<u64> { merged(@whole, @partial) }

// Sorting the two lists as one would take as long as the rest of a search.
fn merged(a: [u64], b: [u64]) -> List<u64> {
  var numbers = List<u64>(), next = 0
  numbers.reserve(a.size + b.size)
  for number in a {
    while next < b.size and b[next] < number {
      numbers.push(b[next])
      next += 1
    }

    numbers.push(number)
  }

  numbers.extend(b[next..])
  numbers
}

// Returns `first`, then the other whole matches, and then the other partial ones.
pub fn Found.ranked(take self, first: u64?) -> List<u64> {
  var numbers = take @whole + take @partial
  if first is some(number) {
    numbers.retain(other => other != number)
    numbers.insert(0, number)
  }

  numbers
}
