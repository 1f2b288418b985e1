// The numbers of the symbols that a search has found, by how well they match. They're added in
// number order.

import ./numbering { rise }
import ./query { Fit }

pub type Found { pub readonly whole: List<u64> = [], pub readonly partial: List<u64> = [] }
  claim rise(@whole) and rise(@partial) and every number in @whole { not @partial.has(number) }

pub spec fn Found.fit_at(self, number: u64) -> Fit {
  if @whole.has(number) { :whole } else if @partial.has(number) { :partial } else { :miss }
}

pub fn Found.new() -> Found {
  claim every number: u64 { result.fit_at(number) is :miss }

  Found {}
}

pub inline fn Found.add(edit self, number: u64, fit: Fit) {
  proved require every other: u64 { other < number or @fit_at(other) is :miss }
  claim every other: u64 {
    @fit_at(other) == if other == number { fit } else { (old self).fit_at(other) }
  }

  match fit {
    :whole => @whole.push(number)
    :partial => @partial.push(number)
    :miss => {}
  }
}

pub fn Found.merged_with(self, other: Found) -> Found {
  proved require every number: u64 { @fit_at(number) is :miss or other.fit_at(number) is :miss }
  claim never panics
  claim terminates
  claim every number: u64 {
    result.fit_at(number)
      == if @fit_at(number) is :miss { other.fit_at(number) } else { @fit_at(number) }
  }

  Found { whole: merged(@whole, other.whole), partial: merged(@partial, other.partial) }
}

// Returns all the numbers, in number order.
pub fn Found.numbers(self) -> List<u64> {
  claim never panics
  claim terminates
  claim rise(result) and every number: u64 { result.has(number) == (@fit_at(number) is not :miss) }

  merged(@whole, @partial)
}

// Sorting the two lists as one would take as long as the rest of a search.
fn merged(a: [u64], b: [u64]) -> List<u64> {
  proved require rise(a) and rise(b) and every number in a { not b.has(number) }
  claim never panics
  claim terminates
  claim are_merged(result, a, b)

  var numbers = List<u64>(), next = 0
  numbers.reserve(a.size + b.size)
  for done, number in a {
    invariant 0 <= next <= b.size and are_merged(numbers, a[..done], b[..next])
    invariant every n in numbers {
      (done == a.size or n < a[done]) and (next == b.size or n < b[next])
    }

    while next < b.size and b[next] < number {
      numbers.push(b[next])
      next += 1
    }

    numbers.push(number)
  }

  numbers.extend(b[next..])
  numbers
}

spec fn are_merged(numbers: [u64], a: [u64], b: [u64]) -> Bool {
  rise(numbers) and every number: u64 { numbers.has(number) == (a.has(number) or b.has(number)) }
}

// Returns `first`, then the other whole matches, and then the other partial ones.
pub fn Found.ranked(take self, first: u64?) -> List<u64> {
  claim never panics
  claim result
    == (if first is some(number) { [number] } else { [] })
      + without(old @whole, first)
      + without(old @partial, first)

  var numbers = take @whole + take @partial
  if first is some(number) {
    numbers.retain(other => other != first)
    numbers.insert(0, number)
  }

  numbers
}

pub spec fn without(numbers: [u64], first: u64?) -> [u64] {
  numbers.filter(other => other != first)
}
