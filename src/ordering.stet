// A packed ordering of the items 0..n, for finding one by its key. It doesn't store the keys.
//
// Items are ordered first by a bucket that their key's hash picks, and then by the key itself. So a
// search usually compares one or two items, and is still a binary search if all the hashes
// collide.

import ./loose { Order }
import ./patched { Patched }
import ./sampled { Sampled }

const items_per_bucket = 2

pub type Ordering {
  bucket_count: u64,
  bucket_starts: Sampled,

  // These are patched so that a few more than a power of two don't widen them all.
  items: Patched,
  pub readonly hashes: ProofOnly<List<u64>>,
}
  claim @bucket_count > 0 and @bucket_starts.numbers.size == @bucket_count + 1
  claim @items.size() == @hashes.size
    and every start in @bucket_starts.numbers { start <= @items.size() }
  claim every item in 0..@hashes.size { @items.numbers.has(u64.wrap(item)) }
  claim every item in @items.numbers { item < @hashes.size }

  // Each item stands in its own bucket, and in no other.
  claim every place, item in @items.numbers {
    every bucket in 0..Int(@bucket_count) {
      (@bucket_starts.numbers[bucket] <= place < @bucket_starts.numbers[bucket + 1])
        == (@hashes[item].mul_high(@bucket_count) == bucket)
    }
  }

// Items a and b are in one bucket, where a comes first.
pub spec fn Ordering.precedes(self, a: Int, b: Int) -> Bool {
  opaque

  claim if result { 0 <= a < @hashes.size and 0 <= b < @hashes.size }

  any j in 0..@items.numbers.size {
    any i in 0..j {
      @items.numbers[i] == a
        and @items.numbers[j] == b
        and @hashes[a].mul_high(@bucket_count) == @hashes[b].mul_high(@bucket_count)
    }
  }
}

// Item i has hashes[i] and keys[i].
pub fn Ordering.new<K: Ordered + Copy>(hashes: [u64], keys: [K]) -> Ordering {
  proved require keys.size == hashes.size
  claim result.hashes == hashes
  claim every a in 0..keys.size {
    every b in 0..keys.size {
      if result.precedes(a, b) { not keys[b] < keys[a] }
    }
  }

  bucket_count = u64(hashes.size / items_per_bucket + 1)
  buckets = hashes.map(hash => Int(hash.mul_high(bucket_count)))
  var items = List.filled_by(hashes.size, item => item)
  items.sort_by_int(item => buckets[item])
  prove every bucket in buckets { 0 <= bucket < bucket_count }

  var bucket_starts: List<u64> = [0], start = 0
  for bucket in 0..Int(bucket_count) {
    invariant items.size == hashes.size and every item in items { 0 <= item < hashes.size }
    invariant every item in 0..hashes.size { items.has(item) }
    invariant items.sorted((a, b) => buckets[a] < buckets[b])
    invariant bucket_starts.size == bucket + 1 and bucket_starts[bucket] == start <= items.size
    invariant every b, first in bucket_starts {
      first <= start and every place, item in items { (place < first) == (buckets[item] < b) }
    }

    invariant bucket_starts.is_sorted()
    invariant every j in 0..start {
      every i in 0..j {
        buckets[items[i]] != buckets[items[j]] or not keys[items[j]] < keys[items[i]]
      }
    }

    var end = start
    while end < items.size and buckets[items[end]] == bucket {
      invariant start <= end <= items.size
        and every place in start..end { buckets[items[place]] == bucket }

      end += 1
    }

    sort_part(edit items, start, end, keys)
    bucket_starts.push(u64(end))
    start = end
  }

  Ordering {
    bucket_count,
    bucket_starts: Sampled(bucket_starts),
    items: Patched(items.map(item => u64(item))),
    hashes: proof_only(hashes),
  }
}

inline fn sort_part<K: Ordered + Copy>(edit items: [Int], start: Int, end: Int, keys: [K]) {
  proved require 0 <= start <= end <= items.size and every item in items { 0 <= item < keys.size }
  claim every item in old items { items.has(item) }
  claim every place, item in items {
    if start <= place < end {
      any from in start..end { (old items)[from] == item }
    } else {
      item == (old items)[place]
    }
  }

  claim every item in items { 0 <= item < keys.size }
  claim every j in start..end {
    every i in start..j { not keys[items[j]] < keys[items[i]] }
  }

  items[start..end].sort_by(item => keys[item])
}

// A search that fails ends between two items, or at the edge of a bucket. Proofs are told which.
pub type Outcome = found(Int) | between(ProofOnly<Int?>, ProofOnly<Int?>)

// Finds the item whose key is the wanted one. `compare` says where an item's key sorts beside it.
pub inline fn Ordering.find(self, hash: u64, compare: fn(Int) -> Order) -> Outcome {
  claim if result is :found(item) { 0 <= item < @hashes.size and compare(item) == :same }

  // It only gives up once `compare` has ruled out every item that has the hash.
  claim if result is :between(below, above) {
    (if below is some(item) { 0 <= item < @hashes.size and compare(item) == :before })
      and (if above is some(item) { 0 <= item < @hashes.size and compare(item) == :after })
      and every item, own in @hashes {
        own != hash
          or (below is some(last) and (item == last or @precedes(item, last)))
          or (above is some(first) and (item == first or @precedes(first, item)))
      }
  }

  prove hash.mul_high(@bucket_count) < @bucket_count
  (start, end) = @bucket_starts.span(Int(hash.mul_high(@bucket_count)))
  var low = start, high = end
  while low < high {
    invariant start <= low <= high <= end
    invariant low == start or compare(Int(@items.numbers[low - 1])) == :before
    invariant high == end or compare(Int(@items.numbers[high])) == :after

    middle = (low + high) >> 1
    item = Int(@items.get(middle))
    match compare(item) {
      :same => return :found(item)
      :before => low = middle + 1
      :after => high = middle
    }
  }

  spec items = @items.numbers
  prove every place in start..low - 1 { @precedes(items[place], items[low - 1]) }
  prove every place in high + 1..end { @precedes(items[high], items[place]) }
  prove every item, own in @hashes {
    if own == hash {
      any place in start..end { items[place] == item }
    }
  }

  :between(
    proof_only(if low > start { Int(items[low - 1]) } else { none }),
    proof_only(if high < end { Int(items[high]) } else { none }),
  )
}

pub fn Ordering.byte_size(self) -> Int { @bucket_starts.byte_size() + @items.byte_size() }
