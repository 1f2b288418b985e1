// A packed ordering of the items 0..n, for finding one by its key. It doesn't store the keys.
//
// Items are ordered first by a bucket that their key's hash picks, and then by the key itself. So a
// search usually compares one or two items, and is still a binary search if all the hashes
// collide.

import ./loose { Order }
import ./packed { Packed }
import ./sampled { Sampled }

const items_per_bucket = 2

pub type Ordering { bucket_count: u64, bucket_starts: Sampled, items: Packed }

// Item i has hashes[i], and is_before compares the keys of two items.
pub fn Ordering.new(hashes: [u64], is_before: fn(Int, Int) -> Bool) -> Ordering {
  bucket_count = u64(hashes.size / items_per_bucket + 1)
  buckets = hashes.map(hash => Int(hash.mul_high(bucket_count)))
  var items = List.filled_by(hashes.size, item => item)
  items.sort_by_int(item => buckets[item])

  var bucket_starts: List<u64> = [0], start = 0
  for bucket in 0..Int(bucket_count) {
    var end = start
    while end < items.size and buckets[items[end]] == bucket { end += 1 }
    items[start..end].sort_with(is_before)
    bucket_starts.push(u64(end))
    start = end
  }

  Ordering {
    bucket_count,
    bucket_starts: Sampled(bucket_starts),
    items: Packed(items.map(item => u64(item))),
  }
}

// Returns the item whose key is the wanted one. `compare` says where an item's key sorts beside it.
pub inline fn Ordering.find(self, hash: u64, compare: fn(Int) -> Order) -> Int? {
  (start, end) = @bucket_starts.span(Int(hash.mul_high(@bucket_count)))
  var low = start, high = end
  while low < high {
    middle = (low + high) >> 1
    item = Int(@items.get(middle))
    match compare(item) {
      :same => return item
      :before => low = middle + 1
      :after => high = middle
    }
  }

  none
}

pub fn Ordering.byte_size(self) -> Int { @bucket_starts.byte_size() + @items.byte_size() }
