// The bytes that stand for a word. Words are ranked by how common they are, and a code's first byte
// says how long it is:
//
//   below short_count   the byte is the rank
//   up to 254           it and the next byte count on from there
//   255                 a LEB128 number follows, and counts on from the last two-byte code
//
// Each one-byte code costs 256 two-byte ones, so short_count is chosen for each vocabulary.

import leb128

const escape = 255

pub data Scheme { short_count: u8 }

// Returns the scheme that takes the fewest bytes, given how often each rank is used.
pub fn Scheme.best_for(uses: [Int]) -> Scheme {
  proved require (every count in uses { count >= 0 }) and uses.sum() <= Size.max_items()
  claim never panics

  var uses_from = List.filled(uses.size + 1, 0)
  for rank in reverse 0..uses.size {
    invariant uses_from.size == uses.size + 1 and uses_from[rank] == uses[rank..].sum()
    invariant every total in uses_from { 0 <= total <= Size.max_items() }

    prove uses[..rank].sum() >= 0 and uses.sum() == uses[..rank].sum() + uses[rank..].sum()
    uses_from[rank] = uses_from[rank + 1] + uses[rank]
  }

  schemes = List.filled_by(escape + 1, n => Scheme { short_count: u8(n) })
  schemes.min_by(scheme => scheme.extra_bytes(uses_from)) else panic("there are 256 schemes")
}

// Counts the bytes after each code's first. uses_from[rank] is the uses of that rank and above.
fn Scheme.extra_bytes(self, uses_from: [Int]) -> Int {
  proved require every total in uses_from { 0 <= total <= Size.max_items() }
  claim never panics

  var total = uses_from.get(@short_count) else 0

  // Past the two-byte codes, a code gains a byte for every seven bits.
  var step = 1 << 7
  while uses_from.get(@first_escaped() + step) is some(uses) {
    invariant any n in 1..=7 { step == 1 << (7 * n) and 0 <= total <= n * Size.max_items() }

    total += uses
    step <<= 7
  }

  total
}

inline fn Scheme.first_escaped(self) -> Int {
  Int(@short_count) + (escape - Int(@short_count)) * 256
}

pub spec fn Scheme.code(self, rank: Int) -> [u8] {
  opaque

  claim result.size >= 1

  if rank < @short_count {
    [u8.wrap(rank)]
  } else if rank < @first_escaped() {
    big_endian_bytes(@short_count * 255 + rank, 2)
  } else {
    [u8(escape)] + leb128.encoding(rank - @first_escaped())
  }
}

pub fn Scheme.put(self, rank: Size, edit out: List<u8>) {
  claim out == old out + @code(rank)

  if rank < @short_count {
    out.push(u8(rank))
  } else if rank < @first_escaped() {
    out.put_be16(u16(Int(@short_count) * 255 + rank))
  } else {
    out.push(escape)
    leb128.put(edit out, u64(rank - @first_escaped()))
  }
}

// Returns the rank whose code starts at `at`, and moves `at` past it. Short and long codes come in
// no order, so this reads both without a branch, and needs a spare byte after the last code.
pub inline fn Scheme.read(self, codes: [u8], edit at: Int) -> Int {
  proved require at + 1 < codes.size and any rank: Size { appears_at(codes, @code(rank), at) }
  claim never panics
  claim every rank: Size {
    if appears_at(codes, @code(rank), old at) { result == rank and at == old at + @code(rank).size }
  }

  pair = Int(codes.load_be16(at))
  first = pair >> 8
  at += 1
  if first == escape {
    return @first_escaped() + Int(leb128.read(codes, edit at) else panic("a code is cut short"))
  }

  is_long = Int(first >= @short_count)
  at += is_long
  first + ((pair - Int(@short_count) * 255 - first) & -is_long)
}
