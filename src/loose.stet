// Loose matching. A name's key is what's left of it once its case is folded and its spaces and
// hyphens are dropped, and two names match if their keys are equal.

part proofs/loose

import unicode
import unicode/forms

// Where something that's stored sorts, relative to the thing that's being looked for.
pub type Order = before | same | after

pub inline fn order_of(stored: Int, wanted: Int) -> Order {
  if stored == wanted { :same } else if stored < wanted { :before } else { :after }
}

pub spec fn key_order(stored: [u8], wanted: [u8]) -> Order {
  if stored == wanted { :same } else if stored.less(wanted) { :before } else { :after }
}

// What the claims mean by a name's key.
pub spec fn key_of(name: [u8]) -> [u8] {
  opaque
  utf8_chars(name).flat_map(char => key_of_char(char))
}

pub spec fn key_of_char(char: Int) -> [u8] {
  opaque
  if char == ' ' or char == '-' { [] } else { unicode.folded(unicode.utf8_of_chars([char])) }
}

pub fn key(name: Str) -> Text {
  claim result == key_of(name)

  var folded = ""
  folded.reserve(name.size)
  for char in name.chars {
    invariant folded + key_of(_rest) == key_of(name)

    proof key_of_one_char(char)
    if char is not ' ' | '-' { folded.push_char(unicode.fold_char(char)) }
  }

  folded
}

// What the claims mean by a text whose inner underscores stand for spaces.
pub spec fn spaced_of(text: [u8]) -> [u8] {
  opaque
  range_list(0, text.size).map(at => if is_inner_underscore(text, at) { ' ' } else { text[at] })
}

pub spec fn is_inner_underscore(text: [u8], at: Int) -> Bool {
  0 <= at < text.size
    and text[at] == '_'
    and (any before in 0..at { text[before] is not '_' | ' ' | '-' })
    and any after in at + 1..text.size { text[after] is not '_' | ' ' | '-' }
}

const separators = ascii_set("_ -")

// Returns the text with a space for each underscore, except those in the separators at its ends.
pub fn spaced(text: Str) -> Text {
  claim never panics
  claim terminates
  claim result == spaced_of(text)

  start = text.bytes.skip(0, separators)
  inner = text.trim_chars(separators)
  text[..start] + inner.replace("_", " ") + text[start + inner.size..]
}

// Comparisons load eight bytes at a time, so what they read has this many spare bytes at its end.
pub const padding = 8

// The key that's being looked for, which is the first `size` bytes. The others may hold anything.
pub type Wanted { padded: [u8], pub readonly size: Size } where size + padding <= padded.size

pub inline fn Wanted.bytes(self) -> [u8] { @padded[..@size] }

pub inline fn Wanted.part(self, start: Size, end: Size) -> Wanted {
  require start <= end <= @size

  Wanted { padded: @padded[start..], size: end - start }
}

const max_stack_key = 120
const lower_case = List.filled_by(256, byte => u8(byte).lower_ascii())
const key_bytes = List.filled_by(256, byte => u8(byte != ' ' and byte != '-'))

// Calls `look_up` with a name's key. A short ASCII name needs no allocation, and no branch per
// byte.
pub inline fn with_key<R: Owned>(name: Str, look_up: fn(Wanted) -> R) -> R {
  proof key_has_no_capitals(name)
  if name.size > max_stack_key or not name.bytes.is_ascii() {
    padded = concat([key(name), [u8(0); padding]])
    return look_up(Wanted { padded, size: padded.size - padding })
  }

  var buffer = [u8(0); max_stack_key + padding]
  size = write_ascii_key(name, edit buffer)
  look_up(Wanted { padded: buffer, size })
}

inline fn write_ascii_key(name: [u8], edit buffer: [u8; max_stack_key + padding]) -> Size {
  proved require name.size <= max_stack_key and name.is_ascii()
  claim result <= name.size and buffer[..result] == key_of(name)

  var size = 0
  for at, byte in name {
    invariant 0 <= size <= at and buffer[..size] == key_of(name[..at])

    proof {
      keys_join(name[..at], [byte])
      key_of_ascii(byte)
    }

    buffer[size] = lower_case[byte]
    size += key_bytes[byte]
  }

  size
}

// Where a piece of a key sorts beside the rest of another, if being its start counts as :same.
pub spec fn piece_order(piece: [u8], rest: [u8]) -> Order {
  opaque
  if rest.starts_with(piece) { :same } else if piece.less(rest) { :before } else { :after }
}

// Compares text[start..end], which is a piece of a name, with what follows the first `matched`
// bytes of a key. If the key goes on with all of the piece, this returns :same and adds to
// `matched`. The text has to be UTF-8, with padding at its end.
pub inline fn Wanted.compare_piece(
  self,
  text: [u8],
  start: Int,
  end: Int,
  edit matched: Int,
) -> Order {
  spec piece = key_of(text[start..end])

  proved require 0 <= start <= end <= text.size - padding and is_utf8(text[start..end])
  proved require 0 <= matched <= @size
  claim result == piece_order(piece, @bytes()[old matched..])
  claim if result == :same { matched == old matched + piece.size <= @size }

  var at = start
  while at < end {
    // `at` is always between two characters, and what's before it has matched.
    invariant start <= at <= end and old matched <= matched <= @size and is_utf8(text[at..end])
    invariant piece == @bytes()[old matched..matched] + key_of(text[at..end])

    chunk = text.load_le64(at)
    simple = min(special_bytes(chunk).trailing_zeros() >> 3, end - at)
    ours = lower_bytes(chunk)
    theirs = @padded.load_le64(matched)
    agreed = (ours ^ theirs).trailing_zeros() >> 3
    left = @size - matched
    proof {
      reads_simple_run(text, at, end, simple)
      finds_difference(text, at, @padded, matched, agreed)
      skips_matched(@bytes(), old matched, matched, key_of(text[at..end]))
    }

    if min(agreed, left) < simple {
      proof stops_at(key_of(text[at..end]), @bytes()[matched..], min(agreed, left))
      if left <= agreed { return :after }
      return if ours.swap_bytes() < theirs.swap_bytes() { :before } else { :after }
    }

    prove @bytes()[old matched..matched + simple]
      == @bytes()[old matched..matched] + text[at..at + simple].lower_ascii()
    matched += simple
    at += simple
    if simple < 8 and at < end {
      proof skips_matched(@bytes(), old matched, matched, key_of(text[at..end]))
      if text[at] >= 0x80 { return @compare_unicode(text[at..end], edit matched) }
      proof key_after_ascii(text[at..end])
      at += 1
    }
  }

  :same
}

fn Wanted.compare_unicode(self, piece: [u8], edit matched: Int) -> Order {
  claim 0 <= old matched <= @size and result == piece_order(key_of(piece), @bytes()[old matched..])
  claim if result == :same { matched == old matched + key_of(piece).size <= @size }

  folded = key(piece.utf8() else panic("a piece is whole characters"))
  rest = @bytes()[matched..]
  if not rest.starts_with(folded) {
    return if folded.bytes.less(rest) { :before } else { :after }
  }

  matched += folded.size
  :same
}

const each_byte: u64 = 0x0101_0101_0101_0101
const high_bits: u64 = 0x80 * each_byte

// Sets the high bit of each byte that's a space, a hyphen or not ASCII, and no other bit.
inline fn special_bytes(chunk: u64) -> u64 {
  claim every i in 0..8 {
    byte = byte_of(chunk, i)
    byte_of(result, i) == if byte == ' ' or byte == '-' or byte >= 0x80 { 0x80 } else { 0 }
  } by bits

  ascii = chunk & ~high_bits
  not_space = (ascii ^ (' ' * each_byte)) + ~high_bits
  not_hyphen = (ascii ^ ('-' * each_byte)) + ~high_bits
  (chunk | ~(not_space & not_hyphen)) & high_bits
}

// Changes each capital from A to Z into its small letter.
inline fn lower_bytes(chunk: u64) -> u64 {
  claim every i in 0..8 { byte_of(result, i) == byte_of(chunk, i).lower_ascii() } by bits

  ascii = chunk & ~high_bits
  from_a = ascii + (0x80 - 'A') * each_byte
  past_z = ascii + (0x7f - 'Z') * each_byte
  chunk | ((from_a & ~past_z & ~chunk & high_bits) >> 2)
}

spec fn byte_of(chunk: u64, index: Int) -> u8 { u8.wrap(chunk >> (8 * index)) }
