// Loose matching. A name's key is what's left of it once its case is folded and its spaces and
// hyphens are dropped, and two names match if their keys are equal.

import unicode

// Where something that's stored sorts, relative to the thing that's being looked for.
pub type Order = before | same | after

pub inline fn order_of(stored: Int, wanted: Int) -> Order {
  if stored == wanted { :same } else if stored < wanted { :before } else { :after }
}

inline fn is_ignored(byte: u8) -> Bool { (byte == ' ') | (byte == '-') }

pub fn key(name: Str) -> Text {
  var folded = ""
  for char in name.chars {
    if char is not ' ' | '-' { folded.push_char(unicode.fold_char(char)) }
  }

  folded
}

// Compares a piece of a name with the part of a key that starts at `at`, without making the piece's
// own key. If the key goes on with all of the piece, this returns :same and moves `at` past it.
pub fn compare_piece(piece: Str, wanted: [u8], edit at: Int) -> Order {
  for i, byte in piece.bytes {
    if byte >= 0x80 { return compare_folded(key(piece[i..]), wanted, edit at) }
    if is_ignored(byte) { continue }
    if at == wanted.size { return :after }
    if byte.lower_ascii() != wanted[at] { return order_of(byte.lower_ascii(), wanted[at]) }
    at += 1
  }

  :same
}

fn compare_folded(folded: [u8], wanted: [u8], edit at: Int) -> Order {
  rest = wanted[at..]
  if not rest.starts_with(folded) {
    return if folded.less(rest) { :before } else { :after }
  }

  at += folded.size
  :same
}
