part of loose

pub proof fn keys_join(a: [u8], b: [u8]) {
  require is_utf8(a)
  claim key_of(a + b) == key_of(a) + key_of(b)
}

pub proof fn key_of_one_char(char: Char) {
  claim key_of_char(Int(char))
    == if char is ' ' | '-' { [] } else { utf8_of(Int(unicode.fold_char(char))) }

  utf8_one(Int(char))
  unfold unicode.folded(utf8_of(Int(char)))
}

pub proof fn key_of_ascii(byte: u8) {
  require byte < 128
  claim key_of([byte]) == if byte is ' ' | '-' { [] } else { [byte.lower_ascii()] }

  prove unicode.utf8_of_chars([Int(byte)]) == [byte]
}

proof fn key_around_ascii(text: [u8], at: Int) {
  require is_utf8(text), 0 <= at < text.size, text[at] < 128
  claim is_utf8(text[..at]) and is_utf8(text[at + 1..])
  claim key_of(text) == key_of(text[..at]) + key_of([text[at]]) + key_of(text[at + 1..])

  keys_join(text[..at], text[at..])
}

pub proof fn key_keeps_underscore(text: [u8], at: Int) {
  require is_utf8(text), 0 <= at < text.size, text[at] == '_'
  claim key_of(text) == key_of(text[..at]) + ['_'] + key_of(text[at + 1..])

  key_around_ascii(text, at)
  key_of_ascii('_')
}

// Swapping spaces for hyphens, or hyphens for spaces, leaves a key as it was.
pub proof fn spaces_and_hyphens_are_alike(a: [u8], b: [u8]) {
  require is_utf8(a), is_utf8(b), a.size == b.size
  require every at in 0..a.size {
    a[at] == b[at] or (a[at] is ' ' | '-' and b[at] is ' ' | '-')
  }

  decreases a.size
  claim key_of(a) == key_of(b)

  if a.find_where(byte => byte is ' ' | '-') is some(at) {
    key_around_ascii(a, at)
    key_around_ascii(b, at)
    spaces_and_hyphens_are_alike(a[at + 1..], b[at + 1..])
  }
}

proof fn folds_ascii(byte: u8) {
  require byte < 128
  claim unicode.folded([byte]) == [byte.lower_ascii()]
}

pub proof fn key_has_no_capitals(name: [u8]) {
  require is_utf8(name)
  claim every byte in key_of(name) { byte is not 'A'..='Z' }

  unicode.utf8_decodes_to_scalars(name)
  prove every char in utf8_chars(name) {
    every byte in key_of_char(char) { byte is not 'A'..='Z' }
  } by {
    folds_to_no_capital(char)
  }
}

// Folding twice is the same as folding once, and a capital would be changed the second time.
proof fn folds_to_no_capital(char: Int) {
  require unicode.is_scalar_value(char)
  claim every byte in key_of_char(char) { byte is not 'A'..='Z' }

  code = Char.of(u32(char)) else never
  key_of_one_char(code)
  forms.mapping_is_idempotent(:fold, utf8_of(char))
  folded = Int(unicode.fold_char(code))
  folds_each_char(utf8_of(folded))
  if 'A' <= folded <= 'Z' { folds_ascii(u8(folded)) }
}

proof fn folds_each_char(text: [u8]) {
  require is_utf8(text)
  claim utf8_chars(unicode.folded(text)) == forms.apply_mapping(:fold, utf8_chars(text))

  forms.mapping_matches_utf8(:fold, text)
}

proof fn skips_matched(key: [u8], start: Int, matched: Int, piece: [u8]) {
  require 0 <= start <= matched <= key.size
  claim piece_order(key[start..matched] + piece, key[start..]) == piece_order(piece, key[matched..])
}

// A comparison is settled by the first byte of the piece that the rest doesn't have.
proof fn stops_at(piece: [u8], rest: [u8], at: Int) {
  require 0 <= at < piece.size, at <= rest.size, every i in 0..at { piece[i] == rest[i] }
  require at == rest.size or piece[at] != rest[at]
  claim piece_order(piece, rest)
    == if at < rest.size and piece[at] < rest[at] { Order.before } else { :after }
}

spec fn is_simple(byte: u8) -> Bool { byte < 0x80 and byte is not ' ' | '-' }

proof fn key_after_ascii(text: [u8]) {
  require is_utf8(text), text.size > 0, text[0] < 0x80
  claim is_utf8(text[1..])
  claim key_of(text)
    == (if is_simple(text[0]) { [text[0].lower_ascii()] } else { [] }) + key_of(text[1..])

  key_of_ascii(text[0])
}

proof fn key_after_simple_run(text: [u8], size: Int) {
  require is_utf8(text), 0 <= size <= text.size, every i in 0..size { is_simple(text[i]) }
  decreases size
  claim is_utf8(text[size..]) and key_of(text) == text[..size].lower_ascii() + key_of(text[size..])

  if size > 0 {
    key_after_simple_run(text, size - 1)
    key_after_ascii(text[size - 1..])
  }
}

proof fn bytes_of_load(bytes: [u8], at: Int) {
  require 0 <= at, at + 8 <= bytes.size
  claim every i in 0..8 { byte_of(bytes.load_le64(at), i) == bytes[at + i] }
}

proof fn first_nonzero_byte(chunk: u64) {
  spec first = chunk.trailing_zeros() >> 3

  claim every i in 0..8 {
    if i <= first { (byte_of(chunk, i) != 0) == (i == first) }
  } by bits
}

proof fn first_different_byte(a: u64, b: u64) {
  spec first = (a ^ b).trailing_zeros() >> 3

  claim every i in 0..8 {
    if i <= first { (byte_of(a, i) != byte_of(b, i)) == (i == first) }
  } by bits

  claim every i in 0..8 {
    if i == first {
      (a.swap_bytes() < b.swap_bytes()) == (byte_of(a, i) < byte_of(b, i))
    }
  } by bits
}

// The first `simple` bytes from `at` go into the key as they are, apart from their case.
proof fn reads_simple_run(text: [u8], at: Int, end: Int, simple: Int) {
  require 0 <= at < end <= text.size - padding, is_utf8(text[at..end])
  require simple == min(special_bytes(text.load_le64(at)).trailing_zeros() >> 3, end - at)
  claim 0 <= simple <= 8 and is_utf8(text[at + simple..end])
  claim key_of(text[at..end])
    == text[at..at + simple].lower_ascii() + key_of(text[at + simple..end])
  claim simple == 8 or at + simple == end or not is_simple(text[at + simple])

  bytes_of_load(text, at)
  first_nonzero_byte(special_bytes(text.load_le64(at)))
  key_after_simple_run(text[at..end], simple)
}

proof fn finds_difference(text: [u8], at: Int, key: [u8], matched: Int, agreed: Int) {
  spec ours = lower_bytes(text.load_le64(at))
  spec theirs = key.load_le64(matched)

  require 0 <= at <= text.size - 8, 0 <= matched <= key.size - 8
  require agreed == (ours ^ theirs).trailing_zeros() >> 3

  claim 0 <= agreed <= 8 and every i in 0..agreed { text[at + i].lower_ascii() == key[matched + i] }
  claim if agreed < 8 {
    (a, b) = (text[at + agreed].lower_ascii(), key[matched + agreed])
    a != b and (ours.swap_bytes() < theirs.swap_bytes()) == (a < b)
  }

  bytes_of_load(text, at)
  bytes_of_load(key, matched)
  first_different_byte(ours, theirs)
}

// Once a key has matched up to `matched`, its next piece either matches too or settles the order.
pub proof fn piece_decides(wanted: [u8], matched: Int, piece: [u8], later: [u8]) {
  spec order = piece_order(piece, wanted[matched..])

  require 0 <= matched <= wanted.size

  claim if order == :same {
    matched + piece.size <= wanted.size
      and wanted[..matched + piece.size] == wanted[..matched] + piece
  } else {
    key_order(wanted[..matched] + piece + later, wanted) == order
  }
}
