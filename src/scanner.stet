// Matches all of a query's terms at once, as a name is read a character at a time.
//
// The terms are laid end to end, with a bit for each of their letters. A scan keeps the bits of the
// letters that have just been reached from the start of a word, so reading a character shifts them
// along and drops those that don't match it. This is the Shift-And algorithm.

part proofs/scanner

import unicode
import ./matching { chars_of, fits, fits_whole, loosely, reaches }
import ./query { Fit, Kind, Query, are_joined, kind_of }

const max_letters = 64

// What a character means to a query. `bits` are those of the letters that it matches.
data Letter { kind: Kind, folded: Char, bits: u64 }

pub type Scanner {
  key: List<Char>,
  letters: List<Char>,
  ascii: List<Letter>,

  // The bits of each term's first letter, and of its last.
  firsts: u64,
  lasts: u64,

  // If the terms have too many letters, the rest are left out. A scan then finds every name that
  // matches, but may find others too, and can't say which match whole.
  pub readonly is_exact: Bool,

  pub readonly query: ProofOnly<Query>,
  pieces: ProofOnly<List<List<Char>>>,
}
  claim @key == @query.key and are_laid(@letters, @firsts, @pieces)
  claim are_lasts(@lasts, @pieces, @query.terms, @is_exact)
  claim @ascii.size == 128
    and every byte, letter in @ascii { letter.is_for(Char(u8(byte)), @letters) }

// All that matters about the part of a name that has been read.
pub type Scan {
  previous: Kind = :space_or_hyphen,

  // How much of the query's key the name has begun with, or -1 once they differ.
  begun: Int = 0,

  reached: u64 = 0,

  // The last letters of the terms that fit, and of those that fit whole.
  fitted: u64 = 0,
  whole: u64 = 0,
}

pub fn Scan.new() -> Scan { Scan {} }

pub fn Scanner.new(query: Query) -> Scanner {
  claim never panics
  claim result.query == query

  var letters = List<Char>(), firsts = u64(0), lasts = u64(0), is_exact = true
  spec var pieces = List<List<Char>>()
  for done, term in query.terms {
    invariant are_laid(letters, firsts, pieces) and (done == 0) == (letters.size == 0)
    invariant every i in letters.size..64 { not has_bit(firsts, i) }

    // The terms so far each have a last bit, unless there was no room.
    invariant are_lasts(lasts, pieces, query.terms[..done], is_exact)

    room = max_letters - letters.size
    if term.size > room { is_exact = false }
    if room == 0 { continue }
    spec start = letters.size
    firsts |= u64(1) << letters.size
    letters.extend(term.first_items(room))
    spec pieces =
      pieces + range_list(1, letters.size - start + 1).map(size => term.first_items(size))
    prove every i in start..letters.size {
      pieces[i] == term[..i - start + 1] and letters[i] == term[i - start]
    }

    proof sets_bit(lasts, letters.size - 1)
    lasts |= u64(1) << (letters.size - 1)
    prove has_bit(lasts, letters.size - 1) and pieces[letters.size - 1].is_prefix_of(term)
  }

  ascii = List.filled_by(128, byte => letter_of(Char(u8(byte)), letters))
  Scanner {
    key: query.key,
    letters,
    ascii,
    firsts,
    lasts,
    is_exact,
    query: proof_only(query),
    pieces: proof_only(pieces),
  }
}

fn letter_of(char: Char, letters: [Char]) -> Letter {
  proved require letters.size <= max_letters
  claim never panics
  claim terminates
  claim result.is_for(char, letters)

  folded = unicode.fold_char(char)
  var bits = u64(0)
  for at, letter in letters {
    if letter == folded { bits |= u64(1) << at }
  }

  Letter { kind: kind_of(char), folded, bits }
}

pub inline fn Scanner.read_char(self, scan: Scan, char: Char) -> Scan {
  claim never panics
  claim terminates

  letter = if Int(char) < 128 { @ascii[Int(char)] } else { letter_of(char, @letters) }
  is_break = not are_joined(scan.previous, letter.kind)
  whole = if is_break { @whole_at_break(scan) } else { scan.whole }
  if letter.kind is :space_or_hyphen { return Scan { ..scan, previous: :space_or_hyphen, whole } }

  started = if is_break and letter.kind.is_in_word() { @firsts } else { 0 }
  reached = (((scan.reached <<% 1) & ~@firsts) | started) & letter.bits
  var begun = scan.begun
  if 0 <= begun < @key.size {
    begun = if @key[begun] == letter.folded { begun + 1 } else { -1 }
  }

  Scan { previous: letter.kind, begun, reached, fitted: scan.fitted | (reached & @lasts), whole }
}

// Returns the terms that fit whole, if no word goes on past what has been read.
inline fn Scanner.whole_at_break(self, scan: Scan) -> u64 {
  if scan.previous.is_in_word() { scan.whole | (scan.reached & @lasts) } else { scan.whole }
}

pub fn Scanner.read(self, scan: Scan, text: Str) -> Scan {
  claim never panics
  claim terminates
  claim result == @after_text(scan, text)

  var after = scan
  spec var done = List<Char>()
  for char in text.chars {
    invariant after == @after(scan, done) and done + chars_of(_rest) == chars_of(text)

    spec done = done + [char]
    after = @read_char(after, char)
  }

  after
}

// How a scan stood before and after the last time that a text was read.
pub data Reading { before: Scan, after: Scan }

pub spec fn Scanner.is_reading_of(self, reading: Reading, text: [u8]) -> Bool {
  reading.after == @after_text(reading.before, text)
}

pub inline fn Scanner.reading(self, scan: Scan, text: Str) -> Reading {
  Reading { before: scan, after: @read(scan, text) }
}

// Reads a text, unless its slot shows that it was last read from the same scan. The text is only
// fetched if it has to be read. One whose slot is past the end isn't remembered.
//
// A claim here couldn't call `text`, so each caller claims that the answer is that of a fresh read.
pub inline fn Scanner.read_again(
  self,
  scan: Scan,
  edit readings: [Reading],
  slot: Int,
  text: pure fn() -> Str,
) -> Scan {
  proved require slot >= 0

  if slot < readings.size and readings[slot].before == scan { return readings[slot].after }
  after = @read(scan, text())
  if slot < readings.size { readings[slot] = Reading { before: scan, after } }
  after
}

// Returns how well a name matches, once all of it has been read.
pub inline fn Scanner.fit(self, scan: Scan) -> Fit {
  if @lasts != 0 and scan.fitted == @lasts {
    return if @whole_at_break(scan) == @lasts { :whole } else { :partial }
  }

  if scan.begun == @key.size { :partial } else { :miss }
}
