part of scanner

// Bit i stands for pieces[i], which is a term's letters up to letters[i].
spec fn are_laid(letters: [Char], firsts: u64, pieces: [[Char]]) -> Bool {
  pieces.size == letters.size <= max_letters and every i, piece in pieces {
    if has_bit(firsts, i) {
      piece == [letters[i]]
    } else {
      i > 0 and piece == pieces[i - 1] + [letters[i]]
    }
  }
}

// The bits of `lasts` stand for the terms, or if the scan isn't exact, for the starts of some.
spec fn are_lasts(lasts: u64, pieces: [[Char]], terms: [[Char]], is_exact: Bool) -> Bool {
  (lasts != 0) == (terms.size > 0)
    and (every i in 0..64 {
      if has_bit(lasts, i) {
        i < pieces.size and any term in terms {
          pieces[i].is_prefix_of(term) and (pieces[i] == term or not is_exact)
        }
      }
    })
    and (not is_exact or every term in terms {
      any i in 0..pieces.size { has_bit(lasts, i) and pieces[i] == term }
    })
}

spec fn Letter.is_for(self, char: Char, letters: [Char]) -> Bool {
  @kind == kind_of(char) and @folded == unicode.fold_char(char) and every i in 0..64 {
    has_bit(@bits, i) == (i < letters.size and letters[i] == @folded)
  }
}

spec fn Scanner.after(self, scan: Scan, chars: [Char]) -> Scan {
  decreases chars.size

  if chars.size == 0 { return scan }
  @read_char(@after(scan, chars[..chars.size - 1]), chars[chars.size - 1])
}

pub spec fn Scanner.after_text(self, scan: Scan, text: [u8]) -> Scan {
  opaque
  @after(scan, chars_of(text))
}

// What a scan makes of a whole name.
pub spec fn Scanner.fit_of(self, name: [u8]) -> Fit { @fit(@after_text(Scan {}, name)) }

// A text can be read in pieces.
pub proof fn reads_on(scanner: Scanner, scan: Scan, a: [u8], b: [u8]) {
  require is_utf8(a)
  claim scanner.after_text(scan, a + b) == scanner.after_text(scanner.after_text(scan, a), b)

  matching.chars_join(a, b)
}

pub proof fn reads_nothing(scanner: Scanner, scan: Scan) {
  claim scanner.after_text(scan, []) == scan
}

pub proof fn reads_ascii(scanner: Scanner, scan: Scan, byte: u8) {
  require byte < 128
  claim scanner.after_text(scan, [byte]) == scanner.read_char(scan, Char(byte))
}

pub proof fn last_space_is_ignored(scanner: Scanner, name: [u8]) {
  require is_utf8(name)
  claim scanner.fit_of(name + " ") == scanner.fit_of(name)

  reads_on(scanner, Scan {}, name, " ")
  reads_ascii(scanner, scanner.after_text(Scan {}, name), ' ')
}

// What a scan means, once it has read these characters.
spec fn Scanner.has_read(self, scan: Scan, name: [Char]) -> Bool {
  opaque
  scan.previous == query.last_kind(name)
    and scan.begun == agreement(@key, loosely(name))
    and every i in 0..64 { @bits_mean(scan, name, i) }
}

spec fn Scanner.bits_mean(self, scan: Scan, name: [Char], i: Int) -> Bool {
  opaque
  is_last = 0 <= i < @pieces.size and has_bit(@lasts, i)
  has_bit(scan.reached, i) == (0 <= i < @pieces.size and reaches(@pieces[i], name, name.size))
    and has_bit(scan.fitted, i) == (is_last and fits(@pieces[i], name))
    and has_bit(scan.whole, i) == (is_last and matching.fits_whole_inside(@pieces[i], name))
}

spec fn agreement(key: [Char], read: [Char]) -> Int {
  if key.is_prefix_of(read) { key.size } else if read.is_prefix_of(key) { read.size } else { -1 }
}

proof fn agreement_grows(key: [Char], read: [Char], char: Char) {
  spec before = agreement(key, read)

  claim agreement(key, read + [char])
    == if 0 <= before < key.size {
      if key[before] == char { before + 1 } else { -1 }
    } else {
      before
    }
}

proof fn same_bits(a: u64, b: u64) {
  claim (a == b) == every i in 0..64 { has_bit(a, i) == has_bit(b, i) } by bits
}

proof fn sets_bit(bits: u64, at: Int) {
  require 0 <= at < 64
  claim every i in 0..64 {
    has_bit(bits | (u64(1) << at), i) == (has_bit(bits, i) or i == at)
  } by bits

  claim (bits | (u64(1) << at)) != 0 by bits
}

proof fn bit_is_read(scanner: Scanner, scan: Scan, name: [Char], char: Char, i: Int) {
  spec next = scanner.read_char(scan, char)

  require scanner.has_read(scan, name), 0 <= i < 64

  claim scanner.bits_mean(next, name + [char], i)

  longer = name + [char]
  prove longer[..name.size] == name
  query.kinds_show_words(longer, name.size)
  query.kind_is_right(char, char)
  prove scanner.bits_mean(scan, name, i) and (i == 0 or scanner.bits_mean(scan, name, i - 1))
  prove has_bit(next.reached, i)
      == (i < scanner.pieces.size and reaches(scanner.pieces[i], longer, longer.size)) by {
    if i < scanner.pieces.size {
      before = if has_bit(scanner.firsts, i) { [] } else { scanner.pieces[i - 1] }
      matching.reach_grows(before, scanner.letters[i], name, char)
    }
  }

  if i < scanner.pieces.size {
    matching.fit_grows(scanner.pieces[i], name, char)
    matching.whole_fit_grows(scanner.pieces[i], name, char)
  }
}

proof fn scan_is_read(scanner: Scanner, name: [Char]) {
  decreases name.size
  claim scanner.has_read(scanner.after(Scan {}, name), name)

  if name.size > 0 {
    (before, char) = (name[..name.size - 1], name[name.size - 1])
    scan = scanner.after(Scan {}, before)
    scan_is_read(scanner, before)
    prove every i in 0..64 { scanner.bits_mean(scanner.read_char(scan, char), name, i) } by {
      bit_is_read(scanner, scan, before, char, i)
    }

    agreement_grows(scanner.key, loosely(before), unicode.fold_char(char))
  }
}

// An exact scan gives the query's own answer, and any other at least misses no match.
pub proof fn scan_is_right(scanner: Scanner, text: [u8]) {
  spec name = chars_of(text)
  spec fit = query.fit_of(scanner.query.typed, name)

  claim if scanner.is_exact { scanner.fit_of(text) == fit }
  claim if fit is not :miss { scanner.fit_of(text) is not :miss }

  scan = scanner.after(Scan {}, name)
  (terms, pieces, lasts) = (scanner.query.terms, scanner.pieces, scanner.lasts)
  whole = scanner.whole_at_break(scan)
  scan_is_read(scanner, name)
  prove every i in 0..64 {
    has_bit(scan.fitted, i) == (has_bit(lasts, i) and fits(pieces[i], name))
      and has_bit(whole, i) == (has_bit(lasts, i) and fits_whole(pieces[i], name))
  } by {
    prove scanner.bits_mean(scan, name, i)
    if has_bit(lasts, i) { matching.whole_fit_ends(pieces[i], name) }
  }

  same_bits(scan.fitted, lasts)
  same_bits(whole, lasts)
  prove every term in terms {
    if fits_whole(term, name) { fits(term, name) }
  } by {
    matching.whole_fits(term, name)
  }

  prove every piece in pieces {
    every term in terms {
      if piece.is_prefix_of(term) and fits(term, name) { fits(piece, name) }
    }
  }

  prove if every term in terms { fits(term, name) } { scan.fitted == lasts }
  prove if scanner.is_exact {
    (scan.fitted == lasts) == every term in terms { fits(term, name) }
  }

  query.fit_by_terms(scanner.query, name)
}
