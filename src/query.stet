// What a search looks for, and where a name's words start and end.
//
// A search does its matching in scanner.stet. The slow matcher here, `Query.fit_slowly`, is only
// used if a query's terms have over 64 letters, to confirm the names that the scanner found. Tests
// also hold the scanner to it, so the two mustn't be merged.
//
// These words aren't the ones that phrases.stet stores, which keep their punctuation and are split
// only to save room.

part proofs/query

import unicode
import ./matching {
  chars_of, ends_word, fits, fits_whole, is_word_char, loosely, starts_word, terms_of,
}

// How well a term fits a name, or a name matches a query. The worst comes first.
pub type Fit = miss | partial | whole

// What a character means for where words start and end. A term can run on across a space or a
// hyphen, but not across other punctuation. `other` is any other letter, mark or number.
pub type Kind = space_or_hyphen | punctuation | small | capital | other

pub fn kind_of(char: Char) -> Kind {
  claim never panics
  claim terminates
  claim result.is_in_word() == is_word_char(char)

  if char is ' ' | '-' { :space_or_hyphen } else { kind_of_category(unicode.category(char)) }
}

table kind_of_category(category: unicode.Category) -> Kind {
  :lowercase_letter => :small
  :uppercase_letter => :capital
  :titlecase_letter or :modifier_letter or :other_letter => :other
  :nonspacing_mark or :spacing_mark or :enclosing_mark => :other
  :decimal_number or :letter_number or :other_number => :other
  else              => :punctuation
}

pub inline fn Kind.is_in_word(self) -> Bool { self is :small | :capital | :other }

// Says whether two characters that are next to each other are in the same word.
pub inline fn are_joined(first: Kind, second: Kind) -> Bool {
  first.is_in_word() and second.is_in_word() and not (first is :small and second is :capital)
}

// The whole query and each of its terms, with their case folded and no spaces or hyphens.
pub type Query {
  pub readonly key: List<Char>,
  pub readonly terms: List<List<Char>>,
  pub readonly typed: ProofOnly<List<Char>>,
}
  claim @key == loosely(@typed)
  claim every term in @terms { term.size > 0 and terms_of(@typed).has(term) }
  claim every term in terms_of(@typed) { @terms.has(term) }

pub fn Query.new(text: Str) -> Query {
  claim never panics
  claim terminates
  claim result.typed == chars_of(text)

  chars = text.char_list()
  runs = chars.split_where(char => not kind_of(char).is_in_word())
  var terms = runs.filter(run => run.size > 0).map(run => loose_chars(run))
  prove terms == terms_of(chars)
  proof terms_are_not_empty(chars)

  // A term that's repeated would be tried again on every name that it fits.
  terms.sort()
  terms.dedup()
  Query { key: loose_chars(chars), terms, typed: proof_only(chars) }
}

// Folds the characters' case, and drops the spaces and hyphens.
fn loose_chars(chars: [Char]) -> List<Char> {
  claim never panics
  claim result == loosely(chars)

  var key = List<Char>()
  for char in chars {
    if char is not ' ' | '-' { key.push(unicode.fold_char(char)) }
  }

  key
}

// Tries each term at each of a name's words. A name matches whole if every term fits it whole. It
// matches in part if every term fits, or if it loosely begins with the query.
pub fn Query.fit_slowly(self, name: [Char]) -> Fit {
  claim never panics
  claim terminates
  claim result == fit_of(@typed, name)

  var worst: Fit = if @terms.is_empty() { :miss } else { :whole }
  for done, term in @terms {
    invariant (worst is :miss) == @terms.is_empty()
    invariant every i in 0..done { fits(@terms[i], name) }
    invariant @terms.is_empty()
      or (worst is :whole) == every i in 0..done { fits_whole(@terms[i], name) }

    fit = best_fit(term, name)
    proof matching.whole_fits(term, name)
    if fit is not :whole { worst = fit }
    if fit is :miss { break }
  }

  if worst is :miss and end_of_key(@key, name, 0) is not none { :partial } else { worst }
}

pub spec fn fit_of(query: [Char], name: [Char]) -> Fit {
  if matching.matches_whole(query, name) { return :whole }
  if matching.matches(query, name) { :partial } else { :miss }
}

fn best_fit(term: [Char], name: [Char]) -> Fit {
  proved require term.size > 0
  claim never panics
  claim terminates
  claim (result is :whole) == fits_whole(term, name)
  claim (result is not :miss) == fits(term, name)

  proof matching.whole_fits(term, name)
  var best = Fit.miss, previous = Kind.space_or_hyphen
  for start, char in name {
    invariant previous == last_kind(name[..start]) and best is not :whole
    invariant (best is :partial) == any i in 0..start {
      starts_word(name, i) and term.is_prefix_of(loosely(name[i..]))
    }

    invariant every i in 0..start { not (starts_word(name, i) and is_whole_from(term, name, i)) }

    kind = kind_of(char)
    proof kinds_show_words(name, start)
    if kind.is_in_word() and not are_joined(previous, kind) {
      if end_of_key(term, name, start) is some(end) {
        proof ends_only_there(term, name, start, end)
        if is_word_end(name, end) { return :whole }
        best = :partial
      } else {
        proof whole_from_fits(term, name, start)
      }
    }

    previous = kind
  }

  best
}

fn is_word_end(name: [Char], end: Int) -> Bool {
  proved require 0 < end <= name.size
  claim never panics
  claim result == ends_word(name, end)

  last = kind_of(name[end - 1])
  last.is_in_word() and (end == name.size or not are_joined(last, kind_of(name[end])))
}

// If the name loosely begins with the key from `start`, returns where the key's last character
// ends.
fn end_of_key(key: [Char], name: [Char], start: Int) -> Int? {
  proved require 0 <= start <= name.size
  claim never panics
  claim terminates
  claim (result is not none) == key.is_prefix_of(loosely(name[start..]))
  claim if result is some(end) and key.size > 0 {
    start < end <= name.size and key == loosely(name[start..end]) and name[end - 1] is not ' ' | '-'
  }

  var at = start, matched = 0
  while matched < key.size {
    invariant key[..matched] == loosely(name[start..at])
    invariant key.size == 0 or matched < key.size or (start < at and name[at - 1] is not ' ' | '-')
    decreases name.size - at

    char = try name.get(at)
    at += 1
    if char is ' ' | '-' { continue }
    if unicode.fold_char(char) != key[matched] { return none }
    matched += 1
  }

  at
}
