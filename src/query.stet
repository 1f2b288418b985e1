// What a search looks for, and how well a name matches it.
//
// These words aren't the ones that phrases.stet stores, which keep their punctuation and are split
// only to save room.

import unicode

// How well a term fits a name, or a name matches a query. The worst comes first.
pub type Fit = miss | partial | whole

// What a character means for where words start and end. A gap is a space or a hyphen, which a term
// can run on across. `other` is any other letter, mark or number.
pub type Kind = gap | punctuation | small | capital | other

pub fn kind_of(char: Char) -> Kind {
  if char is ' ' | '-' { :gap } else { kind_of_category(unicode.category(char)) }
}

table kind_of_category(category: unicode.Category) -> Kind {
  :lowercase_letter => :small
  :uppercase_letter => :capital
  :titlecase_letter or :modifier_letter or :other_letter => :other
  :nonspacing_mark or :spacing_mark or :enclosing_mark => :other
  :decimal_number or :letter_number or :other_number => :other
  else              => :punctuation
}

pub inline fn Kind.is_in_word(self) -> Bool { self is :small | :capital | :other }

// Says whether two characters that are next to each other are in the same word.
pub inline fn are_joined(first: Kind, second: Kind) -> Bool {
  first.is_in_word() and second.is_in_word() and not (first is :small and second is :capital)
}

// The whole query and each of its terms, with their case folded and no spaces or hyphens.
pub type Query { pub readonly key: List<Char>, pub readonly terms: List<List<Char>> }

pub fn Query.new(text: Str) -> Query {
  var key = List<Char>(), terms = List<List<Char>>(), term = List<Char>()
  for char in text.char_list() {
    kind = kind_of(char)
    if kind is not :gap { key.push(unicode.fold_char(char)) }
    if kind.is_in_word() {
      term.push(unicode.fold_char(char))
    } else if not term.is_empty() {
      terms.push(replace(edit term, []))
    }
  }

  if not term.is_empty() { terms.push(term) }

  // A term that's repeated would be tried again on every name that it fits.
  terms.sort()
  terms.dedup()
  Query { key, terms }
}

// A name matches whole if every term fits it whole. It matches in part if every term fits, or if it
// loosely begins with the query.
pub fn Query.fit(self, name: [Char]) -> Fit {
  var worst: Fit = if @terms.is_empty() { :miss } else { :whole }
  for term in @terms {
    fit = best_fit(term, name)
    if fit is not :whole { worst = fit }
    if fit is :miss { break }
  }

  if worst is :miss and end_of_key(@key, name, 0) is not none { :partial } else { worst }
}

fn best_fit(term: [Char], name: [Char]) -> Fit {
  var best = Fit.miss, previous = Kind.gap
  for start, char in name {
    kind = kind_of(char)
    if kind.is_in_word() and not are_joined(previous, kind) {
      if end_of_key(term, name, start) is some(end) {
        if is_word_end(name, end) { return :whole }
        best = :partial
      }
    }

    previous = kind
  }

  best
}

fn is_word_end(name: [Char], end: Int) -> Bool {
  last = kind_of(name[end - 1])
  last.is_in_word() and (end == name.size or not are_joined(last, kind_of(name[end])))
}

// If the name loosely begins with the key from `start`, returns where the key's last character
// ends.
fn end_of_key(key: [Char], name: [Char], start: Int) -> Int? {
  var at = start, matched = 0
  while matched < key.size {
    char = try name.get(at)
    at += 1
    if char is ' ' | '-' { continue }
    if unicode.fold_char(char) != key[matched] { return none }
    matched += 1
  }

  at
}
