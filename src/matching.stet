// What the claims mean by a match. None of this runs, and it shares no code with a search.

part proofs/matching

import unicode
import ./loose { key_of }

pub spec fn chars_of(text: [u8]) -> [Char] { utf8_chars(text).map(code => char_for(code)) }

spec fn char_for(code: Int) -> Char { Char.of(u32.wrap(code)) else '\u{fffd}' }

// What's left of some characters after ignoring case, spaces and hyphens.
pub spec fn loosely(chars: [Char]) -> [Char] {
  opaque
  chars.flat_map(char => if char is ' ' | '-' { [] } else { [unicode.fold_char(char)] })
}

// Words are made of letters, marks and numbers.
pub spec fn is_word_char(char: Char) -> Bool {
  opaque
  unicode.category(char) is :uppercase_letter | :lowercase_letter | :titlecase_letter
    | :modifier_letter | :other_letter | :nonspacing_mark | :spacing_mark | :enclosing_mark
    | :decimal_number | :letter_number | :other_number
}

pub spec fn is_small_then_capital(first: Char, second: Char) -> Bool {
  opaque
  unicode.category(first) is :lowercase_letter and unicode.category(second) is :uppercase_letter
}

pub spec fn starts_word(name: [Char], at: Int) -> Bool {
  0 <= at < name.size
    and is_word_char(name[at])
    and (at == 0 or not is_word_char(name[at - 1]) or is_small_then_capital(name[at - 1], name[at]))
}

pub spec fn ends_word(name: [Char], end: Int) -> Bool {
  0 < end <= name.size
    and is_word_char(name[end - 1])
    and (end == name.size or not is_word_char(name[end]) or starts_word(name, end))
}

pub spec fn terms_of(query: [Char]) -> [[Char]] {
  runs = query.split_where(char => not is_word_char(char))
  runs.filter(run => run.size > 0).map(run => loosely(run))
}

// The name, read from the start of one of its words, loosely begins with the term.
pub spec fn fits(term: [Char], name: [Char]) -> Bool {
  opaque
  any start in 0..name.size {
    starts_word(name, start) and term.is_prefix_of(loosely(name[start..]))
  }
}

pub spec fn fits_whole(term: [Char], name: [Char]) -> Bool {
  opaque
  any end in 0..=name.size { ends_word(name, end) and reaches(term, name, end) }
}

// The term is loosely all that's between the start of a word and `end`.
pub spec fn reaches(term: [Char], name: [Char], end: Int) -> Bool {
  opaque
  end <= name.size and any start in 0..end {
    starts_word(name, start) and term == loosely(name[start..end])
  }
}

pub spec fn matches_whole(query: [Char], name: [Char]) -> Bool {
  opaque
  terms_of(query).size > 0 and every term in terms_of(query) { fits_whole(term, name) }
}

pub spec fn matches(query: [Char], name: [Char]) -> Bool {
  opaque
  (terms_of(query).size > 0 and every term in terms_of(query) { fits(term, name) })
    or loosely(query).is_prefix_of(loosely(name))
}
