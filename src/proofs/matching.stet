part of matching

pub proof fn chars_are_listed(text: Str, chars: [Char]) {
  require chars.map(c => Int(u32(c))) == utf8_chars(text)
  claim chars == chars_of(text)
}

pub proof fn chars_join(a: [u8], b: [u8]) {
  require is_utf8(a)
  claim chars_of(a + b) == chars_of(a) + chars_of(b)
}

pub proof fn loosely_splits(name: [Char], start: Int, middle: Int, end: Int) {
  require 0 <= start <= middle <= end <= name.size
  claim loosely(name[start..end]) == loosely(name[start..middle]) + loosely(name[middle..end])
}

const spaces_and_hyphens_are_not_in_words =
  unicode.category(' ') is :space_separator and unicode.category('-') is :dash_punctuation

pub proof fn spaces_and_hyphens_are_between_words() {
  claim not is_word_char(' ') and not is_word_char('-')

  prove spaces_and_hyphens_are_not_in_words
}

pub proof fn spaces_and_hyphens_are_no_terms(query: [Char]) {
  require loosely(query) == []
  claim terms_of(query).size == 0

  spaces_and_hyphens_are_between_words()
  prove every at, char in query { not is_word_char(char) } by {
    loosely_grows(query, 0, at)
    loosely_splits(query, 0, at + 1, query.size)
  }

  prove every run in query.split_where(char => not is_word_char(char)) { run.size == 0 } by {
    if run.size > 0 { prove query.has(run[0]) and is_word_char(run[0]) }
  }
}

pub proof fn whole_fits(term: [Char], name: [Char]) {
  claim if fits_whole(term, name) { fits(term, name) }

  prove every end in 0..=name.size {
    every start in 0..end {
      loosely(name[start..end]).is_prefix_of(loosely(name[start..]))
    }
  }
}

pub proof fn loosely_grows(name: [Char], start: Int, at: Int) {
  require 0 <= start <= at < name.size
  claim loosely(name[start..at + 1])
    == loosely(name[start..at])
      + if name[at] is ' ' | '-' { [] } else { [unicode.fold_char(name[at])] }
}

// A search ignores just what a loose lookup does.
pub proof fn key_is_loosely(text: Str) {
  claim key_of(text) == loosely(chars_of(text)).flat_map(char => utf8_of(Int(char)))
  claim (key_of(text) == []) == (loosely(chars_of(text)) == [])

  unicode.utf8_decodes_to_scalars(text)
  keys_are_loosely(utf8_chars(text))
}

proof fn keys_are_loosely(codes: [Int]) {
  require every code in codes { unicode.is_scalar_value(code) }
  decreases codes.size
  claim codes.flat_map(code => loose.key_of_char(code))
    == loosely(codes.map(code => char_for(code))).flat_map(char => utf8_of(Int(char)))

  if codes.size > 0 {
    (before, last) = (codes[..codes.size - 1], codes[codes.size - 1])
    keys_are_loosely(before)
    loose.key_of_one_char(char_for(last))
  }
}

// The rest say how reading one more character of a name changes what fits it.

// The term fits whole, and more of the name follows it.
pub spec fn fits_whole_inside(term: [Char], name: [Char]) -> Bool {
  opaque
  any end in 0..name.size { ends_word(name, end) and reaches(term, name, end) }
}

proof fn tail_grows(name: [Char], char: Char, start: Int) {
  spec longer = name + [char]

  require 0 <= start <= name.size

  claim loosely(longer[start..])
    == loosely(name[start..]) + if char is ' ' | '-' { [] } else { [unicode.fold_char(char)] }
  claim if starts_word(name, start) { loosely(name[start..]).size > 0 }
  claim if start == name.size { loosely(name[start..]) == [] }

  prove longer[start..] == name[start..] + [char]
}

pub proof fn reach_grows(before: [Char], last: Char, name: [Char], char: Char) {
  spec (longer, term) = (name + [char], before + [last])

  claim reaches(term, longer, longer.size)
    == if char is ' ' | '-' {
      reaches(term, name, name.size)
    } else {
      last == unicode.fold_char(char)
        and if before.size == 0 {
          starts_word(longer, name.size)
        } else {
          reaches(before, name, name.size)
        }
    }

  prove every start in 0..name.size {
    (starts_word(longer, start) and term == loosely(longer[start..longer.size]))
      == (starts_word(name, start)
        and if char is ' ' | '-' {
          term == loosely(name[start..name.size])
        } else {
          last == unicode.fold_char(char)
            and before.size > 0
            and before == loosely(name[start..name.size])
        })
  } by {
    tail_grows(name, char, start)
  }
}

pub proof fn fit_grows(term: [Char], name: [Char], char: Char) {
  spec longer = name + [char]

  require term.size > 0

  claim fits(term, longer) == (fits(term, name) or reaches(term, longer, longer.size))
  claim if reaches(term, name, name.size) { fits(term, name) }

  prove every start in 0..=name.size {
    term.is_prefix_of(loosely(longer[start..]))
      == ((start < name.size and term.is_prefix_of(loosely(name[start..])))
        or term == loosely(longer[start..longer.size]))
  } by {
    tail_grows(name, char, start)
  }
}

pub proof fn whole_fit_grows(term: [Char], name: [Char], char: Char) {
  spec longer = name + [char]

  claim fits_whole_inside(term, longer)
    == (fits_whole_inside(term, name)
      or (ends_word(longer, name.size) and reaches(term, name, name.size)))

  prove every end in 0..=name.size { reaches(term, longer, end) == reaches(term, name, end) }
}

pub proof fn whole_fit_ends(term: [Char], name: [Char]) {
  claim fits_whole(term, name)
    == (fits_whole_inside(term, name)
      or (ends_word(name, name.size) and reaches(term, name, name.size)))
}
