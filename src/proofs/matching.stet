part of matching

pub proof fn chars_are_listed(text: Str, chars: [Char]) {
  require chars.map(c => Int(u32(c))) == utf8_chars(text)
  claim chars == chars_of(text)
}

pub proof fn chars_join(a: [u8], b: [u8]) {
  require is_utf8(a)
  claim chars_of(a + b) == chars_of(a) + chars_of(b)

  utf8_chars_join(a, b)
}

pub proof fn loosely_joins(a: [Char], b: [Char]) { claim loosely(a + b) == loosely(a) + loosely(b) }

pub proof fn loosely_one(char: Char) {
  claim loosely([char]) == if char is ' ' | '-' { [] } else { [unicode.fold_char(char)] }
  claim loosely([]) == []
}

pub proof fn loosely_splits(name: [Char], start: Int, middle: Int, end: Int) {
  require 0 <= start <= middle <= end <= name.size
  claim loosely(name[start..end]) == loosely(name[start..middle]) + loosely(name[middle..end])

  prove name[start..end] == name[start..middle] + name[middle..end]

  loosely_joins(name[start..middle], name[middle..end])
}

const gaps_are_not_in_words =
  unicode.category(' ') is :space_separator and unicode.category('-') is :dash_punctuation

pub proof fn gaps_are_between_words() {
  claim not is_word_char(' ') and not is_word_char('-')

  prove gaps_are_not_in_words
}

pub proof fn whole_fits(term: [Char], name: [Char]) {
  claim if fits_whole(term, name) { fits(term, name) }

  prove every end in 0..=name.size {
    every start in 0..end {
      loosely(name[start..end]).is_prefix_of(loosely(name[start..]))
    }
  } by {
    loosely_splits(name, start, end, name.size)
  }
}

pub proof fn loosely_grows(name: [Char], start: Int, at: Int) {
  require 0 <= start <= at < name.size
  claim loosely(name[start..at + 1])
    == loosely(name[start..at])
      + if name[at] is ' ' | '-' { [] } else { [unicode.fold_char(name[at])] }

  loosely_splits(name, start, at, at + 1)
  loosely_one(name[at])
  prove name[at..at + 1] == [name[at]]
}
