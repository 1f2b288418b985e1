// What makes two names loosely the same. `build` claims that names with the same key lead to the
// same symbol, and are refused together. These laws say which names those are.

import unicode
import ./src/loose { key_of }

// A space or a hyphen can be put in or taken out anywhere.
pub proof fn spaces_and_hyphens_are_ignored(before: Str, after: Str) {
  claim key_of(before + " " + after) == key_of(before + after)
  claim key_of(before + "-" + after) == key_of(before + after)

  keys_around(before, ' ', after)
  keys_around(before, '-', after)
  loose.keys_join(before, after)
}

// Any other character can be swapped for one that folds alike, and for no other.
pub proof fn only_case_is_ignored(before: Str, a: Char, b: Char, after: Str) {
  require a is not ' ' | '-', b is not ' ' | '-'
  claim (key_of("{before}{a}{after}") == key_of("{before}{b}{after}"))
    == (unicode.fold_char(a) == unicode.fold_char(b))

  keys_around(before, a, after)
  keys_around(before, b, after)
}

// Nor can it be taken out.
pub proof fn other_characters_count(before: Str, char: Char, after: Str) {
  require char is not ' ' | '-'
  claim key_of("{before}{char}{after}") != key_of(before + after)

  keys_around(before, char, after)
}

proof fn keys_around(before: Str, char: Char, after: Str) {
  spec own = if char is not ' ' | '-' { utf8_of(Int(unicode.fold_char(char))) } else { [] }

  claim key_of("{before}{char}{after}") == key_of(before) + own + key_of(after)

  utf8_one(Int(char))
  loose.key_of_one_char(char)
}
