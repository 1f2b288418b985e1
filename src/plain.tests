// Slow, obvious versions of what the package does, for tests to compare it with. They follow
// SPEC.md, and call nothing in the package.

import unicode

pub fn key(name: Str) -> Text { unicode.fold_simple(name).replace(" ", "").replace("-", "") }

// Names that are made of a few parts often match loosely, which random text seldom does. Folding
// makes the Kelvin sign shorter, and makes Ⱥ longer.
pub table Part | spelling: Str {
  lower_k      | "k"
  upper_k      | "K"
  kelvin       | "\u{212a}"
  space        | " "
  hyphen       | "-"
  underscore   | "_"
  zero         | "0"
  one          | "1"
  hex_letter   | "A"
  upper_slash  | "Ⱥ"
  lower_slash  | "ⱥ"
  long_word    | "Supplementary"
  nul          | "\u{0}"
}

pub fn spell(parts: [Part]) -> Text { parts.map(part => "{part.spelling}").join("") }
