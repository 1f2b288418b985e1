// Slow, obvious versions of what the package does, for tests to compare it with. They follow
// SPEC.md and the rules of a search, and call nothing in the package.

import random
import unicode

pub fn key(name: Str) -> Text { unicode.fold_simple(name).replace(" ", "").replace("-", "") }

fn has_more_than_separators(chars: [Char]) -> Bool {
  chars.any(char => char is not '_' | ' ' | '-')
}

// Puts a space for each inner underscore.
pub fn spaced(text: Str) -> Text {
  chars = text.char_list()
  Text.from_chars(List.filled_by(chars.size, at => {
    is_inner = has_more_than_separators(chars[..at]) and has_more_than_separators(chars[at + 1..])
    if chars[at] == '_' and is_inner { ' ' } else { chars[at] }
  }))
}

// Returns which of the names with these keys a loose lookup finds.
pub fn find_loosely(keys: [Text], text: Str) -> Int? {
  keys.find(key(text)) else keys.find(key(spaced(text)))
}

// Names that are made of a few parts often match loosely, which random text seldom does. Folding
// makes the Kelvin sign shorter, and makes Ⱥ longer.
pub table Part | spelling: Str {
  lower_k      | "k"
  upper_k      | "K"
  kelvin       | "\u{212a}"
  space        | " "
  hyphen       | "-"
  underscore   | "_"
  zero         | "0"
  one          | "1"
  hex_letter   | "A"
  upper_slash  | "Ⱥ"
  lower_slash  | "ⱥ"
  long_word    | "Supplementary"
  nul          | "\u{0}"
}

pub fn spell(parts: [Part]) -> Text { parts.map(part => "{part.spelling}").join("") }

fn has_category(char: Char, labels: [Str]) -> Bool {
  labels.any(label => unicode.category(char).label.starts_with(label))
}

fn is_in_word(char: Char) -> Bool { has_category(char, ["L", "M", "N"]) }

// Returns where each of a name's words starts and ends.
fn words(name: [Char]) -> List<(Int, Int)> {
  var found = List<(Int, Int)>()
  for at, char in name {
    if not is_in_word(char) { continue }
    if at == 0
        or not is_in_word(name[at - 1])
        or (has_category(name[at - 1], ["Ll"]) and has_category(char, ["Lu"])) {
      found.push((at, at))
    }

    found[found.size - 1].1 = at + 1
  }

  found
}

fn fits(term: Str, rest: [Char]) -> Bool { key(Text.from_chars(rest)).starts_with(key(term)) }

// Returns 2 or 3 for the first of those groups of a search that would take a name.
pub fn group(name: Str, query: Str) -> Int? {
  terms = unicode.split_where(query, char => not is_in_word(char)).filter(term => term != "")
  chars = name.char_list()
  spans = words(chars)
  if terms.size > 0 and terms.all(term => spans.any(word => fits(term, chars[word.0..]))) {
    are_whole = terms.all(term => spans.any(first => {
      fits(term, chars[first.0..]) and spans.any(last => {
        last.1 > first.0 and key(Text.from_chars(chars[first.0..last.1])) == key(term)
      })
    }))

    return if are_whole { 2 } else { 3 }
  }

  if key(name).starts_with(key(query)) { 3 } else { none }
}

// One of each kind of character that a search tells apart, and some that fold alike. The mark
// U+0345 folds to the small letter ι, and ǅ is neither small nor a capital.
const alphabet = "aaaaAAbB1  -_kK\u{212a}ǅǆι\u{345}\u{301}☀Ⓐⓐ水\u{2011}".char_list()

pub fn draw_name(longest: Size, edit rng: random.Rng) -> Text {
  known = [6, 13, alphabet.size][rng.below(3)]
  Text.from_chars(List.filled_by(rng.below(longest + 1), _ => alphabet[rng.below(known)]))
}

// Returns a few pieces of a name, since a query that's made up would seldom match.
pub fn draw_query(name: Str, edit rng: random.Rng) -> Text {
  chars = name.char_list()
  starts = [0] + words(chars).map(word => word.0)
  pieces = List.filled_by(1 + rng.below(3), _ => {
    start = if rng.below(5) == 0 {
      rng.below(chars.size + 1)
    } else {
      starts[rng.below(starts.size)]
    }

    piece = Text.from_chars(chars[start..start + rng.below(chars.size - start + 1)])
    match rng.below(4) {
      0 => piece
      1 => unicode.upper(piece)
      2 => key(piece)
      else => key(piece) + draw_name(1, edit rng)
    }
  })

  pieces.join([" ", "-", "_"][rng.below(3)])
}

// Returns a whole name with an underscore put in anywhere, and maybe others for its spaces.
pub fn draw_identifier(name: Str, edit rng: random.Rng) -> Text {
  var chars = name.replace(" ", [" ", "_"][rng.below(2)]).char_list()
  chars.insert(rng.below(chars.size + 1), '_')
  Text.from_chars(chars)
}
