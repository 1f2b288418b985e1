// What makes two names loosely the same. `build` claims that names with the same key lead to the
// same symbol, and are refused together. These laws say which names those are, and then
// what a searcher can rely on.

import unicode
import ./symbolnames { Symbol, group_of, matches_among, sought_key }
import ./src/loose { key_of, spaced_of }
import ./src/matching { chars_of, loosely }

// A space or a hyphen can be put in or taken out anywhere.
pub proof fn spaces_and_hyphens_are_ignored(before: Str, after: Str) {
  claim key_of(before + " " + after) == key_of(before + after)
  claim key_of(before + "-" + after) == key_of(before + after)

  keys_around(before, ' ', after)
  keys_around(before, '-', after)
  loose.keys_join(before, after)
}

// Any other character can be swapped for one that folds alike, and for no other.
pub proof fn only_case_is_ignored(before: Str, a: Char, b: Char, after: Str) {
  require a is not ' ' | '-', b is not ' ' | '-'
  claim (key_of("{before}{a}{after}") == key_of("{before}{b}{after}"))
    == (unicode.fold_char(a) == unicode.fold_char(b))

  keys_around(before, a, after)
  keys_around(before, b, after)
}

// Nor can it be taken out.
pub proof fn other_characters_count(before: Str, char: Char, after: Str) {
  require char is not ' ' | '-'
  claim key_of("{before}{char}{after}") != key_of(before + after)

  keys_around(before, char, after)
}

proof fn keys_around(before: Str, char: Char, after: Str) {
  spec own = if char is not ' ' | '-' { utf8_of(Int(unicode.fold_char(char))) } else { [] }

  claim key_of("{before}{char}{after}") == key_of(before) + own + key_of(after)

  utf8_one(Int(char))
  loose.key_of_one_char(char)
}

// Where no key has an underscore, as with Unicode's names, a name is found when it's typed with
// underscores for any of its spaces and hyphens.
pub proof fn an_identifier_finds_its_name(symbols: [Symbol], name: Str, typed: Str) {
  require every symbol in symbols { not key_of(symbol.name).has('_') }
  require not name.has('_'), typed.size == name.size
  require name.size > 0, name[0] is not ' ' | '-', name[name.size - 1] is not ' ' | '-'
  require every at, byte in name.bytes {
    typed[at] == byte or (typed[at] == '_' and byte is ' ' | '-')
  }

  claim sought_key(symbols, typed) == key_of(name)

  if typed.bytes.find('_') is some(at) { loose.key_keeps_underscore(typed, at) }
  prove spaced_of(typed) == loose.spaced(typed)
  loose.spaces_and_hyphens_are_alike(spaced_of(typed), name)
}

// An underscore at either end still counts, so `_exit` and `exit_` never lead to `exit`.
pub proof fn outer_underscores_count(symbols: [Symbol], text: Str) {
  claim sought_key(symbols, "_" + text).first() == '_'
  claim sought_key(symbols, text + "_").last() == '_'

  loose.key_keeps_underscore(spaced_of("_" + text), 0)
  loose.key_keeps_underscore(text + "_", text.size)
  loose.key_keeps_underscore(spaced_of(text + "_"), text.size)
}

// A text with no underscore is looked up by its own key, so a space never stands for one.
pub proof fn only_underscores_stand_in(symbols: [Symbol], text: Str) {
  require not text.has('_')
  claim sought_key(symbols, text) == key_of(text)
}

// A search ignores just what a loose lookup does.
pub proof fn searches_are_as_loose_as_lookups(text: Str) {
  claim key_of(text) == loosely(chars_of(text)).flat_map(char => utf8_of(Int(char)))

  matching.key_is_loosely(text)
}

// Nobody who reads every page misses a match, or sees a symbol that isn't one, or sees one twice.
pub proof fn each_match_is_listed_once(symbols: [Symbol], query: Str) {
  spec all = matches_among(symbols, query)

  require symbols.size <= Size.max_items(), symbols.all_distinct(symbol => symbol.number)

  claim every symbol in symbols {
    all.has(symbol) == (group_of(symbol.name, query, sought_key(symbols, query)) is not none)
  }

  claim every symbol in all { symbols.has(symbol) }
  claim all.all_distinct(symbol => symbol.number)

  symbolnames.groups_are_apart(symbols, query)
}

// Whoever types a whole name gets that name first, unless it's all spaces and hyphens.
pub proof fn a_whole_name_comes_first(symbols: [Symbol], wanted: Symbol) {
  require symbols.size <= Size.max_items(), symbols.has(wanted), key_of(wanted.name) != []
  claim matches_among(symbols, wanted.name).first() is some(first)
    and key_of(first.name) == key_of(wanted.name)

  prove group_of(wanted.name, wanted.name, sought_key(symbols, wanted.name)) == 1
}

// A name doesn't drop out of the list while it's being typed.
pub proof fn the_start_of_a_name_finds_it(symbols: [Symbol], typed: Str, rest: Str) {
  claim group_of(typed + rest, typed, sought_key(symbols, typed)) is not none
}

// An empty query lists every symbol, in number order.
pub proof fn nothing_typed_lists_all(symbols: [Symbol], query: Str) {
  require symbols.size <= Size.max_items(), key_of(query) == []
  claim matches_among(symbols, query) == symbols.sorted_by(symbol => symbol.number)

  matching.key_is_loosely(query)
  matching.spaces_and_hyphens_are_no_terms(chars_of(query))
  prove every symbol in symbols {
    group_of(symbol.name, query, sought_key(symbols, query)) == 3
  }
}
