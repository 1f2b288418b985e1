part of loose

pub proof fn keys_join(a: [u8], b: [u8]) {
  require is_utf8(a)
  claim key_of(a + b) == key_of(a) + key_of(b)

  utf8_chars_join(a, b)
  flat_map_join(utf8_chars(a), utf8_chars(b), char => key_of_char(char))
}

proof fn key_of_one_char(char: Char) {
  claim key_of_char(Int(char))
    == if char is ' ' | '-' { [] } else { utf8_of(Int(unicode.fold_char(char))) }

  utf8_one(Int(char))
  prove unicode.utf8_of_chars([Int(char)]) == utf8_of(Int(char))
  unfold unicode.folded(utf8_of(Int(char)))
}

pub proof fn key_of_ascii(byte: u8) {
  require byte < 128
  claim key_of([byte]) == if byte is ' ' | '-' { [] } else { [byte.lower_ascii()] }

  prove utf8_chars([byte]) == [Int(byte)]
  prove unicode.utf8_of_chars([Int(byte)]) == [byte]

  folds_ascii(byte)
}

proof fn folds_ascii(byte: u8) {
  require byte < 128
  claim unicode.folded([byte]) == [byte.lower_ascii()]
}

pub proof fn key_has_no_capitals(name: [u8]) {
  require is_utf8(name)
  claim every byte in key_of(name) { byte is not 'A'..='Z' }

  unicode.utf8_decodes_to_scalars(name)
  prove every char in utf8_chars(name) {
    every byte in key_of_char(char) { byte is not 'A'..='Z' }
  } by {
    folds_to_no_capital(char)
  }
}

// Folding twice is the same as folding once, and a capital would be changed the second time.
proof fn folds_to_no_capital(char: Int) {
  require unicode.is_scalar_value(char)
  claim every byte in key_of_char(char) { byte is not 'A'..='Z' }

  code = Char.of(u32(char)) else never
  key_of_one_char(code)
  utf8_one(char)
  forms.mapping_is_idempotent(:fold, utf8_of(char))
  folded = Int(unicode.fold_char(code))
  utf8_one(folded)
  folds_each_char(utf8_of(char))
  folds_each_char(utf8_of(folded))
  prove unicode.folded(utf8_of(char)) == utf8_of(folded)
  prove utf8_chars(unicode.folded(utf8_of(folded))) == [folded]
  if 'A' <= folded <= 'Z' { folds_ascii(u8(folded)) }
}

proof fn folds_each_char(text: [u8]) {
  require is_utf8(text)
  claim utf8_chars(unicode.folded(text)) == forms.apply_mapping(:fold, utf8_chars(text))

  forms.mapping_matches_utf8(:fold, text)
  unfold unicode.folded(text)
}
