part of formulas

proof fn key_of_last_digit(digits: Digits, counter: Int, width: Int) {
  spec rest = digits.spelling(counter / digits.radix, width - 1)
  spec last = digits.alphabet[counter % digits.radix]

  require 0 <= counter, 0 < width

  claim key_of(digits.spelling(counter, width)) == key_of(rest) + [last.lower_ascii()]
  claim digit_of(last.lower_ascii()) == counter % digits.radix

  is_ascii(digits, counter / digits.radix, width - 1)
  loose.key_of_ascii(last)
}

pub proof fn is_ascii(digits: Digits, counter: Int, width: Int) {
  decreases width
  claim every byte in digits.spelling(counter, width) { byte < 128 }
  claim is_utf8(digits.spelling(counter, width))

  if width > 0 { is_ascii(digits, counter.floor_div(digits.radix), width - 1) }
}

// A counter can be read from its part of a key.
pub proof fn counter_reads_back(digits: Digits, counter: Int, width: Int) {
  spec key = key_of(digits.spelling(counter, width))

  require 0 <= width, 0 <= counter < digits.radix.power(width)
  decreases width

  claim key.size == width and value_of_digits(key, digits.radix) == counter
  claim every byte in key { digit_of(byte) < digits.radix }

  if width > 0 {
    counter_reads_back(digits, counter / digits.radix, width - 1)
    key_of_last_digit(digits, counter, width)
  }
}

// No other part of a key reads as the same counter.
pub proof fn counter_has_one_key(digits: Digits, key: [u8]) {
  require every byte in key { digit_of(byte) < digits.radix and byte is not 'A'..='Z' }
  decreases key.size
  claim key_of(digits.spelling(value_of_digits(key, digits.radix), key.size)) == key

  if key.size > 0 {
    counter_has_one_key(digits, key[..key.size - 1])
    key_of_last_digit(digits, value_of_digits(key, digits.radix), key.size)
  } else {
    unfold key_of([])
  }
}

pub proof fn key_of_member(formula: Formula, member: Int) {
  spec counter = formula.digits.spelling(formula.first_counter + member, formula.width)

  claim key_of(formula.name_of(member))
    == key_of(formula.prefix) + key_of(counter) + key_of(formula.suffix)

  is_ascii(formula.digits, formula.first_counter + member, formula.width)
}
