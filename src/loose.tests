import ./plain

test key {
  "SMALL LETTER A"  => "smalllettera"
  " - "             => ""
  "Non-Breaking"    => "nonbreaking"
  "_start\t"        => "_start\t"
  "ÉCOLE Σς"        => "écoleσσ"
  "Straße"          => "straße"
  "\u{212a}elvin Ⱥ" => "kelvinⱥ"
}

test "a key is what the plain version gives" (name: Text) { expect key(name) == plain.key(name) }

test spaced {
  "a_b__c"      => "a b  c"
  "_-_a_-_b_ _" => "_-_a - b_ _"
  "é_水"        => "é 水"
  "\t_."        => "\t ."
  "a\u{ff3f}b"  => "a\u{ff3f}b"
  "_a_"         => "_a_"
  "_ _-_"       => "_ _-_"
  ""            => ""
}

test "inner underscores are those that the plain version finds" (
  parts: List<plain.Part>,
  text: Text,
) {
  for typed in [plain.spell(parts), text, "{text}_{plain.spell(parts)}"] {
    expect spaced(typed) == plain.spaced(typed)
  }
}

fn expect_plain_comparison(piece: Str, wanted: [u8]) {
  piece_key = plain.key(piece)

  // The padding is what would have come next, so that a comparison which trusts it goes wrong.
  padded = concat([wanted, piece_key.bytes[min(wanted.size, piece_key.size)..], "zzzzzzzz"])
  text = "{piece}zzzzzzzz"
  var at = 0
  order = Wanted { padded, size: wanted.size }.compare_piece(text, 0, piece.size, edit at)
  if wanted.starts_with(piece_key) {
    expect order == :same and at == piece_key.size
  } else {
    expect order == if piece_key.bytes.less(wanted) { Order.before } else { :after }
  }
}

test "a piece compares as its key would" (a: List<plain.Part>, b: List<plain.Part>, cut: u8) {
  wanted = plain.key(plain.spell(a) + plain.spell(b))
  expect_plain_comparison(plain.spell(a), wanted)
  expect_plain_comparison(plain.spell(a), wanted.bytes.first_items(cut))
  expect_plain_comparison(plain.spell(b), wanted)
}

test "each ASCII character is folded, dropped or kept, wherever it stands" {
  for code in 0..128 {
    for before in 0..10 {
      name = "{"Q".repeat(before)}{Char(u8(code))}Zz"
      expect key(name) == plain.key(name)
      expect with_key(name, wanted => wanted.bytes().list()) == plain.key(name).bytes
      expect_plain_comparison(name, plain.key(name))
      expect_plain_comparison(name, "{"q".repeat(before)}mzz")
    }
  }
}
