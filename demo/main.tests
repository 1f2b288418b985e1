test "the demo answers in both directions" {
  names = symbolnames.build(some_characters())
  expect answer(names, "U+e5") == "U+00E5 LATIN SMALL LETTER A WITH RING ABOVE"
  expect answer(names, "cjk unified ideograph 6c34")
    == "1 match\n  U+6C34 CJK UNIFIED IDEOGRAPH-6C34"
  expect answer(names, "U+62") == "not found" and answer(names, "snowmen") == "0 matches"
}

test "the demo shows the count and the first ten matches" {
  shown = List.filled_by(10, i => "\n  U+6C3{i} CJK UNIFIED IDEOGRAPH-6C3{i}")
  expect answer(symbolnames.build(some_characters()), "6c3 cjk") == "16 matches" + shown.join("")
}
