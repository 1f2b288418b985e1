test "the demo answers in both directions" {
  names = symbolnames.build(some_characters())
  expect look_up(names, "U+e5") == "U+00E5 LATIN SMALL LETTER A WITH RING ABOVE"
  expect look_up(names, "cjk unified ideograph 6c34") == "U+6C34 CJK UNIFIED IDEOGRAPH-6C34"
  expect look_up(names, "U+62") is none and look_up(names, "snowmen") is none
}
