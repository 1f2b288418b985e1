import ./plain

test split_words {
  "SMALL A "          => ["SMALL ", "A "]
  "LEFT-TO  RIGHT "   => ["LEFT-", "TO  ", "RIGHT "]
  "_std::readFile() " => ["_", "std::", "read", "File() "]
  "café é "           => ["café ", "é "]
  " "                 => [" "]
}

test "every text comes back, after what the caller already had" (texts: List<Text>) {
  phrases = Phrases(texts.map(text => text[..]))
  for index, text in texts {
    var out = "é "
    phrases.append(index, edit out)
    expect out == "é {text}"
  }
}

test "a coded text compares as its key would" (texts: List<List<plain.Part>>) {
  spelled = texts.first_items(12).map(plain.spell)
  phrases = Phrases(spelled.map(text => text[..]))
  keys = spelled.map(text => plain.key(text))
  for index, own in keys {
    for key in keys {
      expected: Order = if own == key {
        :same
      } else if own.bytes.less(key) {
        :before
      } else {
        :after
      }

      expect loose.with_key(key, wanted => phrases.compare(index, wanted)) == expected
    }
  }
}

test "a common word is stored once and takes one byte, even if it's met last" {
  rare = List.filled_by(1000, i => "w{i}")
  phrases = Phrases(rare.map(text => text[..]) + ["RING ABOVE RING", "RING"])
  expect phrases.words.starts_with("RING w0 ") and phrases.words.count("RING") == 1
  expect phrases.codes[phrases.codes.size - 1] == 0
  (start, end) = phrases.code_starts.span(1001)
  expect end - start == 1
}
