import sim
import ./plain

test split_words {
  "SMALL A "          => ["SMALL ", "A "]
  "LEFT-TO  RIGHT "   => ["LEFT-", "TO  ", "RIGHT "]
  "_std::readFile() " => ["_", "std::", "read", "File() "]
  "café é "           => ["café ", "é "]
  " "                 => [" "]
}

test "every text comes back, after what the caller already had" (texts: List<Text>) {
  phrases = Phrases(texts.map(text => text[..]))
  for index, text in texts {
    var out = "é "
    phrases.append(index, edit out)
    expect out == "é {text}"
  }
}

test "a coded text compares as the text and its key would" (texts: List<List<plain.Part>>) {
  spelled = texts.first_items(12).map(plain.spell)
  phrases = Phrases(spelled.map(text => text[..]))
  keys = spelled.map(text => plain.key(text))
  for index, own in keys {
    for text in spelled {
      expect phrases.equals(index, text) == (text == spelled[index])
    }

    for key in keys {
      expected: Order = if own == key {
        :same
      } else if own.bytes.less(key) {
        :before
      } else {
        :after
      }

      expect loose.with_key(key, wanted => phrases.compare(index, wanted)) == expected
    }
  }
}

test "a common word is stored once and takes one byte, even if it's met last" {
  rare = List.filled_by(1000, i => "w{i}")
  phrases = Phrases(rare.map(text => text[..]) + ["RING ABOVE RING", "RING"])
  expect phrases.words.starts_with("RING w0 ") and phrases.words.find_all_bytes("RING") == [0]
  (start, end) = phrases.code_starts.span(1001)
  expect phrases.codes[start..end] == [0]
}

test "a text comes back on either side of the stack buffer's size" {
  for size in 220..280 {
    texts = [
      "x".repeat(size),
      "{"é ".repeat(size / 3)}{"x".repeat(size % 3)}",
      "{"ab ".repeat(70)}{"x".repeat(size - 210)}",
    ]
    phrases = Phrases(texts.map(text => text[..]))
    for index, text in texts {
      var out = ""
      phrases.append(index, edit out)
      expect out == text
    }
  }
}

test "no room is kept that byte_size wouldn't count" {
  texts = List.filled_by(100, i => "word {i}")
  var phrases = Phrases(texts.map(text => text[..]))

  // A push only allocates if its list is full.
  expect sim.bytes_allocated(() => phrases.words.push(0)) > 0
  expect sim.bytes_allocated(() => phrases.codes.push(0)) > 0
}
