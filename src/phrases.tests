import random
import sim
import ./plain
import ./query { Query }

test split_words {
  "SMALL A "          => ["SMALL ", "A "]
  "LEFT-TO  RIGHT "   => ["LEFT-", "TO  ", "RIGHT "]
  "_std::readFile() " => ["_", "std::", "read", "File() "]
  "café é "           => ["café ", "é "]
  "étéÉté «Да» "      => ["été", "Été «", "Да» "]
  "ア・イ\u{3000}ウ " => ["ア・", "イ\u{3000}", "ウ "]
  "SUN ☀ हिंदी "       => ["SUN ", "☀ ", "हिंदी "]
  " "                 => [" "]
}

test "every text comes back, after what the caller already had" (texts: List<Text>) {
  phrases = Phrases(texts.map(text => text[..]))
  for index, text in texts {
    var out = "é "
    phrases.append(index, edit out)
    expect out == "é {text}"
  }
}

test "a coded text compares as the text and its key would" (texts: List<List<plain.Part>>) {
  spelled = texts.first_items(12).map(plain.spell)
  phrases = Phrases(spelled.map(text => text[..]))
  keys = spelled.map(text => plain.key(text))
  for index, own in keys {
    for text in spelled {
      expect phrases.is_spelled(index, text) == (text == spelled[index])
    }

    for key in keys {
      expected: Order = if own == key {
        :same
      } else if own.bytes.less(key) {
        :before
      } else {
        :after
      }

      expect loose.with_key(key, wanted => phrases.compare(index, wanted)) == expected
    }
  }
}

test "a common word is stored once and takes one byte, even if it's met last" {
  rare = List.filled_by(1000, i => "w{i}")
  phrases = Phrases(rare.map(text => text[..]) + ["RING ABOVE RING", "RING"])
  expect phrases.words.starts_with("RING w0 ") and phrases.words.find_all_bytes("RING") == [0]
  (start, end) = phrases.code_starts.span(1001)
  expect phrases.codes[start..end] == [0]
}

test "a text comes back on either side of the stack buffer's size" {
  for size in 220..280 {
    texts = [
      "x".repeat(size),
      "{"é ".repeat(size / 3)}{"x".repeat(size % 3)}",
      "{"ab ".repeat(70)}{"x".repeat(size - 210)}",
    ]
    phrases = Phrases(texts.map(text => text[..]))
    for index, text in texts {
      var out = ""
      phrases.append(index, edit out)
      expect out == text
    }
  }
}

test "no room is kept that byte_size wouldn't count" {
  texts = List.filled_by(100, i => "word {i}")
  var phrases = Phrases(texts.map(text => text[..]))

  // A push only allocates if its list is full.
  expect sim.bytes_allocated(() => phrases.words.push(0)) > 0
  expect sim.bytes_allocated(() => phrases.codes.push(0)) > 0
}

// Word i is used uses[i] times, all in text i.
fn phrases_with(uses: [Int]) -> Phrases {
  texts = List.filled_by(uses.size, i => List.filled(uses[i], "w{i}").join(" "))
  Phrases(texts.map(text => text[..]))
}

fn code_size(phrases: Phrases, text: Int, uses: [Int]) -> Int {
  (start, end) = phrases.code_starts.span(text)
  (end - start) / uses[text]
}

test "no word has a longer code than a rarer one, however common both are" {
  // The commonest words are met last, and there are too many for all to have one-byte codes.
  uses = List.filled_by(300, i => 1 + i)
  phrases = phrases_with(uses)
  by_uses = List.filled_by(uses.size, i => (-uses[i], code_size(phrases, i, uses))).sorted()
  sizes = by_uses.map(word => word.1)
  expect sizes.is_sorted() and sizes.first() == 1 and sizes.last() == 2
}

test "the vocabulary starts with the commonest word" (counts: List<u16>) {
  uses = counts.first_items(8).map(count => 1 + Int(count % 1000))
  phrases = phrases_with(uses)
  by_rank = phrases.words[..phrases.words.size - copy_size].words().map(word => {
    uses[word[1..].parse_digits(10) else panic("each word is w and a number")]
  })

  expect by_rank == uses.sorted().reversed()
}

test "the codes take the fewest bytes that the words' uses allow" {
  // Each one-byte code that's given up makes room for 256 two-byte ones. With 252, there's room for
  // all the rare words. With 253 there isn't, but only 107 rare words then need a third byte, which
  // costs less than a second byte at each use of a common one.
  uses = List.filled(747, 1) + List.filled(253, 120)
  expect phrases_with(uses).code_starts.get(uses.size) == 253 * 120 + 747 * 2 + 107
}

test "coded texts match as the texts would, whether their words are common or rare" (seed: u64) {
  var rng = random.new(seed)

  // The first text uses each of its words so often that some or all of the others' are rare.
  common = List.filled_by(remembered_words - rng.below(10), i => "w{i} ").join("").repeat(8)
  texts = List.filled_by(30, _ => plain.draw_name(10, edit rng))
  phrases = Phrases([common[..]] + texts.map(text => text[..]))
  for text in texts.first_items(4) {
    query = Query(plain.draw_query(text, edit rng))
    expect phrases.fits(Scanner(query))[1..]
      == texts.map(other => query.fit_slowly(other.char_list()))
  }
}
