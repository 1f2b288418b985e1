part of phrases

spec fn are_words(words: [[u8]]) -> Bool {
  every word in words { word.size > 0 and is_utf8(word) }
}

spec fn are_counts(counts: [Int], total: Int) -> Bool {
  counts.sum() == total and every count in counts { 0 <= count <= total }
}

spec fn joined(words: [[u8]]) -> [u8] { words.flat_map(word => word) }

spec fn spelled(words: [[u8]], ids: [Int]) -> [u8] { ids.flat_map(id => words.get(id) else []) }

// The words that have these ids make up the text.
spec fn spells(words: [[u8]], ids: [Int], text: [u8]) -> Bool {
  opaque
  (every id in ids { 0 <= id < words.size }) and spelled(words, ids) == text
}

spec fn coded(scheme: Scheme, ranks: [Int]) -> [u8] { ranks.flat_map(rank => scheme.code(rank)) }

spec fn ranks_of(ids: [Int], rank_of: [Size]) -> List<Int> {
  ids.map(id => Int(rank_of.get(id) else 0))
}

spec fn part_of(ids: [Int], starts: [Int], i: Int) -> [Int] {
  if 0 <= i < starts.size - 1 and 0 <= starts[i] <= starts[i + 1] <= ids.size {
    ids[starts[i]..starts[i + 1]]
  } else {
    []
  }
}

spec fn Numbered.ids_of(self, text: Int) -> [Int] { part_of(@used_ids, @text_starts, text) }

// The bytes are the pieces end to end, and then some spare ones.
spec fn is_laid_out(bytes: [u8], starts: [u64], pieces: [[u8]], spare: Int) -> Bool {
  opaque
  starts.size == pieces.size + 1
    and starts[pieces.size] + spare == bytes.size
    and every i, piece in pieces {
      starts[i] <= starts[i + 1] <= bytes.size - spare
        and starts[i + 1] <= bytes.size
        and bytes[starts[i]..starts[i + 1]] == piece
    }
}

proof fn spells_pieces(words: [[u8]], ids: [Int], pieces: [[u8]]) {
  require ids.size == pieces.size, every k, id in ids { words.get(id) == pieces[k] }
  claim spells(words, ids, joined(pieces))

  flat_map_same(ids, id => words.get(id) else [], pieces, word => word)
}

proof fn same_spelling(
  words: [[u8]],
  ids: [Int],
  other_words: [[u8]],
  other_ids: [Int],
  text: [u8],
) {
  require spells(words, ids, text), ids.size == other_ids.size
  require every k, id in ids {
    if 0 <= id < words.size { other_words.get(other_ids[k]) == words[id] }
  }

  claim spells(other_words, other_ids, text)

  flat_map_same(ids, id => words.get(id) else [], other_ids, id => other_words.get(id) else [])
}

// The codes from `at` to `end` are those of these ranks.
spec fn Phrases.has_codes(self, at: Int, end: Int, ranks: [Int]) -> Bool {
  opaque
  0 <= at <= end < @codes.size
    and @codes[at..end] == coded(@scheme, ranks)
    and every rank in ranks { 0 <= rank < @vocabulary.size }
}

proof fn starts_text(phrases: Phrases, index: Int) {
  spec starts = phrases.code_starts.numbers

  require 0 <= index < starts.size - 1

  claim index < phrases.texts.size and starts[index] < starts[index + 1]
  claim phrases.has_codes(starts[index], starts[index + 1], phrases.ranks[index])
  claim spelled(phrases.vocabulary, phrases.ranks[index]) == phrases.texts[index] + " "

  prove phrases.has_codes(starts[index], starts[index + 1], phrases.ranks[index])
}

// What a reader finds next: either the end, or the first rank's code and then the others'.
proof fn takes_word(phrases: Phrases, at: Int, end: Int, ranks: [Int]) {
  require phrases.has_codes(at, end, ranks)
  claim 0 <= at <= end < phrases.codes.size and (at == end) == ranks.is_empty()
  claim if at == end { spelled(phrases.vocabulary, ranks) == [] }
  claim if at < end {
    code = phrases.scheme.code(ranks[0])
    phrases.vocabulary.get(ranks[0]) is some(word)
      and word.size > 0
      and is_utf8(word)
      and appears_at(phrases.codes, code, at)
      and phrases.has_codes(at + code.size, end, ranks[1..])
      and spelled(phrases.vocabulary, ranks) == word + spelled(phrases.vocabulary, ranks[1..])
  }

  if ranks.size > 0 { prove ranks == [ranks[0]] + ranks[1..] }
}

spec fn are_true(readings: [Reading], vocabulary: [[u8]], scanner: Scanner) -> Bool {
  readings.size <= vocabulary.size
    and every rank, reading in readings { scanner.is_reading_of(reading, vocabulary[rank]) }
}
