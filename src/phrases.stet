// A list of texts, each stored as codes for words from one shared vocabulary.
//
// A word keeps the spaces or punctuation that follow it, so a text is just its words end to end,
// however oddly it's spaced. Each text gets one more space before it's split, and loses it when
// it's read. That lets a word at the end of one text share a code with the same word inside
// another.

part proofs/phrases

import unicode
import ./codes { Scheme }
import ./loose { Order, Wanted, key_of }
import ./query { Fit }
import ./sampled { Sampled }
import ./scanner as scanning { Reading, Scan, Scanner }

// Words are copied this many bytes at a time, into a buffer that's large enough for most texts.
const copy_size = 16
const buffer_size = 256
const spare_bytes = max(copy_size, loose.padding)

pub type Phrases {
  // The vocabulary, with the commonest word first and padding at the end.
  words: List<u8>,
  word_starts: Sampled,
  scheme: Scheme,
  codes: List<u8>,
  code_starts: Sampled,

  // What those stand for: each text, each rank's word, and the ranks of each text's words.
  pub readonly texts: ProofOnly<List<List<u8>>>,
  vocabulary: ProofOnly<List<List<u8>>>,
  ranks: ProofOnly<List<List<Int>>>,
}
  claim are_words(@vocabulary)
  claim is_laid_out(@words, @word_starts.numbers, @vocabulary, spare_bytes)
  claim @ranks.size == @texts.size
  claim is_laid_out(@codes, @code_starts.numbers, @ranks.map(ranks => coded(@scheme, ranks)), 1)
  claim every i, text in @texts { is_utf8(text) and spells(@vocabulary, @ranks[i], text + " ") }

pub fn Phrases.new(texts: [Str]) -> Phrases {
  claim result.texts == texts

  spaced = texts.map(text => "{text} ")
  numbered = number_words(spaced)
  (ranked, rank_of) = rank_words(numbered.uses)
  (words, word_starts) = join_words(ranked.map(id => numbered.words[id]))
  uses = ranked.map(id => numbered.uses[id])
  prove uses == ranked.map(id => numbered.uses.get(id) else 0)
  scheme = Scheme.best_for(uses)
  (codes, code_starts) = code_texts(numbered, rank_of, scheme)

  spec vocabulary: List<List<u8>> = ranked.map(id => numbered.words[id].bytes)
  spec ranks = range_list(0, texts.size).map(i => ranks_of(numbered.ids_of(i), rank_of))
  prove every i in 0..texts.size { spells(vocabulary, ranks[i], texts[i] + " ") } by {
    same_spelling(numbered.words, numbered.ids_of(i), vocabulary, ranks[i], spaced[i])
  }

  Phrases {
    words,
    word_starts,
    scheme,
    codes,
    code_starts,
    texts: proof_only(texts),
    vocabulary: proof_only(vocabulary),
    ranks: proof_only(ranks),
  }
}

// Texts as the ids of their words. `words` and `uses` have an item for each id.
data Numbered { words: List<Str>, uses: List<Int>, used_ids: List<Int>, text_starts: List<Int> }

// Words are numbered as they're met, so that each use of one is hashed only once.
fn number_words(texts: [Text]) -> Numbered {
  proved require every text in texts { text.size > 0 }
  claim result.uses.size == result.words.size and are_words(result.words)
  claim result.text_starts.size == texts.size + 1 and result.text_starts.is_sorted()
  claim every start in result.text_starts { 0 <= start <= result.used_ids.size }
  claim are_counts(result.uses, result.used_ids.size)
  claim never panics
  claim every i, text in texts { spells(result.words, result.ids_of(i), text) }

  var ids = Map<Str, Int>(), words = List<Str>(), uses = List<Int>()
  var used_ids = List<Int>(), text_starts: List<Int> = [0]
  for done, text in texts {
    invariant uses.size == words.size and are_words(words)
    invariant are_counts(uses, used_ids.size) and text_starts.is_sorted()
    invariant every word, id in ids { 0 <= id < words.size and words[id] == word }
    invariant text_starts.size == done + 1 and text_starts[done] == used_ids.size
    invariant every start in text_starts { 0 <= start <= used_ids.size }
    invariant every i in 0..done { spells(words, part_of(used_ids, text_starts, i), texts[i]) }

    spec (old_words, old_ids, old_starts) = (words, used_ids, text_starts)
    pieces = split_words(text)
    for at, word in pieces {
      invariant uses.size == words.size and are_words(words)
      invariant are_counts(uses, used_ids.size)
      invariant every known, id in ids { 0 <= id < words.size and words[id] == known }
      invariant old_words.is_prefix_of(words) and old_ids.is_prefix_of(used_ids)
      invariant used_ids.size == old_ids.size + at
      invariant every k in 0..at { words.get(used_ids[old_ids.size + k]) == pieces[k] }

      id = ids.get_or_insert(word, words.size)
      if id == words.size {
        words.push(word)
        uses.push(0)
      }

      uses[id] += 1
      used_ids.push(id)
    }

    text_starts.push(used_ids.size)
    proof spells_pieces(words, part_of(used_ids, text_starts, done), pieces)
    prove every i in 0..done { spells(words, part_of(used_ids, text_starts, i), texts[i]) } by {
      earlier = part_of(old_ids, old_starts, i)
      prove part_of(used_ids, text_starts, i) == earlier
      same_spelling(old_words, earlier, words, earlier, texts[i])
    }
  }

  Numbered { words, uses, used_ids, text_starts }
}

// Returns the ids with the commonest first, and each id's place in that order.
fn rank_words(uses: [Int]) -> (List<Int>, List<Size>) {
  proved require every count in uses { count >= 0 }
  claim never panics
  claim result.0.map(id => uses.get(id) else 0).sum() == uses.sum()
  claim result.0.size == uses.size and result.1.size == uses.size
  claim every id in result.0 { 0 <= id < uses.size }
  claim every id, rank in result.1 { result.0.get(rank) == id }

  var ranked = List.filled_by(uses.size, id => id)
  spec unranked = ranked
  ranked.sort_by_int(id => -uses[id])
  proof permutation_sum(ranked, unranked, id => uses.get(id) else 0)
  prove every id in 0..uses.size { ranked.has(id) } by { prove unranked[id] == id }

  var rank_of = List.filled(uses.size, Size(0))
  for rank, id in ranked {
    invariant every earlier in 0..rank { ranked.get(rank_of[ranked[earlier]]) == ranked[earlier] }

    rank_of[id] = rank
  }

  (ranked, rank_of)
}

fn join_words(vocabulary: [Str]) -> (List<u8>, Sampled) {
  claim is_laid_out(result.0, result.1.numbers, vocabulary, spare_bytes)

  var words = List<u8>(), starts: List<u64> = [0]
  for rank, word in vocabulary {
    invariant is_laid_out(words, starts, vocabulary[..rank], 0)

    words.extend(word)
    starts.push(u64(words.size))
  }

  words.grow_by(spare_bytes, 0)
  words.shrink_to_fit()
  (words, Sampled(starts))
}

fn code_texts(numbered: Numbered, rank_of: [Size], scheme: Scheme) -> (List<u8>, Sampled) {
  spec count = numbered.text_starts.size - 1
  spec pieces = range_list(0, count).map(i => coded(scheme, ranks_of(numbered.ids_of(i), rank_of)))

  proved require count >= 0 and numbered.text_starts.is_sorted()
  proved require every start in numbered.text_starts { 0 <= start <= numbered.used_ids.size }
  proved require every i in 0..count {
    every id in numbered.ids_of(i) { 0 <= id < rank_of.size }
  }

  claim never panics
  claim is_laid_out(result.0, result.1.numbers, pieces, 1)

  var codes = List<u8>(), starts: List<u64> = [0]
  for text in 0..numbered.text_starts.size - 1 {
    invariant is_laid_out(codes, starts, pieces[..text], 0)

    spec before = codes
    ids = numbered.used_ids[numbered.text_starts[text]..numbered.text_starts[text + 1]]
    for at, id in ids {
      invariant codes == before + coded(scheme, ranks_of(ids[..at], rank_of))

      scheme.put(rank_of[id], edit codes)
    }

    starts.push(u64(codes.size))
  }

  codes.push(0)  // Scheme.read looks one byte ahead.
  codes.shrink_to_fit()
  (codes, Sampled(starts))
}

// What a character means for where stored words end. A search's words follow other rules, in
// query.stet.
type Role = separator | small | capital | other

// Symbols outside ASCII, such as emoji, aren't separators. They're often unique to one name, and
// would keep the word before them from being shared.
inline fn role_of(char: Char) -> Role {
  match char {
    'a'..='z' => :small
    'A'..='Z' => :capital
    '0'..='9' => :other
    '\u{0}'..='\u{7f}' => :separator
    else => role_of_category(unicode.category(char))
  }
}

table role_of_category(category: unicode.Category) -> Role {
  :lowercase_letter                          => :small
  :uppercase_letter or :titlecase_letter     => :capital
  :space_separator or :line_separator or :paragraph_separator => :separator
  :connector_punctuation or :dash_punctuation or :other_punctuation => :separator
  :open_punctuation or :close_punctuation    => :separator
  :initial_punctuation or :final_punctuation => :separator
  :control or :format                        => :separator
  else                                       => :other
}

// A word ends after a run of separators, or where a capital follows a small letter, as in readFile.
fn split_words(text: Str) -> List<Str> {
  claim joined(result) == text
  claim if text.size > 0 { are_words(result) }

  var words = List<Str>(), start = 0, at = 0, previous = Role.other
  for char in text.chars {
    invariant 0 <= at <= text.size and text.bytes[at..] == _rest and text.is_boundary(start)
    invariant start < at or (start == 0 and at == 0 and previous == :other)

    // The words so far spell all that's before `start`.
    invariant joined(words) == text.bytes[..start] and are_words(words)

    next = role_of(char)
    if (previous == :separator and next != :separator)
        or (previous == :small and next == :capital) {
      words.push(text[start..at])
      start = at
    }

    previous = next
    at += char.utf8_size()
  }

  words.push(text[start..])
  words
}

// Returns the span of the word whose code starts at `at`, and moves `at` to the next code.
inline fn Phrases.next_word(self, edit at: Int) -> (Int, Int) {
  proved require at + 1 < @codes.size
  proved require any rank in 0..@vocabulary.size { appears_at(@codes, @scheme.code(rank), at) }
  claim never panics
  claim every rank, word in @vocabulary {
    if appears_at(@codes, @scheme.code(rank), old at) {
      at == old at + @scheme.code(rank).size
        and 0 <= result.0 <= result.1 <= @words.size - spare_bytes
        and @words[result.0..result.1] == word
    }
  }

  @word_starts.span(@scheme.read(@codes, edit at))
}

pub fn Phrases.append(self, index: Int, edit out: Text) {
  require 0 <= index < @size()
  claim never panics
  claim terminates
  claim out == old out + @texts[index]

  (start, end) = @code_starts.span(index)
  var buffer = [u8(0); buffer_size + copy_size], size = 0, at = start
  spec var rest = @ranks[index]
  proof starts_text(self, index)
  while at < end {
    invariant @has_codes(at, end, rest) and 0 <= size <= buffer_size
    invariant buffer[..size] + spelled(@vocabulary, rest) == @texts[index] + " "

    proof takes_word(self, at, end, rest)
    (word_start, word_end) = @next_word(edit at)
    word_size = word_end - word_start
    if size + word_size > buffer_size { return @append_long(index, edit out) }

    spec before = buffer[..size]

    // Copying too much is faster than copying just enough, and the next word overwrites the excess.
    for done in 0..word_size by copy_size {
      invariant buffer[..size] == before
      invariant every i in 0..min(done, word_size) { buffer[size + i] == @words[word_start + i] }

      buffer[size + done..][..copy_size].copy_from(@words[word_start + done..][..copy_size])
    }

    size += word_size
    prove buffer[..size] == before + @vocabulary[rest[0]]
    spec rest = rest[1..]
  }

  proof takes_word(self, at, end, rest)
  out.add(as_text(buffer[..size - 1]))
}

// Adds a text that's too long for the buffer, a word at a time. The last word goes without the
// space that was added to the text.
fn Phrases.append_long(self, index: Int, edit out: Text) {
  require 0 <= index < @size()
  claim never panics
  claim terminates
  claim out == old out + @texts[index]

  (start, end) = @code_starts.span(index)
  var at = start
  spec var rest = @ranks[index]
  proof starts_text(self, index)
  loop {
    invariant at < end and @has_codes(at, end, rest)
    invariant out + spelled(@vocabulary, rest) == old out + @texts[index] + " "

    proof takes_word(self, at, end, rest)
    (word_start, word_end) = @next_word(edit at)
    spec rest = rest[1..]
    proof takes_word(self, at, end, rest)
    if at == end { return out.add(as_text(@words[word_start..word_end - 1])) }
    out.add(as_text(@words[word_start..word_end]))
  }
}

inline fn as_text(words: [u8]) -> Str { words.utf8() else panic("words are whole characters") }

// Says whether a text is spelled exactly like this, without decoding it into a buffer.
pub fn Phrases.is_spelled(self, index: Int, text: Str) -> Bool {
  require 0 <= index < @size()
  claim never panics
  claim terminates
  claim result == (text == @texts[index])

  (start, end) = @code_starts.span(index)
  var at = start, rest = text.bytes
  spec var ranks = @ranks[index]
  proof starts_text(self, index)
  loop {
    invariant at < end and @has_codes(at, end, ranks)
    invariant (text == @texts[index]) == (rest + " " == spelled(@vocabulary, ranks))
    invariant spelled(@vocabulary, ranks).last() == ' '

    proof takes_word(self, at, end, ranks)
    (word_start, word_end) = @next_word(edit at)
    spec ranks = ranks[1..]
    proof takes_word(self, at, end, ranks)
    if at == end { return rest == @words[word_start..word_end - 1] }
    rest = rest.strip_prefix(@words[word_start..word_end]) else return false
  }
}

// Compares a text's loose key with `key`, a word at a time, and stops at the first difference.
pub fn Phrases.compare(self, index: Int, key: Wanted) -> Order {
  require 0 <= index < @size()
  claim never panics
  claim terminates
  claim result == loose.key_order(key_of(@texts[index]), key.bytes())

  (start, end) = @code_starts.span(index)
  var at = start, matched = 0
  spec var rest = @ranks[index]
  proof {
    starts_text(self, index)
    loose.keys_join(@texts[index], [' '])
    loose.key_of_ascii(' ')
  }

  while at < end {
    invariant @has_codes(at, end, rest) and 0 <= matched <= key.size
    invariant key.bytes()[..matched] + key_of(spelled(@vocabulary, rest)) == key_of(@texts[index])

    proof {
      takes_word(self, at, end, rest)
      word = @vocabulary[rest[0]]
      later = spelled(@vocabulary, rest[1..])
      loose.keys_join(word, later)
      loose.piece_decides(key.bytes(), matched, key_of(word), key_of(later))
    }

    (word_start, word_end) = @next_word(edit at)
    order = key.compare_piece(@words, word_start, word_end, edit matched)
    if order != :same { return order }
    spec rest = rest[1..]
  }

  proof {
    takes_word(self, at, end, rest)
    prove key_of(@texts[index]) == key.bytes()[..matched] by { unfold key_of([]) }
    less_past(key_of(@texts[index]), key.bytes(), matched)
  }

  if matched == key.size { :same } else { :before }
}

// Neighbors tend to share their first words, and most words leave a scan as it was. So a common
// word usually meets a scan that it has just met, and needn't be read again.
const remembered_words = 1024

// Returns how well each text matches a query.
pub fn Phrases.fits(self, scanner: Scanner) -> List<Fit> {
  claim never panics
  claim terminates
  claim result.size == @texts.size and every i, fit in result { fit == scanner.fit_of(@texts[i]) }

  var readings = List.filled_by(min(@word_starts.size() - 1, remembered_words), rank => {
    scanner.reading(Scan(), @word(rank))
  })

  var fits = List<Fit>()
  for index in 0..@size() {
    // What's remembered is always what reading the word again would give.
    invariant are_true(readings, @vocabulary, scanner)

    proof scanning.last_space_is_ignored(scanner, @texts[index])
    fits.push(scanner.fit(@scan(index, scanner, edit readings)))
  }

  fits
}

// The scan takes in the space that was added to the text, which changes no match.
inline fn Phrases.scan(self, index: Int, scanner: Scanner, edit readings: List<Reading>) -> Scan {
  proved require 0 <= index < @texts.size and are_true(readings, @vocabulary, scanner)
  claim never panics
  claim terminates
  claim are_true(readings, @vocabulary, scanner)
  claim result == scanner.after_text(Scan(), @texts[index] + " ")

  (start, end) = @code_starts.span(index)
  var at = start, scan = Scan()
  spec var rest = @ranks[index]
  proof starts_text(self, index)
  while at < end {
    invariant @has_codes(at, end, rest) and are_true(readings, @vocabulary, scanner)
    invariant scanner.after_text(scan, spelled(@vocabulary, rest))
      == scanner.after_text(Scan(), @texts[index] + " ")

    proof {
      takes_word(self, at, end, rest)
      scanning.reads_on(scanner, scan, @vocabulary[rest[0]], spelled(@vocabulary, rest[1..]))
    }

    rank = @scheme.read(@codes, edit at)
    prove rank == rest[0]
    scan = scanner.read_again(scan, edit readings, rank, () => @word(rank))
    spec rest = rest[1..]
  }

  proof {
    takes_word(self, at, end, rest)
    scanning.reads_nothing(scanner, scan)
  }

  scan
}

inline fn Phrases.word(self, rank: Int) -> Str {
  proved require 0 <= rank < @vocabulary.size
  claim never panics
  claim result == @vocabulary[rank]

  (start, end) = @word_starts.span(rank)
  as_text(@words[start..end])
}

pub inline fn Phrases.size(self) -> Int {
  claim result == @texts.size

  @code_starts.size() - 1
}

pub fn Phrases.byte_size(self) -> Int {
  @words.size + @word_starts.byte_size() + @codes.size + @code_starts.byte_size()
}
