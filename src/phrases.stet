// A list of texts, each stored as codes for words from one shared vocabulary.
//
// A word keeps the spaces or punctuation that follow it, so a text is just its words end to end,
// however oddly it's spaced. Each text gets one more space before it's split, and loses it when
// it's read. That lets a word at the end of one text share a code with the same word inside
// another.

import ./codes { Scheme }
import ./loose { Order, Wanted }
import ./sampled { Sampled }

// Words are copied this many bytes at a time, into a buffer that's large enough for most texts.
const copy_size = 16
const buffer_size = 256

pub type Phrases {
  // The vocabulary, with the commonest word first and padding at the end.
  words: List<u8>,
  word_starts: Sampled,
  scheme: Scheme,
  codes: List<u8>,
  code_starts: Sampled,
}

pub fn Phrases.new(texts: [Str]) -> Phrases {
  spaced = texts.map(text => "{text} ")

  // Words are numbered as they're met, so that each use of one is hashed only once.
  var ids = Map<Str, Int>(), uses = List<Int>(), used_ids = List<Int>(), text_ends = List<Int>()
  for text in spaced {
    for word in split_words(text) {
      id = ids.get_or_insert(word, uses.size)
      if id == uses.size { uses.push(0) }
      uses[id] += 1
      used_ids.push(id)
    }

    text_ends.push(used_ids.size)
  }

  var ranked = ids.entry_list()
  ranked.sort_by_int(entry => -uses[entry.value])
  var words = List<u8>(), word_starts: List<u64> = [0], rank_of = List.filled(uses.size, 0)
  for rank, entry in ranked {
    rank_of[entry.value] = rank
    words.extend(entry.key)
    word_starts.push(u64(words.size))
  }

  scheme = Scheme.best_for(ranked.map(entry => uses[entry.value]))
  var codes = List<u8>(), code_starts: List<u64> = [0], start = 0
  for end in text_ends {
    for id in used_ids[start..end] { scheme.put(rank_of[id], edit codes) }
    code_starts.push(u64(codes.size))
    start = end
  }

  words.grow_by(max(copy_size, loose.padding), 0)
  codes.push(0)  // Scheme.read looks one byte ahead.
  words.shrink_to_fit()
  codes.shrink_to_fit()
  Phrases {
    words,
    word_starts: Sampled(word_starts),
    scheme,
    codes,
    code_starts: Sampled(code_starts),
  }
}

const separators = ascii_set_where(c => c is not 'a'..='z' | 'A'..='Z' | '0'..='9')

// A word ends after a run of separators, or where a capital follows a small letter, as in readFile.
fn split_words(text: Str) -> List<Str> {
  var words = List<Str>(), start = 0
  for at in 1..text.size {
    (previous, next) = (text[at - 1], text[at])
    if (separators.has(previous) and not separators.has(next))
        or (previous is 'a'..='z' and next is 'A'..='Z') {
      words.push(text[start..at])
      start = at
    }
  }

  words.push(text[start..])
  words
}

// Returns the span of the word whose code starts at `at`, and moves `at` to the next code.
inline fn Phrases.next_word(self, edit at: Int) -> (Int, Int) {
  @word_starts.span(@scheme.read(@codes, edit at))
}

pub fn Phrases.append(self, index: Int, edit out: Text) {
  (start, end) = @code_starts.span(index)
  var buffer = [u8(0); buffer_size + copy_size], size = 0, at = start
  while at < end {
    (word_start, word_end) = @next_word(edit at)
    word_size = word_end - word_start
    if size + word_size > buffer_size { return @append_long(start, end, edit out) }

    // Copying too much is faster than copying just enough, and the next word overwrites the excess.
    for done in 0..word_size by copy_size {
      buffer[size + done..][..copy_size].copy_from(@words[word_start + done..][..copy_size])
    }

    size += word_size
  }

  out.add(as_text(buffer[..size - 1]))
}

fn Phrases.append_long(self, start: Int, end: Int, edit out: Text) {
  var at = start
  while at < end {
    (word_start, word_end) = @next_word(edit at)
    out.add(as_text(@words[word_start..word_end]))
  }

  out.truncate(out.size - 1)
}

inline fn as_text(words: [u8]) -> Str { words.utf8() else panic("words are whole characters") }

// Says whether a text is spelled exactly like this, without decoding it into a buffer.
pub fn Phrases.equals(self, index: Int, text: Str) -> Bool {
  (start, end) = @code_starts.span(index)
  var at = start, rest = text.bytes
  loop {
    (word_start, word_end) = @next_word(edit at)
    if at == end { return rest == @words[word_start..word_end - 1] }
    rest = rest.strip_prefix(@words[word_start..word_end]) else return false
  }
}

// Compares a text's loose key with `key`, a word at a time, and stops at the first difference.
pub fn Phrases.compare(self, index: Int, key: Wanted) -> Order {
  (start, end) = @code_starts.span(index)
  var at = start, matched = 0
  while at < end {
    (word_start, word_end) = @next_word(edit at)
    order = key.compare_piece(@words, word_start, word_end, edit matched)
    if order != :same { return order }
  }

  if matched == key.size { :same } else { :before }
}

pub fn Phrases.byte_size(self) -> Int {
  @words.size + @word_starts.byte_size() + @codes.size + @code_starts.byte_size()
}
