// Tests when an underscore stands for a space, in a loose lookup and in a search.

import symbolnames { Page, Table }
import ./helpers {
  handlers, ideographs, letter_table, numbers_of, search, series_of, symbol, table_of,
}

fn identifiers() -> Table {
  table_of(["exit", "io::readFile", "Élan vital", "_init array"])
}

test "in a loose lookup, inner underscores stand for spaces" {
  names = letter_table()
  for text in ["latin_small_letter_a", "LATIN_SMALL_LETTER_A", "Latin small__letter_-_a"] {
    expect names.loose_number_of(text) == 0x61
  }

  expect names.loose_number_of("non_breaking_hyphen") == 0x2011
  expect names.loose_number_of("snow_man") == 0x2603
  expect names.loose_number_of(each("latin_small_letter", "latin.small.letter.a")) is none
}

test "in an exact lookup they don't" {
  expect letter_table().number_of(each("LATIN_SMALL_LETTER_A", "SNOW_MAN")) is none
}

test "an underscore is inner beside punctuation and in any script" {
  names = identifiers()
  expect names.loose_number_of(each("io::read_file", "io::_read_file")) == 2
  expect names.loose_number_of("éLAN_VITAL") == 3 and names.loose_number_of("_init_array") == 4
  for text in ["io_read_file", "init_array", "__init_array"] {
    expect names.loose_number_of(text) is none
  }
}

test "underscores at the start or the end count, even behind spaces and hyphens" {
  expect identifiers().loose_number_of(each("_exit", "exit_", "- _exit", "exit_ -", "_")) is none
  expect table_of(["", "__"]).loose_number_of(each("_", "___", "_ _ _")) is none
}

test "inner underscores stand for spaces all together, and a space never stands for one" {
  names = table_of(["read_file now"])
  expect names.loose_number_of("READ_FILE-NOW") == 1
  expect names.loose_number_of(each("read_file_now", "read file now", "read__file now")) is none
}

test "names that differ only by underscores share a table, and each leads to its own number" {
  names = table_of(["readFile", "read_file", "read__file"])
  expect names.loose_number_of("read file") == 1
  expect names.loose_number_of(each("read_file", "READ _ FILE")) == 2
  expect names.loose_number_of("read__file") == 3
  expect names.loose_number_of(each("read___file", "re_ad_file")) == 1
  expect search(names, "read_file") == [2, 1, 3]
}

test "such names lead to their own numbers when either is in a series, or both are" {
  (joined, split) = (each(1, 10), each(1, 10))
  symbols = series_of(joined, 0, 1, i => "pin{i}") + series_of(split, 100, 1, i => "pin_{i}")
  names = symbolnames.build(symbols)
  expect names.series_count() == joined / 10 + split / 10
  for given in symbols { expect names.loose_number_of(given.name) == given.number }
  expect search(names, "pin_0") == [100]
}

test "a search puts first what the loose lookup finds, and counts it" {
  names = letter_table()
  expect search(names, "ring_above") == [0x2da, 0xc5, 0xe5, 0x16f]
  rest = names.search("ring_above", 1, 50)
  expect numbers_of(rest) == [0xc5, 0xe5, 0x16f] and rest.count == 4
  expect search(names, "snow_man") == [0x2603] and search(names, "snow_ma") == []
}

test "underscores stand for spaces in a series' names, and in its counter" {
  names = symbolnames.build(ideographs(20_992))
  expect names.loose_number_of("cjk_unified_ideograph_6c34") == 0x6c34
  expect names.loose_number_of("CJK_UNIFIED_IDEOGRAPH_6C_34") == 0x6c34
  expect names.loose_number_of("cjk_unified_ideograph_a000") is none
  expect names.loose_number_of("cjk_unified_ideograph_6c34_") is none
}

test "a member of an uneven series is looked up and searched for with an underscore" {
  names = symbolnames.build(handlers())
  expect names.loose_number_of("handler_123") == 0x408ba0
  expect names.loose_number_of("handler_0123") is none
  expect names.search("handler_123", 0, 50)
    == Page { symbols: [symbol(0x408ba0, "handler123")], count: 1 }
}

test "a text of a million underscores is looked up like a short one" {
  many = "_".repeat(1_000_000)
  expect letter_table().loose_number_of("snow{many}man") == 0x2603
  expect letter_table().loose_number_of(each(many, "{many}snowman", "snowman{many}")) is none
}
