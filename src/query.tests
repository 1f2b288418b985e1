import random
import ./plain

fn fit(query: Str, name: Str) -> Fit { Query(query).fit_slowly(name.char_list()) }

test "a word starts after punctuation, and where a capital follows a small letter" {
  expect fit(each("io", "read", "FILE"), "io::readFile") == :whole
  expect fit("12", "handler12") == :miss and fit("server", "HTTPServer") == :miss
  expect fit("b", "a1B") == :miss and fit("b", "a\u{301}B") == :miss and fit("ǆ", "aǅ") == :miss
  expect fit("да", "нетДа") == :whole and fit("rain", "sun☀rain") == :whole
}

test "a term runs on across spaces, hyphens and capitals, but not other punctuation" {
  expect fit("readfile", each("io::readFile", "to read - file")) == :whole
  expect fit("readf", "to read file") == :partial
  expect fit("readFile", each("read_file", "read\u{2011}file", "read\tfile")) == :miss
}

test "terms come in any order, and two may fit in the same place" {
  expect fit("above ring ring", "RING ABOVE") == :whole
  expect fit("ring ri", "A RING") == :partial and fit("ring", "RINGED RING") == :whole
}

test "a name that loosely begins with the query matches, whatever its terms" {
  expect fit("ri ng ab", "RING ABOVE") == :partial and fit("ri ng", "A RING") == :miss
  expect fit("_", "_start") == :partial and fit("_", "a_b") == :miss
  expect fit(each("", " - "), each("", "a")) == :partial
}

test "a name fits as the plain rules say" (seed: u64) {
  var rng = random.new(seed)
  for _ in 0..50 {
    name = plain.draw_name(12, edit rng)
    query = plain.draw_query(name, edit rng)
    expect plain.group(name, query) == match fit(query, name) {
      :whole => 2
      :partial => 3
      :miss => none
    }
  }
}
