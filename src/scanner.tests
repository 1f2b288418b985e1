import random
import ./plain

fn scanned(query: Str, name: Str) -> Fit {
  scanner = Scanner(Query(query))
  scanner.fit(scanner.read(Scan(), name))
}

test "a scan agrees with the query, or at least misses no match if it's too long" (seed: u64) {
  var rng = random.new(seed)
  for _ in 0..50 {
    name = plain.draw_name([12, 150][rng.below(2)], edit rng)
    text = plain.draw_query(name, edit rng)
    fit = Query(text).fit_slowly(name.char_list())
    if Scanner(Query(text)).is_exact {
      expect scanned(text, name) == fit
    } else {
      expect fit == :miss or scanned(text, name) != :miss
    }
  }
}

test "a term doesn't run on from the one that's laid before it" {
  expect scanned("ab c", "x abc") == :miss and scanned("ab c", "x ab c") == :whole
}

test "a scan is exact for up to 64 letters" {
  (a, b) = ("a".repeat(32), "b".repeat(32))
  expect Scanner(Query("{a} {b} {a}")).is_exact
  expect scanned("{a} {b}", "{b}_{a}") == :whole and scanned("{a} {b}", "{b}b_{a}") == :partial
  expect scanned("{a} {b}", "{b[1..]}_{a}") == :miss
  expect not Scanner(Query(each("{a} {b}b", "{a} {b} c"))).is_exact
}
