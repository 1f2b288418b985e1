# symbolnames
This Stet package keeps the long names of numbered symbols, such as Unicode's characters or a program's functions, in a small table. It's meant for symbol pickers and debuggers, which carry tens of thousands of them. You can look up a name by its number, look up a number by its name, or search the names by a few typed words.

The table stores each word once, and stores a series such as `handler0` to `handler49999` as a formula. So 138,000 of Unicode's names, which are 3.6 MB of text, take 0.52 MB. Every name still comes back exactly as you gave it.

## Getting started
In your own project, run `stet add PATH/TO/THIS/FOLDER local/symbolnames`. Then put this program in src/main.stet, and run it with `stet run`:

```stet
import local/symbolnames { Symbol }

fn main() {
  names = symbolnames.build([
    Symbol { number: 0xe5, name: "SMALL LETTER A WITH RING ABOVE" },
    Symbol { number: 0x2011, name: "NON-BREAKING HYPHEN" },
  ])

  Console.print(names.name_of(0xe5) else "no name")
  if names.loose_number_of("nonbreaking hyphen") is some(number) { Console.print(number.hex(4)) }

  page = names.search("a ring", skip: 0, limit: 50)
  Console.print("{page.count} found")
  for symbol in page.symbols { Console.print(symbol.name) }
}
```

It prints:

```
SMALL LETTER A WITH RING ABOVE
2011
1 found
SMALL LETTER A WITH RING ABOVE
```

For a longer example, demo/main.stet is a tiny symbol picker. In this folder, build it with `stet build demo/main.stet -o tmp/demo`, and try `tmp/demo "a ring" cjk U+6C34`. It shows each search's count and its first ten matches.

## Building a table
`symbolnames.build(symbols)` takes any u64 numbers and any names, in any order. The table never changes once it's built. Its `size` is how many symbols it has, `series_count()` is how many series it found, and `byte_size()` is how many bytes it takes on the heap.

The call fails, and gives you both symbols, in two cases:
- **Two symbols have the same number.** A number has just one name, so choose among an address's aliases before you build.
- **Two names are the same after ignoring case, spaces and hyphens.** To find such clashes before you build, compare each name's `symbolnames.loose_key(name)`, which is the name without those.

**If two names clash, rename one of them.** If you leave it out instead, a loose lookup of it finds the other. Unicode 14's own list has six such pairs, including TIBETAN LETTER A (0xf68) and TIBETAN LETTER -A (0xf60). Without the first of those, a loose lookup of TIBETAN LETTER A gives 0xf60.

## Looking up names and numbers
| Call | What it does |
|-|-|
| `name_of(number)` | Returns the name exactly as it was given, or none. |
| `append_name(number, edit text)` | Adds the name to a text of yours, and says whether there was one. |
| `number_of(name)` | Returns the number of exactly that name, or none. |
| `loose_number_of(name)` | Returns the number of the name that's the same apart from case, spaces and hyphens, or none. |

Case is ignored by Unicode's simple folding. So É matches é, but STRASSE doesn't find Straße, and IŞIK doesn't find ışık. Accents count, and text isn't normalized, so `café` with a combining accent doesn't find `café` with é.

### Underscores
A loose lookup takes identifiers, so `names.loose_number_of("non_breaking_hyphen")` gives 0x2011. If no name matches the text as it's typed, it's tried again with a space for each inner underscore.
- An underscore is inner if something other than underscores, spaces and hyphens comes both before it and after it. The others still count, so `_init_array` finds `_init array`, but `_exit` doesn't find `exit`.
- They stand for spaces all together, so `read_file_now` doesn't find `read_file now`. A typed space never stands for an underscore.
- A name's own underscores count, so `_start` and `start` can share a table, and so can `read_file` and `readFile`. Each then leads to its own number, since a text is tried as it's typed first.

The second try about doubles a lookup's time. A text with no underscore never needs one.

## Searching
`search(query, skip, limit)` returns a page of matches. Its `symbols` are at most `limit` of them, after the first `skip`, each with its number and its exact name. Its `count` is how many there are in all. Any text is a query, and a search never fails. A page with a limit of 0, or one past the end, is empty and still has the count.

A search splits the query into terms, and looks for the names that they all fit:
- **Words.** A name's words are its runs of letters, marks and numbers, in any script. A new one also starts where a capital follows a small letter. So `io::readFile` has three, and `handler12` has one.
- **Terms.** A query's terms are its runs of the same characters, but capitals don't split them. They may come in any order, and two may fit in the same place. Punctuation is in no term, so `operator<<` finds `operator++` too.
- **Fitting.** A term fits a name that begins with it from the start of one of its words, ignoring case, spaces and hyphens. So `readf` fits `io::readFile` and `read file`, but not `read_file`, and `ing` doesn't fit `RING`. It fits whole if it also ends where a word ends.

The matches come in three groups. Each is in number order, and a symbol is only in the first that takes it.
1. The symbol that `loose_number_of(query)` finds.
2. Names that every term fits whole.
3. Names that every term fits, and names that loosely begin with the whole query.

So `ring` gives RING, then RING ABOVE, and then RINGED PLANET, and `ring_above` puts RING ABOVE first. A query with no terms, such as `_`, matches only the names that loosely begin with it. One that's empty, or all spaces and hyphens, lists the whole table in number order. The members of a series are searched like any other names.

## Shipping a table
To ship just the table and not the names, build it in a constant, which is worked out when your program is compiled. For example, put this list in src/names.txt, where each line is a hexadecimal number, a semicolon and a name:

```
E5;LATIN SMALL LETTER A WITH RING ABOVE
2011;NON-BREAKING HYPHEN
2603;SNOWMAN
```

Then put this program beside it, in src/main.stet:

```stet
import local/symbolnames { Symbol }

const list: Str = embed "names.txt"

fn parse(line: Str) -> Symbol? {
  (number, name) = line.cut(';')
  Symbol { number: try number.bytes.parse_digits_u64(16), name: try name }
}

fn symbols() -> List<Symbol> { list.lines().map(line => parse(line) else panic("a bad line")) }

const names = symbolnames.build(symbols()) catch e { panic("{e}") }

fn main() {
  Console.print("{names.size} names")
  if names.loose_number_of("snowman") is some(number) { Console.print(number.hex(4)) }
}
```

It prints:

```
3 names
2603
```

**A large list doesn't fit.** Stet gives one constant a billion steps, and reading the list counts toward them. All 138,546 of Unicode's names fit. How many others do depends on their length, and on whether they're in series:

| List | Names that fit | Names that don't |
|-|-:|-:|
| Made-up functions, 35 bytes each | 100,000 | 120,000 |
| Russian names, 110 bytes each and in no series | 40,000 | 50,000 |
| Handlers, from `handler0` on at uneven addresses | 400,000 | 500,000 |

test/constants.py repeats the measurements. Well below the limit, the compiler already notes that the constant "is slow to work out", which does no harm. Past it, your program doesn't compile:

```
error: const-not-computable: Can't compute the constant `names` because it takes more than a billion steps, which is the limit for one constant, in code that it calls.
```

With a larger list, do one of these:
- **Build it when your program starts,** by calling `symbolnames.build(symbols())` in `main`. That has no limit, and takes about 0.4 s for 300,000 functions. But you then ship the names, in the program or in a file that it reads.
- **Split it among several constants,** such as one for each library, since each gets its own billion steps. You then have to try each table in a lookup and join their searches yourself, and a clash between two tables isn't refused.

## What's proved, and what's tested
Stet proves the following for any symbols, of the packed table itself and its series. Two texts are *loosely the same* if they have the same `loose_key`.
- Every name comes back exactly as it was given, from `name_of` and `append_name`. Any other number finds nothing, and `append_name` then leaves your text alone.
- `number_of` leads from each name to its own number, and finds nothing for any other text.
- `loose_number_of` finds the name that's loosely the same as the text. If there's none, it finds the one that's loosely the same once the text's inner underscores are spaces. Otherwise it finds nothing.
- Adding or dropping an ASCII space or hyphen leaves a text loosely the same, and so does changing a letter's case, such as é to É. Adding, dropping or replacing any other character doesn't.
- In a table with no underscores, you can type underscores for any of a name's spaces and hyphens, as long as the name has neither at its start or end.
- In a loose lookup, an underscore at the start or the end always counts, and a typed space never stands for one.
- A series is stored so that it gives each member's name and number, and no others, however the numbers are spaced.
- `build` fails if two symbols have the same number or loosely the same name, and for no other reason.
- A search counts every symbol that matches and no other. Its pages join up to list each match once, with its exact name, in the order given under Searching. How a name is stored changes nothing.
- Typing a whole name puts it first, unless it's all spaces and hyphens. Typing any start of a name, as it's spelled, finds it. An empty query lists the whole table in number order.
- A search treats case as a loose lookup does. But a query's spaces and hyphens matter, since they split it into terms: `above` finds RING ABOVE, and `a bove` doesn't.
- Neither `build`, a lookup nor a search can panic or run forever, unless memory runs out. It's up to you to keep `skip` and `limit` at 0 or more, and your call panics if either is negative.

The claims are in symbolnames.stet and proved.stet. src/loose.stet says what they mean by an inner underscore, and src/matching.stet by words, terms and fitting.

**Where the proofs stop.** They rely on what Stet's own libraries claim of their sorts, maps, hashes and text. "Case" means the `unicode` module's simple folding, and letters, marks and numbers are that module's categories. The proofs say nothing of size or speed, so a table that shared no words and noticed no series would pass them.

**These things are only tested:**
- A table is much smaller than its names, on the lists under Size and speed and on some smaller ones.
- `byte_size()` counts everything. It's compared with what a copy of the table takes on the heap.
- Words are shared in any script, and the commonest get the shortest codes.
- Far numbers and wide gaps cost little.
- Each of Unicode's names is found when it's typed with underscores. The proof covers any names like them, and the test runs the real ones.
- A search of Unicode's names takes under 15 ms in a native build, on about a dozen queries that include the slowest that were found.
- A long series with text after its counter is searched at least as fast as its names in reverse order, which are no series.
- Series are noticed however they're spaced and however long their counters are, and `series_count()` counts each once.
- A refusal names the first clash in number order, and its message gives both symbols.

The tests also compare the package with a plain list on generated symbols and series, and check every lookup and some searches for the lists under Size and speed. Some indexes and sums are still checked at run time, though the proofs show that those checks can't fail in `build`, a lookup or a search.

A program that uses the package proves some of its claims again. That adds a minute or two to the program's first `stet prove` or release.

## Size and speed
All the times in this file are for a native build. A web page's can be several times slower.

| Names | Count | Text | Table | Build | `name_of` | `loose_number_of` |
|-|-:|-:|-:|-:|-:|-:|
| Unicode 14, as Python lists it | 138,546 | 3,603 KB | 521 KB | 70 ms | 0.25 µs | 0.6 µs |
| Without unified ideographs and Hangul syllables | 34,521 | 893 KB | 357 KB | 25 ms | 0.2 µs | 0.4 µs |
| Made-up functions at scattered addresses | 300,000 | 10,500 KB | 5,056 KB | 400 ms | 0.5 µs | 0.9 µs |
| Made-up kernel functions, and one symbol at 0 | 100,001 | 2,600 KB | 1,092 KB | 70 ms | 0.2 µs | 0.3 µs |
| `handler0` to `handler49999` at uneven addresses | 50,000 | 589 KB | 85 KB | 12 ms | 0.2 µs | 0.15 µs |

The lists of Unicode's names leave out one name of each pair that clashes. The lookups were timed in random order, on a shared server. test/full_size.py repeats the measurements, and bench/main.stet takes a list of your own.

A name that shares no words costs more than its text, by about seven bytes for one word and five for each further one, so a table of short, unrelated names is larger than they are. Words that run together, as in `strncpy` or in Chinese, count as one. Listed numbers cost more if many of their gaps are wide, up to about eight bytes each. The handlers above take 358 KB at random 64-bit numbers.

### The cost of a search
A search has no index, so it adds nothing to a table. It reads all the coded names and formulas once, for all its terms together. Its time therefore depends on the table's size and on how many members its series have, and hardly on the query or on where the page starts. The text around a counter isn't read again for each member, so a long series is searched faster than the same names in no series. These times are for the count and a page of 50:

| Names | Query | Matches | Time |
|-|-|-:|-:|
| Unicode's 138,546 | `a ring` | 42 | 4 ms |
| | empty | 138,546 | 5 ms |
| | `c` | 104,811 | 6 ms |
| | `a b c` and so on to `t` | 0 | 6 ms |
| 300,000 made-up functions | `kernel a` | 34,036 | 35 ms |
| 100,001 made-up kernel functions | `read lock` | 14,670 | 8 ms |
| 50,000 handlers | `handler123` | 111 | 0.5 ms |
| 50,000 handlers with C++ parameters | `string handler123` | 111 | 0.3 ms |

No query of up to 40 characters was found that's slower on Unicode's names than these. test/full_size_search.py and test/series_search.py repeat the measurements, and bench/search.stet takes a list and queries of your own. If a query's terms have over 64 characters in all, the names that match 64 of them are spelled out and checked one by one, which is ten to a hundred times slower for each. While it runs, a search takes about 100 KB, and a few dozen bytes for each name. It frees all of that before it returns.

### How it stays small
- **Words.** A stored word ends after spaces or punctuation, or where a capital follows a small letter, in any script. Each is stored once. The commonest have one-byte codes, and most others take two.
- **Series.** Eight or more neighbors in number order, whose names differ only by a decimal or hexadecimal counter that goes up by one, are stored as a formula, however their numbers are spaced. The counter may have any number of digits, and where it gains one, a new series starts. A counter is written in ASCII, and only one in a name may change. Counters in other scripts, those that count down or skip, and series that take turns with other names, aren't noticed.
- **A series' numbers.** Wherever eight or more are evenly spaced, just their step is stored. The others are listed, in about two bytes each if they're a few hundred apart. Where a counter carries past its last fifteen digits, the two sides are stored apart, though they count as one series.
- **Far numbers.** Numbers and offsets are packed in as many bits as most of them need, and the rest are kept aside. So a number that's far from the others costs little, in a series too.
- **Wide gaps.** These are kept aside as well, and the numbers are packed as if they were closed. Each of up to ten costs at most 500 bytes, and usually under 100, however many symbols lie on either side, in a series or not. A gap of any width also cuts a run of consecutive numbers or an evenly spaced series in two. That only costs more if the series' name has hundreds of words, or if the table's other gaps happen to fall at every sixteenth entry, which made them free.
- **From a number.** Runs of numbers give a name's position, and sampled offsets lead to its codes.
- **From a name.** A bit-packed ordering, by hash and then by loose key, leads to one or two candidates. They're compared as coded words, and no keys are stored. Series are then tried once for each shape that they have, which is a kind of counter, its width and the length of what follows it. The shapes with the most names are tried first, but a table with thousands of shapes is slow.

## Working on the package
The public calls are in symbolnames.stet, and their workings are in src/. NOTES.md lists the rules that must always hold, and AGENTS.md says where each kind of test goes. A change has to pass `stet prove --thorough` and then `stet test --thorough --scripts`.
