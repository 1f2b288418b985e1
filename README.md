# symbolnames
A small table of long names for numbered symbols, which looks up either the name or the number. 138,000 of Unicode's character names are 3.6 MB of text, and their table is 0.52 MB.

Add the package with `stet add PATH/TO/THIS/FOLDER local/symbolnames`, and then:

```stet
import local/symbolnames { Symbol }

fn main() {
  names = symbolnames.build([
    Symbol { number: 0xe5, name: "SMALL LETTER A WITH RING ABOVE" },
    Symbol { number: 0x2011, name: "NON-BREAKING HYPHEN" },
  ])

  Console.print(names.name_of(0xe5) else "no name")  // SMALL LETTER A WITH RING ABOVE
  if names.loose_number_of("nonbreaking hyphen") is some(number) {
    Console.print(number.hex(4))  // 2011
  }
}
```

| Call | What it does |
|-|-|
| `build(symbols)` | Builds a table from any u64 numbers and any names, in any order. It fails with both symbols if two have the same number, or the same name after ignoring case, spaces and hyphens. |
| `name_of(number)` | Returns the name exactly as it was given, or none. |
| `append_name(number, edit text)` | Adds the name to a text of yours, and says whether there was one. |
| `number_of(name)` | Returns the number of exactly that name, or none. |
| `loose_number_of(name)` | The same, ignoring case, spaces and hyphens. |
| `size`, `series_count()`, `byte_size()` | Count the table's symbols, its series and its bytes on the heap. |
| `loose_key(name)` | Returns what a loose lookup compares, so that you can weed out clashes before you build. |

To ship just the table and not the names, build it in a constant, which is worked out when your program is compiled:

```stet
const names = symbolnames.build([Symbol { number: 1, name: "ONE" }]) catch e { panic("{e}") }
```

demo/main.stet is a tiny symbol picker. Build it with `stet build demo/main.stet -o tmp/demo`, and try `tmp/demo snow-man U+6C34`.

## How it stays small
- **Words.** Each word is stored once. The commonest have one-byte codes, and most others take two.
- **Series.** Eight or more neighbors with evenly spaced numbers, whose names differ only by a decimal or hexadecimal counter that goes up by one, are stored as a formula. Where the counter gains a digit, a new series starts.
- **From a number.** Runs of numbers give a name's position, and sampled offsets lead to its codes.
- **From a name.** A bit-packed ordering, by hash and then by loose key, leads to one or two candidates. They're compared as coded words, and no keys are stored.

| Names | Count | Text | Table | Build | `name_of` | `loose_number_of` |
|-|-:|-:|-:|-:|-:|-:|
| Unicode 14, as Python lists it | 138,546 | 3,603 KB | 523 KB | 70 ms | 0.25 µs | 0.6 µs |
| Without unified ideographs and Hangul syllables | 34,521 | 893 KB | 358 KB | 25 ms | 0.2 µs | 0.4 µs |
| Made-up functions at scattered addresses | 300,000 | 10,500 KB | 5,200 KB | 400 ms | 0.5 µs | 0.9 µs |

Six pairs of Unicode's names differ only by a hyphen, so the lists leave out one of each. The lookups were timed in random order, on a shared server. test/full_size.py repeats the measurements, and bench/main.stet takes a list of your own.

## What's proved, and what's tested
- **Checked each time a table is built:** a series' formula is compared with the name and number of each member, and the series ends at the first that differs. It's proved that the search returns no series without that check, and none that overlap. Writing a counter's digits, and storing a formula and reading it back, are only tested.
- **Proved:** the two bit tricks in a loose comparison, which lower the case of eight bytes at once and find their spaces, hyphens and non-ASCII bytes, are right for all bytes.
- **Tested:** everything else, including that names come back exactly, that lookups find the right symbol or none, that just the clashes are refused, and the table's size. The tests compare the package with a plain list on generated symbols and series, and check every answer for the lists above.
- Indexes and arithmetic that the compiler can't prove safe are checked at run time.
