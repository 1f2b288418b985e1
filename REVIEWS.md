# Reviews

## 2027-01-07, at 8f28a5e
I found no wrong name, number or search result, and one small bug in which series are noticed.

**What I tried.**
- 99,000 lookups and searches on 600 generated tables, against a model written from README.md. They
  had odd text (NUL, CR, marks, title case, letters whose case changes their length, outer
  underscores), numbers up to 2^64 - 1, wide counters, and the largest `skip` and `limit`.
- Every character's key against Python's case folding, and clashes in and out of series.
- Sizes with far numbers and mixed spacing, a series of five million, a million other names, and a
  name of 21 MB. Each was built within two seconds.
- 509 queries of up to 40 characters on Unicode's names. The slowest took 10 ms.
- README.md's example in a new project, and a release with all of Unicode's names in a constant.

### Bug: a counter that carries into its sixteenth digit breaks a series
- **Input.** Numbers 0 to 7, named `id 1999999999999996` to `id 2000000000000003`. The same goes for
  `sub_0ffffffffffffffc` to `sub_1000000000000003`.
- **Right answer.** `series_count()` is 1. By rule 7 in NOTES.md, eight neighbors whose counter goes
  up by one are a series, and this counter gains no digit. Neither that nor README.md limits its width.
- **What it did.** It gave 0, and the first table took 403 bytes. With one 9 and one 0 fewer, it gives
  1 and takes 264. The sixteen names from `id 1999999999999992` give 2. The names still come back
  right, so the harm is small.

### For the owner to decide
1. **A large table can't be built in a constant,** which is the only way given to ship one without
   its names. `stet build` stops with `const-not-computable` (over a billion steps) for the first
   150,000 of README.md's 300,000 made-up functions, and for 50,000 C++ names of about 140 bytes.
   Unicode's names work, and so do 100,000 of those functions. README.md mentions no limit.
2. **Leaving out one of two clashing names gives its lookups the other's number.** Unicode's own list
   is refused, as the spec asks. With the six names left out as test/lists.py does it, a loose
   lookup of `TIBETAN LETTER A` (U+0F68) gives U+0F60, and `HANGUL JUNGSEONG O-E` (U+1180) gives
   U+116C. Should the notes advise renaming, and not leaving out?
3. **A long query can cost more than the "ten times" in README.md.** Among 50,000 C++ names with a
   long common start, pasting one of 548 characters took 0.8 to 1.3 s, and `std` took 46 to 76 ms.
   On Unicode's names, a query of every start of `cjkunifiedideograph`, `unifiedideograph` and
   `ideograph` took 0.5 s or more, which is a hundred times the usual.
4. **Numbered names that aren't a series can take more room than their text.** 50,000 names such as
   `sub_401A3C`, each at the address that it spells, are 513 KB of text and 856 KB of table.
5. **Text that looks the same may find nothing.** `café` typed with a combining accent doesn't find
   `café`, in a lookup or a search. Nor does `STRASSE` look up `Straße`, or `IŞIK` `ışık`.
6. **A match can come and go as an identifier is typed.** `snow_ma` finds nothing, though `snow ma`
   and `snow_man` find SNOWMAN. The ticket asks for this.
7. **On the open question in NOTES.md.** In a table with both `read_file` and `readFile`, `READ_FILE`
   finds the first, but `read__file` finds the second.

## 2027-01-07, at ce0443e
A second review, of what the first left out. I found no wrong name, number or search result. I found
one bug in the benchmark, and three costs that are higher than README.md says.

**What I tried.**
- Real lists through bench/: the exports of six C and C++ libraries, and HTML's entities.
- Every Unicode name both ways, in a constant and in a table built at run time, as JavaScript and as
  Wasm. The constant also worked natively, in a user's own test, and in a web page. The list of
  names wasn't in the program or the page.
- 4,000 planted runs with counters of up to 14 digits, carries, and digits or hex letters beside the
  counter. `series_count()` gave just the 3,438 that had eight or more members.
- Memory. Each further Unicode table added about its `byte_size()`, and 900 searches kept nothing.
- 240 queries bred to be slow on Unicode's names. The slowest took 7.5 ms.
- Two clusters of addresses, partly even series, names in Cyrillic, and odd arguments to the demo.

### Bug: the benchmark calls a right answer wrong
- **Input.** bench/main.stet, which README.md offers for a list of your own, on the two lines
  `1;gpio_1` and `2;GPIO10`. The same goes for `1;log_` and `2;log0`.
- **Right answer.** It prints its timings and exits with 0, as it does with `GPIO11` for `GPIO10`.
  The list is allowed, and the table is right: by rule 13, `gpio_10` finds GPIO10.
- **What it did.** It printed `error: WrongAnswer { symbol: Symbol { number: 1, name: "gpio_1" } }`
  and no timings, and exited with 1. A user would conclude that the package is broken.

### Bug: a series is slow to search if text follows its counter
- **Input.** Search for `zzz` among 50,000 names, with i from 0 as the number. Each is `handler<i>`
  and then `(std::__cxx11::basic_string<char, std::char_traits<char>, std::allocator<char> > const&)`.
- **Right answer.** About the 0.45 ms that plain `handler<i>` takes. README.md says that a search
  reads the formulas once, so that its time depends on the table's size, and that's 564 bytes.
- **What it did.** It took 17 ms. The same names in reverse order, which are no series and take
  1.6 MB, took 7 ms. With `<i> зарегистрированный обработчик прерываний сетевой карты` it's 32 ms
  against 3 ms, and a search for the first three words among 138,546 of those took 150 ms.

### Bug: one wide gap can cost far more than 250 bytes
- **Input.** `handler0` to `handler49999` as in test/lists.py, but with 0xffffffff81000000 in place
  of 0x401000 from `handler25000` on, as for a program and its kernel.
- **Right answer.** About 85,450 bytes. The list takes 85,204 without the gap, and README.md says
  that "each of a few wide gaps costs up to about 250 bytes".
- **What it did.** It took 100,567, which is 18% more, or 93,926 with 0x7f0000000000. Splitting the
  100,000 kernel functions that way cost 30,469 bytes. A hundred far numbers cost only 160, so
  rule 8 held.

### Bug: a name that shares no words can cost more than README.md says
- **Input.** 20,000 names, each of six random words of eight small letters, numbered from 0.
- **Right answer.** "Five to fifteen bytes more than its text" for each name, by README.md.
- **What it did.** It took 28 more for each. Ten words took 49 more, and base64 of 32 bytes 29 more.

### For the owner to decide
1. **Does rule 12 cover a picker in a web page?** Built as JavaScript, as a page is, each search of
   Unicode's names took at least 33 to 50 ms in Node, where the rule says 15. Wasm took 5 to 7 ms.
   Neither the rule nor README.md says which builds its times are for.
2. **A debugger's real lists are refused, and weeding them loses many names.** The spec and rule 5
   ask for this. libc's 2,987 exports have only 2,326 addresses, and a table has no aliases. Of
   libstdc++'s 5,934 demangled exports, 4,906 can stay. HTML's 252 entities drop to 188, since
   `Alpha` and `alpha` clash. libc's table is also larger than its text, at 41 KB for 29 KB.
3. **A search can't pick out a C++ operator or destructor,** since punctuation is in no term. In
   libstdc++, `operator<<` gives all 305 operators, with `operator++` first, though only 68 names
   have it. `~basic_string` gives 955 matches for four destructors.
4. **Is a counter in another script's digits a counter?** Rule 7 doesn't say. `آية 1000` to
   `آية 8999` take 265 bytes, but with Arabic-Indic digits they're no series and take 128 KB, which
   is more than their text. Full-width digits aren't noticed either. Nor is a counter that comes
   twice, as in `irq1000_handler1000`, and README.md lists none of these limits.
