# Reviews

## 2027-01-07, at 8f28a5e
I found no wrong name, number or search result, and one small bug in which series are noticed.

**What I tried.**
- 99,000 lookups and searches on 600 generated tables, against a model written from README.md. They
  had odd text (NUL, CR, marks, title case, letters whose case changes their length, outer
  underscores), numbers up to 2^64 - 1, wide counters, and the largest `skip` and `limit`.
- Every character's key against Python's case folding, and clashes in and out of series.
- Sizes with far numbers and mixed spacing, a series of five million, a million other names, and a
  name of 21 MB. Each was built within two seconds.
- 509 queries of up to 40 characters on Unicode's names. The slowest took 10 ms.
- README.md's example in a new project, and a release with all of Unicode's names in a constant.

### Bug: a counter that carries into its sixteenth digit breaks a series
- **Input.** Numbers 0 to 7, named `id 1999999999999996` to `id 2000000000000003`. The same goes for
  `sub_0ffffffffffffffc` to `sub_1000000000000003`.
- **Right answer.** `series_count()` is 1. By rule 7 in NOTES.md, eight neighbors whose counter goes
  up by one are a series, and this counter gains no digit. Neither that nor README.md limits its width.
- **What it did.** It gave 0, and the first table took 403 bytes. With one 9 and one 0 fewer, it gives
  1 and takes 264. The sixteen names from `id 1999999999999992` give 2. The names still come back
  right, so the harm is small.

### For the owner to decide
1. **A large table can't be built in a constant,** which is the only way given to ship one without
   its names. `stet build` stops with `const-not-computable` (over a billion steps) for the first
   150,000 of README.md's 300,000 made-up functions, and for 50,000 C++ names of about 140 bytes.
   Unicode's names work, and so do 100,000 of those functions. README.md mentions no limit.
2. **Leaving out one of two clashing names gives its lookups the other's number.** Unicode's own list
   is refused, as the spec asks. With the six names left out as test/lists.py does it, a loose
   lookup of `TIBETAN LETTER A` (U+0F68) gives U+0F60, and `HANGUL JUNGSEONG O-E` (U+1180) gives
   U+116C. Should the notes advise renaming, and not leaving out?
3. **A long query can cost more than the "ten times" in README.md.** Among 50,000 C++ names with a
   long common start, pasting one of 548 characters took 0.8 to 1.3 s, and `std` took 46 to 76 ms.
   On Unicode's names, a query of every start of `cjkunifiedideograph`, `unifiedideograph` and
   `ideograph` took 0.5 s or more, which is a hundred times the usual.
4. **Numbered names that aren't a series can take more room than their text.** 50,000 names such as
   `sub_401A3C`, each at the address that it spells, are 513 KB of text and 856 KB of table.
5. **Text that looks the same may find nothing.** `café` typed with a combining accent doesn't find
   `café`, in a lookup or a search. Nor does `STRASSE` look up `Straße`, or `IŞIK` `ışık`.
6. **A match can come and go as an identifier is typed.** `snow_ma` finds nothing, though `snow ma`
   and `snow_man` find SNOWMAN. The ticket asks for this.
7. **On the open question in NOTES.md.** In a table with both `read_file` and `readFile`, `READ_FILE`
   finds the first, but `read__file` finds the second.
