# Notes

## Open questions
- Should rule 8's 500 bytes also cover the cut that a gap of any width makes in a run or an evenly
  spaced series? It does on README.md's lists, but not in two cases. The second part of a series
  stores its words' codes again, which is over 500 bytes for a name of hundreds of words. And the
  cut shifts later entries by one place or more, so other gaps that fell exactly on samples, and
  were free, then cost up to about 24 bytes each. I held only the gap's width to 500 bytes there.

## Rules that must always hold
1. Every name comes back exactly as I gave it.
2. A name leads to its own number, whatever I do to its spaces and hyphens, and whichever letters I
   swap for ones that are the same under Unicode's simple case folding.
3. A number or a name that I never gave finds nothing, unless it's one of my names as rule 2 or
   rule 13 lets me type it.
4. A formula stands in for a series only if it reproduces every member.
5. A table is refused if two names are the same apart from case, spaces and hyphens, or if a number
   is given twice, and for no other reason.
6. The table is much smaller than the names in it, when they share words or form series. The limit
   is a series at random 64-bit numbers, which may cost what those numbers need.
7. Eight or more neighbors in number order, whose names differ only by a counter that goes up by
   one, are a series however their numbers are spaced, and however many digits the counter has,
   decimal or hexadecimal. A new series starts where the counter gains a digit. A counter is written
   in ASCII, and only one in a name may change. Others needn't be noticed.
8. A few numbers that are far from the rest cost next to nothing, wherever they fall, and in a
   series too. Each of up to ten wide gaps costs at most 500 bytes, however many symbols lie on
   either side, in a series or not.
9. A search finds every symbol that matches and no other, each once and in order, so its pages join
   up with nothing missed or repeated. First comes what a loose lookup finds, then names that every
   term fits whole, and then names that every term fits or that loosely begin with the query. Each
   group is in number order.
10. How a name is stored, in a series or not, never changes what a search finds.
11. Any text is a query. A search never fails, and keeps no memory once it has returned.
12. On Unicode's names, the count and any page of 50 come back within 15 ms, for any query of up to
    40 characters, in a native build.
13. In a loose lookup, a text's inner underscores stand for spaces, all together, unless the text
    finds a name as it's typed (rule 2). Those at its start or end still count, and a space never
    stands for an underscore. So each of Unicode's names leads to its own number when it's typed
    with underscores for its spaces and hyphens.
14. Rule 13 adds nothing to a table, and a text with no underscore is only looked up once, so it's as
    fast as it would be without that rule.
15. A program can be built and released with all 138,546 of Unicode's names in a constant, and each
    list that README.md says will fit in one does.
16. For a query of up to 40 characters, a long series with text after its counter is searched at
    least as fast as the same names in reverse order, which are no series.
17. The benchmark prints its timings and exits with 0 for any list that the package accepts, and
    fails on an answer that's really wrong.

## Other rules
- No hyphen counts. Unicode 14's own list has six pairs such as TIBETAN LETTER A and TIBETAN LETTER
  -A, and they're refused, so a caller has to rename one name of each, as README.md advises, or
  leave it out.
- Only U+0020 is a space, only U+002D is a hyphen, and only U+005F is an underscore. Tabs, U+00A0
  and other dashes count, so a typed hyphen doesn't match U+2011. A name's own underscores count
  too, so `_start` and `start` can share a table, and so can `read_file` and `readFile`.
- Case is ignored by Unicode's simple folding: É matches é, but ß doesn't match ss, so Maße and Masse
  can share a table. Accents count, and text isn't normalized.
- `series_count()` counts a series once, even if its numbers are evenly spaced in some places and not
  in others.
- A name may be empty, or be all spaces and hyphens. All such names are loosely the same, so a table
  has at most one.
- A query that's empty, or all spaces and hyphens, lists the table in plain number order. A name
  that's empty, or all spaces and hyphens, doesn't move to the front.
- Only a capital (Lu) after a small letter (Ll) splits a run of letters. A title-case letter such as
  ǅ doesn't, and nor does a capital after a digit or a combining mark.
