# Notes

## Rules that must always hold
1. Every name comes back exactly as I gave it.
2. A lookup finds my symbols and nothing else. In a loose one, a name leads to its own number,
   whatever I do to its spaces and hyphens, and whichever letters I swap for ones that are the same
   under Unicode's simple case folding. If a text finds nothing that way, its inner underscores
   stand for spaces, all together. Those at its start or end still count, and a space never stands
   for an underscore. So each of Unicode's names leads to its own number when it's typed with
   underscores for its spaces and hyphens.
3. A table is refused if two names are the same apart from case, spaces and hyphens, or if a number
   is given twice, and for no other reason.
4. Eight or more neighbors in number order, whose names differ only by a counter that goes up by
   one, are a series however their numbers are spaced, and however many digits the counter has,
   decimal or hexadecimal. A new series starts where the counter gains a digit. A counter is written
   in ASCII, and only one in a name may change. Others needn't be noticed. A formula stands in for a
   series only if it reproduces every member.
5. The table is much smaller than the names in it, when they share words or form series. The limit
   is a series at random 64-bit numbers, which may cost what those numbers need.
6. A few numbers that are far from the rest cost next to nothing, wherever they fall, and each of up
   to ten wide gaps costs at most 500 bytes, however many symbols lie on either side. Both hold in a
   series too. The 500 bytes needn't cover the cut that a gap makes in a run of consecutive numbers
   or an evenly spaced series in two cases: if the series' name has hundreds of words, or if the cut
   shifts the table's other gaps off every sixteenth entry, where they were free.
7. A search finds every symbol that matches and no other, however its name is stored, each once and
   in order, so its pages join up with nothing missed or repeated. First comes what a loose lookup
   finds, then names that every term fits whole, and then names that every term fits or that loosely
   begin with the query. Each group is in number order.
8. Any text is a query. A search never fails, and keeps no memory once it has returned.
9. A search for up to 40 characters is fast. On Unicode's names, the count and any page of 50 come
   back within 15 ms in a native build. A long series with text after its counter is searched at
   least as fast as the same names in reverse order, which are no series.
10. A program can be built and released with all 138,546 of Unicode's names in a constant, and each
    list that README.md says will fit in one does.
11. The benchmark prints its timings and exits with 0 for any list that the package accepts, and
    fails on an answer that's really wrong.

## Other rules
- Only U+0020 is a space, only U+002D is a hyphen, and only U+005F is an underscore. Tabs, U+00A0
  and other dashes count, so a typed hyphen doesn't match U+2011.
- A refusal names the first clash in number order. Two symbols with the same number and the same
  name are refused for their number.
- `series_count()` counts a series once, even if its numbers are evenly spaced in some places and not
  in others.
- A name may be empty, or be all spaces and hyphens. All such names are loosely the same, so a table
  has at most one, and an empty query doesn't move it to the front.
- Only a capital (Lu) after a small letter (Ll) splits a run of letters. A title-case letter such as
  ǅ doesn't, and nor does a capital after a digit or a combining mark.
