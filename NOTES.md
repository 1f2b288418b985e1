# Notes

## Open questions
- **Should a few hyphens count?** SPEC.md refuses names that are the same without their hyphens, and
  the package does so. Unicode 14's own list has six such pairs, as in TIBETAN LETTER A and TIBETAN
  LETTER -A, so a caller has to rename or leave out one name of each.
- **Which characters are spaces and hyphens?** Only U+0020 and U+002D are taken to be. Underscores,
  tabs and other dashes count, so `_start` and `start` can share a table. But then a typed
  hyphen doesn't match U+2010 or U+2011, nor a typed space U+00A0.
- **Should STRASSE find Straße?** It doesn't, and both can be in one table. For about 100 letters,
  such as ß, ΐ and ﬁ, putting a name in capitals breaks rule 2. Full folding would mend that, except
  for Turkish ı and İ, but would refuse a table that has both Maße and Masse.
- **Is it a series if the numbers are uneven?** SPEC.md asks only that names differ by a counter.
  The package also needs evenly spaced numbers and a counter that goes up by one. So `handler0` to
  `handler49999` at scattered addresses get no formula, and take 1.8 times their text.

## Rules that must always hold
1. Every name comes back exactly as I gave it.
2. A name leads to its own number, whatever I do to its case, spaces and hyphens.
3. A number or a name that I never gave finds nothing.
4. A formula stands in for a series only if it reproduces every member.
5. A table is refused if two names are the same apart from case, spaces and hyphens, or if a number
   is given twice, and for no other reason.
6. The table is much smaller than the names in it, when they share words or form series.

## Other rules
- Case is ignored by Unicode's simple folding: É matches é, but ß doesn't match ss. Accents count,
  and text isn't normalized.
- A name may be empty, or be all spaces and hyphens. All such names are loosely the same, so a table
  has at most one.
