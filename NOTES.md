# Notes

## Open questions
- **Does rule 5 hold if one window has more stars than fit in memory?** SPEC.md keeps "a small
  window" in memory, and doesn't say what to do if it isn't small. Rows that share a position needn't
  fit. But over 130,000 different positions within a few windows are held whole, so at a radius of
  many degrees a band, or a whole catalog, does have to fit. Such a run isn't refused.
- **How dense a field has to be quick?** SPEC.md gives no time. Each position is measured against
  all the others in its window, so 20,000 in a tenth of an arcsecond take 30 s, and a million within
  an arcminute of a pole take minutes at any radius. The alternative is a tree search for such
  tiles, which isn't the sliding window that SPEC.md describes.
- **Should a catalog say how many stars it has?** It doesn't, so one that was already cut short
  can't be told from a smaller one if its last line still reads as a star. Nor can a pipe whose
  writer failed, such as `<(zcat broken.gz)`. A count or a last line would show both.
- **Is "each star" those of one catalog, or of both?** Both. A matched pair gets two lines, one
  from each side.
- **Is a star of the same catalog a "confusing neighbor"?** SPEC.md only rules out a second
  counterpart, but a telescope could lock on to either star. So a one-to-one match with such a
  neighbor isn't called unambiguous. It's called `crowded`, for those who want to accept it.
- **Does "nearest counterpart" look beyond the radius?** No. A star with none inside is `unmatched`.
- **What's a catalog?** SPEC.md gives no format. It's CSV with the columns `id,ra,dec`, and an id
  is a catalog number, not a name.

## Rules that must always hold
1. I get the same matches as if every pair had been checked with the same distance test, at the
   poles and across zero too.
2. Each star is listed exactly once.
3. A star with two counterparts inside the radius is never called unambiguous, and nor is either
   of those counterparts.
4. The counterpart that's listed is the nearest one, and the separation is the true one.
5. A catalog never has to fit in memory, and nor does one band of it.
6. A line that can't be read, a catalog that changes or a failing disk never gives me a list that
   passes for a complete one.

## Other rules
- Positions and the radius are rounded to a microarcsecond as they're read, and so is a separation
  before it's compared with the radius.
- Right ascension is from 0 to 360, where 360 means 0. Declination is from -90 to 90. The radius is
  from 0 to 648000 arcseconds, which is 180 degrees.
- An id is from 0 to 2^63 - 1, and is printed without leading zeros. Ids needn't be unique: each
  line is a star, so a repeated line makes its match ambiguous.
- Of two counterparts that are equally near, the one with the lower id is listed.
- The first line has to be the header, in upper or lower case. Later blank lines, spaces around a
  field, CR LF, a byte-order mark and a missing last newline are accepted. Quotes, further columns,
  CR alone and a line of over 65,536 bytes aren't.
- The first bad line stops the run before anything is printed.
- A is read to its end before B, so one program that writes both pipes has to finish A first.
- A file whose size or time changes between the start of the run and the end of its reading is
  refused with exit code 3, even if it only grew. Renaming another file over it does no harm. A
  rewrite that keeps both the size and the time isn't noticed.
- Stars are listed by band from south to north, and eastward within a band, on any number of cores.
  A band is an arcminute high, or just over twice the radius if that's more. Stars of a band at the
  same right ascension are listed in the order of their lines, with A's first.
- Temporary files have no names, so they go away however the program ends.
- With the same `--seed` and `--stars`, `invent a` and `invent b` give a star the same id. Each
  misses a tenth of the stars, and is off by up to a quarter of an arcsecond. 3% of the stars are
  put within two arcseconds of the one before.
