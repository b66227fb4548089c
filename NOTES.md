# Notes

## Rules that must always hold
1. I get the same matches and picks as if every pair had been checked with the same distance test, at
   the poles and across zero too, wherever the sky is cut and however a line is written.
2. `match` lists each star exactly once, and `pick` each pair that it picks.
3. A star with two counterparts inside the radius is never called unambiguous, and nor is either
   of those counterparts.
4. The counterpart that's listed is the nearest one, and the separation is the true one. Of those
   that are equally near, such as rows at one position, it has the lowest id, to the last digit.
5. A pair is never picked if it has a confusing neighbor, or if `match` doesn't call it unambiguous.
6. A field only chooses which of the whole sky's lines I get: exactly those of its stars, or of the
   pairs whose A star is in it, even if it covers a pole or crosses zero. So a counterpart or a
   neighbor that's outside the field still counts.
7. A line that can't be read, a catalog that changes or a failing disk never gives me a list that
   passes for a complete one. A catalog that ends inside a line gives me no list, even if that line
   is the header, is blank or is far from the field.
8. A catalog never has to fit in memory, and nor does one band of it. The exception is a window of
   over 130,000 different positions, which may be held whole, and isn't refused. For `pick`, the
   window is that of `match` at a radius of `--clear`.
9. Repeats stay quick and small. Millions of rows at one position take little memory, and time in
   step with their number, even if their magnitudes differ, or their right ascensions at a pole.
   In a dense field, repeated or rounded rows take `match` about as long as different ones.
10. Small, sparse catalogs take `match` seconds at any radius.
11. Rows at a placeholder take at most five times the usual temporary space, wherever it is. A dense
    field, or more than a dozen placeholders, may take more, as README.md describes.

## Other rules
- Positions, the target, the radius, `--clear` and `--within` are rounded to a microarcsecond as they're
  read, and so is a separation before it's compared with them.
- A magnitude or a contrast is written as an angle is, so `+8`, `.5` and `1.25e1` will do. It's rounded
  from its decimal digits, however many there are, before it's compared with another. A field of just
  spaces is empty. It has to be in range as it's written, so 40.0004 is refused.
- Each line has as many fields as its catalog's header, so an unknown magnitude still needs its comma.
- Right ascension is from 0 to 360, where 360 means 0. Declination is from -90 to 90. The radius is
  from 0 to 648000 arcseconds, which is 180 degrees.
- An id is from 0 to 2^63 - 1, and is printed without leading zeros. Ids needn't be unique: each
  line is a star, so a repeated line makes its match ambiguous.
- The first line has to be the header, in upper or lower case. Later blank lines, spaces around a
  field, CR LF and a byte-order mark are accepted. Quotes, other columns, CR alone and a line of
  over 65,536 bytes aren't.
- The first bad line is the one that's reported, and it stops the run before anything is printed.
- On two whole-sky catalogs of 10 million, at radius 1 and clear 30, `--within 3600` takes under a
  tenth of the temporary space that the whole sky does, and no more time.
- A is read to its end before B, so one program that writes both pipes has to finish A first.
- A file whose size or time changes between the start of the run and the end of its reading is
  refused with no list, even if it only grew. Renaming another file over it does no harm. A rewrite
  that keeps both the size and the time isn't noticed. A pipe is never refused for being written to.
- Stars are listed by band from south to north, and eastward within a band, on any number of cores.
  A band is an arcminute high, or just over twice the radius if that's more. Stars of a band at the
  same right ascension are listed in the order of their lines, with A's first.
- Temporary files have no names, so they go away however the program ends.
- With the same `--seed` and `--stars`, `invent a` and `invent b` give a star the same id. Each
  misses a tenth of the stars, and is off by up to a quarter of an arcsecond. 3% of the stars are
  put within two arcseconds of the one before. With `--mags`, each magnitude has about twice the stars
  of the one before it, and a survey is off by less than 0.1.
