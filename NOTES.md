# Notes

## Open questions
- Is five times the usual temporary space also the limit for a dense field? I took it to be about a
  placeholder's rows. A square degree of millions of different positions takes six times at radius 30,
  as it always has, so with a small placeholder the total is still over five. Reading its tiles without
  spilling them again halves that, but makes `pick` about a quarter slower there, so I left it.

## Rules that must always hold
1. I get the same matches as if every pair had been checked with the same distance test, at the
   poles and across zero too, wherever the sky is cut and however a line is written.
2. Each star is listed exactly once. If I give a field, `match` has exactly one line for each star in
   it, even if it covers a pole or crosses zero, and none for any other.
3. A star with two counterparts inside the radius is never called unambiguous, and nor is either
   of those counterparts.
4. The counterpart that's listed is the nearest one, and the separation is the true one. Of those
   that are equally near, such as rows at one position, it has the lowest id, to the last digit.
5. A catalog never has to fit in memory, and nor does one band of it. The exception is a window of
   over 130,000 different positions, which may be held whole, and isn't refused. For `pick`, the
   window is that of `match` at a radius of `--clear`. Millions of rows at one position stay quick
   and small, even if their magnitudes differ.
6. A line that can't be read, a catalog that changes or a failing disk never gives me a list that
   passes for a complete one. If either catalog file changes its size or time before it's been read,
   I get no list. A pipe is never refused for being written to. A catalog that ends inside a line
   never gives me a list, even if that line is the header, is blank or is far from the field.
7. A picked pair never has a confusing neighbor, at the poles, across zero or wherever the sky is cut.
8. I get the same picks as from checking every pair of stars, each exactly once.
9. A pair that `match` doesn't call unambiguous is never picked.
10. A field only chooses which lines I get: those of its stars, or of the pairs whose A star is in it.
    Each is the line that the whole sky gives, so a counterpart or a neighbor that's outside the field
    still counts. Rules 1 and 8 hold for those lines, and the others hold as they are.
11. Without `--around` and `--within`, both commands keep their answers, speed and memory.
12. In a dense field, repeated or rounded rows take `match` about as long as different ones. Small,
    sparse catalogs take it seconds at any radius. Rows at a pole take time in step with their number,
    whatever their right ascensions.
13. Rows at a placeholder take at most five times the usual temporary space, wherever it is.

## Other rules
- Positions, the target, the radius, `--clear` and `--within` are rounded to a microarcsecond as they're
  read, and so is a separation before it's compared with them.
- A magnitude or a contrast is written as an angle is, so `+8`, `.5` and `1.25e1` will do. It's rounded
  from its decimal digits, however many there are, before it's compared with another. A field of just
  spaces is empty. It has to be in range as it's written, so 40.0004 is refused.
- Each line has as many fields as its catalog's header, so an unknown magnitude still needs its comma.
- Right ascension is from 0 to 360, where 360 means 0. Declination is from -90 to 90. The radius is
  from 0 to 648000 arcseconds, which is 180 degrees.
- An id is from 0 to 2^63 - 1, and is printed without leading zeros. Ids needn't be unique: each
  line is a star, so a repeated line makes its match ambiguous.
- The first line has to be the header, in upper or lower case. Later blank lines, spaces around a
  field, CR LF and a byte-order mark are accepted. Quotes, other columns, CR alone and a line of
  over 65,536 bytes aren't.
- The first bad line stops the run before anything is printed, even if it's far from the field.
- On two whole-sky catalogs of 10 million, at radius 1 and clear 30, `--within 3600` takes under a
  tenth of the temporary space that the whole sky does, and no more time.
- A is read to its end before B, so one program that writes both pipes has to finish A first.
- A file whose size or time changes between the start of the run and the end of its reading is
  refused with exit code 3, even if it only grew. Renaming another file over it does no harm. A
  rewrite that keeps both the size and the time isn't noticed.
- Stars are listed by band from south to north, and eastward within a band, on any number of cores.
  A band is an arcminute high, or just over twice the radius if that's more. Stars of a band at the
  same right ascension are listed in the order of their lines, with A's first.
- Temporary files have no names, so they go away however the program ends.
- With the same `--seed` and `--stars`, `invent a` and `invent b` give a star the same id. Each
  misses a tenth of the stars, and is off by up to a quarter of an arcsecond. 3% of the stars are
  put within two arcseconds of the one before. With `--mags`, each magnitude has about twice the stars
  of the one before it, and a survey is off by less than 0.1.
