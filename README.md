# starmatch

Cross-matches two star catalogs that may be too large for memory. For every star of both, it lists
the nearest counterpart inside a radius, their separation, and whether the match is unambiguous. It
also picks reference stars that a telescope can be pointed at.

    stet build -o tmp/starmatch
    tmp/starmatch invent a --stars 1000000 > tmp/a.csv    # two made-up surveys of one sky
    tmp/starmatch invent b --stars 1000000 > tmp/b.csv
    tmp/starmatch match tmp/a.csv tmp/b.csv --radius 1 > tmp/matches.csv

A catalog is a CSV file or a pipe with these three columns. An id is a whole number, and the angles
are in degrees. The radius is in arcseconds, and a star exactly at it is inside.

    id,ra,dec
    1,253.05182223,2.34256692

It may have a fourth column, `mag`. A magnitude is from -10 to 40, where larger is fainter, or is
empty if it's unknown. It's rounded to a thousandth, with halves away from zero. A placeholder such
as 99.99 is a bad line. `match` checks the column, and otherwise ignores it.

The list has a line for each star:

    catalog,id,counterpart,separation_arcsec,status
    A,541700,541700,0.152472,unambiguous
    B,541700,541700,0.152472,unambiguous
    A,474326,,,unmatched

| Status | Inside the radius |
|-|-|
| `unambiguous` | The two stars have each other, and no other star of either catalog. |
| `crowded` | Each is the other's only counterpart, but one has a neighbor in its own catalog. |
| `ambiguous` | The star has a second counterpart, or its counterpart does. |
| `unmatched` | The star has no counterpart. |

The list is complete only if the exit code is 0. It's 1 for a bad line in a catalog, 2 for a bad
command line, 3 if a file can't be read or written or a catalog changes while it's in use, and 141
if the output's reader goes away.

A catalog has to end with a line feed. If it doesn't, it may have been cut short, and its last line is
a bad line. **A cut exactly between two lines can't be noticed,** since a catalog has no count or
closing line. So a file that was cut there, or a pipe whose writer failed there, such as
`<(zcat broken.gz)`, passes for a smaller catalog with exit code 0.

## Picking reference stars
This finds stars that agree within 1 arcsecond, are of magnitude 12 or brighter, and have nothing
within 30 arcseconds unless it's at least 5 magnitudes fainter:

    tmp/starmatch invent a --stars 1000000 --mags > tmp/a.csv
    tmp/starmatch invent b --stars 1000000 --mags > tmp/b.csv
    tmp/starmatch pick tmp/a.csv tmp/b.csv --radius 1 --clear 30 --contrast 5 --faintest 12

The list has a line for each pair, with A's position:

    a_id,b_id,ra,dec,a_mag,b_mag,separation_arcsec
    33932,33932,24.8987778200,-88.0771104700,10.106,10.017,0.406405
    243195,243195,354.1289727300,-87.8507690300,10.102,10.123,0.323406

A pair is picked if `match` calls it unambiguous, A's magnitude is in range, and it has no confusing
neighbor. Pairs come in the order that `match` at a radius of `--clear` lists their A stars. The exit
codes are those of `match`.

| Option | Values | Meaning |
|-|-|-|
| `--clear` | The radius, which is the default, up to 648000 | Any other star of either catalog that's this near either star of the pair is a neighbor. |
| `--contrast` | 0 to 50 | A neighbor is harmless if it's at least this much fainter than the pair's star from its own catalog. It's confusing without this option, or if either magnitude is unknown. |
| `--brightest`, `--faintest` | -10 to 40 | The range for A's magnitude, ends included. An unknown one fails either. |

The last three need a `mag` column in A.

## Listing just the field around a target
This picks the reference stars within a degree of right ascension 83.8, declination -5.4. On the
catalogs above, that's 50 of the sky's 758,633:

    tmp/starmatch pick tmp/a.csv tmp/b.csv --radius 1 --clear 30 --around 83.8,-5.4 --within 3600

    a_id,b_id,ra,dec,a_mag,b_mag,separation_arcsec
    564011,564011,83.9284502400,-6.3711446600,18.616,18.594,0.385946
    306400,306400,84.0667580800,-6.3330936800,17.618,17.612,0.116724

| Option | Values | Meaning |
|-|-|-|
| `--around` | RA,DEC in degrees, as in a catalog | The target. |
| `--within` | 0 to 648000, even if that's less than the radius | A star is in the field if it's at most this many arcseconds from the target. |

Both `match` and `pick` take them, and each option needs the other. `match` lists the stars in the
field, and `pick` the pairs whose A star is in it. An empty field gives just the header.

The lines and their order are those of the whole sky. So **a counterpart or a neighbor that's just
outside the field still counts**, and `match` may name a counterpart that has no line of its own.
Every line of both catalogs is still checked, and a bad one anywhere stops the run.

On two whole-sky catalogs of 10 million, that command takes 41 KB of temporary files in place of
488 MB, and a seventh of the time. `match` takes a third of its time. Each star at the field's
declinations is measured to the target, so a field that reaches beyond about 20 degrees can take longer
than the whole sky, and up to four times as long.

## How it works
Both catalogs are spilled to disk in tiles, each of which is a run of declination bands, or part of
one very full band (src/tiles.stet, src/spills.stet). A tile also gets a copy of the stars within
twice the radius of its edge, so that it sees a counterpart's neighbors too. Each core then takes a
tile, sorts each band by right ascension (src/sorting.stet), and slides a window along it and its two
neighbors (src/walk.stet). The window widens toward the poles, and wraps around at zero.

Where a window has thousands of stars, or many stars tie, reading each one's window would be slow. The
tile then gets a k-d tree for each catalog, and those are searched instead (src/trees.stet).

`pick` cuts the same tiles as a match at a radius of `--clear`, and spills the magnitudes too. It keeps
at most two rows of a catalog at each position, including the brightest (src/repeats.stet). It then
searches outward from each A star, until one star rules it out (src/picking.stet).

With a field, only the stars in it or within twice the radius of it are spilled, or twice `--clear` for
`pick` (src/fields.stet). Those are matched as usual, and the lines from outside the field are dropped.

Three jobs have a quick version that uses vector instructions. Each one leaves what it can't be sure
of to the plain version, so that the answers are the same.

| Job | Quick | Plain |
|-|-|-|
| Reading a line | src/usual_lines.stet | `parse_line` in src/catalogs.stet |
| Finding a star's counterpart and status | src/screening.stet | src/searching.stet, src/verdicts.stet, src/trees.stet |
| A separation, and its line of the list | src/separations.stet, src/lines.stet | src/sky.stet, `plain_line` |

On four cores with AVX-512, with the list written to a file:

| Stars in each catalog | Radius | Time | Memory |
|-|-|-|-|
| 10 million, with a Milky Way (bench/make_load.py) | 1 | 0.56 s | 23 MB |
| The same | 30 | 0.64 s | 30 MB |
| 100 million, over the whole sky | 1 | 9 s | 81 MB |
| 3 million, in one square degree | 1 | 0.2 s | 47 MB |
| 1 million, over the whole sky | 3600 | 0.3 s | 45 MB |

With only AVX2, the first two take about a third longer. A pipe is read by one core. With magnitudes
added to the first sky, `pick --radius 1 --clear 30 --contrast 5` takes under 2 s and 40 MB.

Memory depends on the fullest tile and on the number of cores, and grows by only a fraction of a
byte for each further star. Rows that share a position, such as a placeholder at 0,0 or at a pole,
don't add to that (src/clumps.stet): two catalogs of 5 million rows with half of each at 0,0 take
26 MB. **The exception** is a patch of sky that's a band high and a few windows wide, and has over
130,000 different positions in reach. It can't be split, so a core holds all of its rows, at about
125 bytes each, or up to 225 if it has many repeats too. That takes a radius of degrees on a large
catalog, or as many positions around a pole.

For `match`, a star's cost grows with its window until that has a few thousand stars, and hardly at all
after that. Two catalogs of 3 million in a square degree take 10 s at radius 30, and about as long
with rounded positions. Two of 100,000 over the whole sky take under a second at radius 648000, and
two of a million take 8 s. A tie, such as a doubled row, costs a star up to a few microseconds. Every
counterpart that's within a few milliarcseconds of the nearest one's distance is still measured, so
**thousands that are so alike take time by the square of their number**.

For `pick`, **a dense patch beside a pole takes time by the square of its stars,** since a window there
is its whole band. Two catalogs of 100,000 stars within an arcminute of a pole take it 40 s at a radius
of 0.05.

The temporary files go in `$TMPDIR`, or else /tmp, so make sure that's a real disk. They take 20 bytes
a star, or 22 for `pick`, and more in two cases:
- Rows at a placeholder take up to three times that, wherever it is, so allow five. That holds for up
  to a dozen placeholders in a tile's bands, unless one has only a small share of the rows there.
- Stars at different positions are spilled again if their tile is too full. That square degree takes
  six times the usual space at a radius or `--clear` of 30, and nine times at 120.

## What's proved, and what's tested
The proofs are about one stage at a time, and mostly about one tile. A tile's rows are its own stars,
and copies of those just over its edge. **No proof covers a whole run.** Reading the options and the
catalogs, the trip to the disk and back, joining the stages and printing the list are only tested.

### Proved
`match`, against all the rows of a tile (src/walk.stet and src/clump_walk.stet, in the words of
src/rules.stet):
- Each of the tile's own stars is listed once, and no other is.
- A star is matched exactly when there's a star of the other catalog inside the radius.
- Its counterpart is the nearest by the distance test, and a tie goes to the lower id.
- Its status is the one in the table above. So a star with two counterparts is never unambiguous,
  and nor is a star whose counterpart has two.

Those hold for any tile that's held in memory, as one of up to 262,144 rows always is, however many
rows share a position, and whether or not it gets trees. Where many do share one, they share one answer,
and it's checked at run time that each position has one.

`pick`, against all the rows of a tile, however many share a position (src/picking.stet, in the words
of src/pick_rules.stet):
- The picks are exactly those from checking every row, for the A stars that are the tile's own. Each
  is there once, by band and then eastward.
- So none has a confusing neighbor among those rows, or an A magnitude that's out of range.
- A match of those rows calls a pick's A star unambiguous, and pairs it with the same B star.

A field, whose margin is twice the radius, or twice `--clear` for `pick` (src/fields.stet,
src/field_rules.stet, src/pairings.stet):
- A position is in the field exactly when the distance test puts it at most `--within` from the target.
- Leaving out the stars beyond the margin changes no line or pick of a star in the field.
- `match`'s filter keeps exactly the lines of the field's stars, unchanged and in order. The filter
  for `pick` is only tested.

Dividing the sky (src/tiles.stet, src/bands.stet, src/catalogs.stet, src/splitting.stet):
- Exactly one tile owns each star, however often tiles are split. That a split's pieces replace the
  right tile is checked at run time.
- However the sky is cut, the tiles that are chosen for a position include each one whose own stars
  it can affect, and none twice. That holds across zero too.
- A star that's been read and passed on to be spilled is sent to all of those tiles, unless it's beyond
  the field's margin. That every line is passed on exactly once, and that a split sends each star on
  by its true position, is only tested.
- A piece of a split tile that has a placeholder isn't spilled again, but takes its stars from a patch
  of the whole tile's. That patch has every star that can affect the piece's own. Picking them out as
  they're read is only tested.
- The quick way to find a star's band is exact. All that can affect the star's line is in that band,
  or the next one up or down.

Sorting and storing (src/sorting.stet, src/records.stet, src/magnitudes.stet):
- `match` sorts a tile that's in memory by band, then eastward, then in the order that its rows came
  from the disk. None is lost.
- A star that the plain reader packs into 20 bytes unpacks as the same star, with every digit of its
  id. The quick reader takes most ordinary lines and does its own packing, which is only tested.
- A magnitude's two bytes unpack as the same magnitude.

### What those proofs assume
The prover can't follow a sine. So the claims about matches, picks, margins and which stars can
affect another assume these bounds, which src/bounds.stet states:
- The quick search measures roughly, in ticks of 0.3 milliarcseconds. It's never wrong when it calls
  a star clearly inside the radius, clearly outside it, or clearly further than another. It allows
  3 ticks for rounding two positions, and 1 part in 100,000 for F32 arithmetic.
- A star's window is wide enough to hold its counterparts, and the stars around them.
- Rounding to ticks keeps angles in order, and a star is no distance from itself.
- For `match`'s trees, two stars within a distance have a chord that's no longer than that distance's,
  but for about a milliarcsecond of rounding.
- For a field's margin, going by way of a third star is no shorter, but for a microarcsecond.

**The bounds are only tested.** src/bounds.tests tries them on their own, at radii from 0 to 180
degrees: just at the radius, on the edges of bands, beside the poles and zero, and at the corners of
ticks. src/measures.tests shows that F32 arithmetic loses under a tenth of what's allowed for it.

The proofs for `match` also assume that each record from the disk holds a valid star. Only the proof
of packing a star rules out a panic, so the others are about the runs that finish. Indexes and
overflows are checked at run time.

### Only tested
- That the spill writes each star to the piles that it's routed to, and reads them back, and that
  the cores print each tile's lines once and in order. So that the whole list equals the one from
  checking every pair is tested, byte for byte, on generated skies: at the poles, across zero, at the
  edges of bands and tiles, in crowded fields, and with ties. 320,000 stars are also compared with an
  independent matcher in Python, and six million are checked to be listed once each.
  test/tile_edges.py puts stars across the edges of bands to the microarcsecond, in files and pipes,
  at radii that aren't whole arcseconds.
- That the whole list of picks equals the one from checking every pair. That takes in the options,
  each magnitude's trip to the disk and back, the order of ties, and the printing. It's tested byte
  for byte on generated skies, with repeats, and with neighbors a microarcsecond to each side of
  `--clear` across bands, split tiles, zero and the poles. test/picks.py compares 284,000 stars with an
  independent picker, and test/pick_sizes.py checks time and memory at 10 million rows a catalog.
- That a field's whole list is the field's share of the list from checking every pair. That takes in the
  options, giving each stage the right field or margin, and dropping the picks from outside. It's tested
  byte for byte at the poles, across zero, in clumps, and with stars a microarcsecond to each side of
  the edge. test/fields.py compares the built program's fields with its whole sky, from files and
  pipes, and checks the temporary space and the processor time at 10 million rows a catalog.
- That a magnitude is read and rounded exactly.
- `match`'s list for a clump that isn't held in memory, which is a tile of over 262,144 rows at no more
  than 131,072 positions. Up to two rows stand in for each position. They're proved to have its lowest
  id, and to be matched rightly among themselves. Reading all the rows, and listing them from the
  disk, is only tested.
- That repeats are quick, which test/repeats.py checks on up to 620,000 rows at a radius of 1.
  test/searches.py times repeated and rounded rows in a dense field, and radii of up to 180 degrees.
  test/poles.py checks that rows at a pole are read no more often when there are five times as many.
- That rows at a placeholder take at most five times the usual temporary space. That's tested on
  generated skies, and by test/placeholders.py on up to 10 million rows. slow/placeholders.sh has more cases.
- That a catalog that ends inside a line gives no list, wherever the cut is, in files and pipes.
- That ids and angles are read rightly, that ids and separations are printed rightly, and that the
  quick versions of those jobs agree with the plain ones.
- The trigonometry of the distance test, which agrees with vector algebra to its rounding, and is
  the same from either end.
- That a bad line, a catalog that changes or a failing disk gives a reason, and never a list that
  passes for complete. Each catalog is tried with just its size or just its time changed, up or
  down. test/changes.py also checks that a pipe isn't refused for being written to.
- That a full tile is split, and memory doesn't grow with the catalogs. test/memory.py measures the
  built program on 2 and on 10 million stars: over the whole sky, from pipes, in one band, and with
  half of them at 0,0 or at a pole. test/long_lines.py does so for a line of 100 MB.

The times and the memory in the table were measured by hand.
