# starmatch

To point a telescope, you need reference stars that appear in two catalogs and have no confusing
neighbor. starmatch finds them, even if the catalogs are too large for memory. It has three commands:
- `match` lists every star of both catalogs, with its nearest counterpart in the other one, their
  separation, and whether the match is unambiguous.
- `pick` lists just the pairs that make good reference stars.
- `invent` prints a made-up catalog to try the others on.

Before a large run, read [the limits](#limits-on-time-memory-and-temporary-space) and
[what's proved](#whats-proved-and-whats-only-tested).

## Matching two catalogs
These commands build the program, make up two surveys of one sky, and match them within an arcsecond:

    stet build -o tmp/starmatch
    tmp/starmatch invent a --stars 1000000 --mags > tmp/a.csv
    tmp/starmatch invent b --stars 1000000 --mags > tmp/b.csv
    tmp/starmatch match tmp/a.csv tmp/b.csv --radius 1 > tmp/matches.csv
    head -n 8 tmp/matches.csv

The list has a line for each star, from south to north. The last command shows how it begins:

    catalog,id,counterpart,separation_arcsec,status
    A,541700,541700,0.152472,unambiguous
    B,541700,541700,0.152472,unambiguous
    B,826986,826986,0.288724,unambiguous
    A,826986,826986,0.288724,unambiguous
    B,504667,504667,0.401188,unambiguous
    A,504667,504667,0.401188,unambiguous
    A,474326,,,unmatched

The radius is in arcseconds, and a star exactly at it is inside.

| Status | Inside the radius |
|-|-|
| `unambiguous` | The two stars have each other, and no other star of either catalog. |
| `crowded` | Each is the other's only counterpart, but one has a neighbor in its own catalog. |
| `ambiguous` | The star has a second counterpart, or its counterpart does. |
| `unmatched` | The star has no counterpart. |

The list is complete only if the exit code is 0. It's 1 for a bad line in a catalog, 2 for a bad
command line, 3 if a file can't be read or written or a catalog changes while it's in use, and 141
if the output's reader goes away.

### What a catalog looks like
A catalog is a CSV file or a pipe with these three columns. An id is a whole number, and the angles
are in degrees.

    id,ra,dec
    1,253.05182223,2.34256692

It may have a fourth column, `mag`. A magnitude is from -10 to 40, where larger is fainter, or is
empty if it's unknown. It's rounded to a thousandth, with halves away from zero. A placeholder such
as 99.99 is a bad line. `match` checks the column, and otherwise ignores it.

A catalog has to end with a line feed. If it doesn't, it may have been cut short, and its last line is
a bad line. **A cut exactly between two lines can't be noticed,** since a catalog has no count or
closing line. So a file that was cut there, or a pipe whose writer failed there, such as
`<(zcat broken.gz)`, passes for a smaller catalog with exit code 0.

## Picking reference stars
In the catalogs above, this finds stars that agree within 1 arcsecond, are of magnitude 12 or brighter,
and have nothing within 30 arcseconds unless it's at least 5 magnitudes fainter:

    tmp/starmatch pick tmp/a.csv tmp/b.csv --radius 1 --clear 30 \
      --contrast 5 --faintest 12 > tmp/picks.csv
    head -n 3 tmp/picks.csv

The list has a line for each pair, with A's position:

    a_id,b_id,ra,dec,a_mag,b_mag,separation_arcsec
    33932,33932,24.8987778200,-88.0771104700,10.106,10.017,0.406405
    243195,243195,354.1289727300,-87.8507690300,10.102,10.123,0.323406

A pair is picked if `match` calls it unambiguous, A's magnitude is in range, and it has no confusing
neighbor. Pairs come in the order that `match` at a radius of `--clear` lists their A stars. The exit
codes are those of `match`.

| Option | Values | Meaning |
|-|-|-|
| `--clear` | The radius, which is the default, up to 648000 | Any other star of either catalog that's this near either star of the pair is a neighbor. |
| `--contrast` | 0 to 50 | A neighbor is harmless if it's at least this much fainter than the pair's star from its own catalog. It's confusing without this option, or if either magnitude is unknown. |
| `--brightest`, `--faintest` | -10 to 40 | The range for A's magnitude, ends included. An unknown one fails either. |

The last three need a `mag` column in A.

## Listing just the field around a target
This picks the reference stars within a degree of right ascension 83.8, declination -5.4. On the
catalogs above, that's 50 of the sky's 758,633:

    tmp/starmatch pick tmp/a.csv tmp/b.csv --radius 1 --clear 30 \
      --around 83.8,-5.4 --within 3600 > tmp/field.csv
    head -n 3 tmp/field.csv

The list begins with these lines:

    a_id,b_id,ra,dec,a_mag,b_mag,separation_arcsec
    564011,564011,83.9284502400,-6.3711446600,18.616,18.594,0.385946
    306400,306400,84.0667580800,-6.3330936800,17.618,17.612,0.116724

| Option | Values | Meaning |
|-|-|-|
| `--around` | RA,DEC in degrees, as in a catalog | The target. |
| `--within` | 0 to 648000, even if that's less than the radius | A star is in the field if it's at most this many arcseconds from the target. |

Both `match` and `pick` take them, and each option needs the other. `match` lists the stars in the
field, and `pick` the pairs whose A star is in it. An empty field gives just the header.

The lines and their order are those of the whole sky. So **a counterpart or a neighbor that's just
outside the field still counts**, and `match` may name a counterpart that has no line of its own.
Every line of both catalogs is still checked, and a bad one anywhere stops the run.

## Limits on time, memory and temporary space
These runs of `match` were measured by hand, on four cores with AVX-512, with the list written to a
file. Every radius and `--clear` below is in arcseconds.

| Stars in each catalog | Radius | Time | Memory |
|-|-|-|-|
| 10 million, with a Milky Way (bench/make_load.py) | 1 | 0.56 s | 23 MB |
| The same | 30 | 0.64 s | 30 MB |
| 100 million, over the whole sky | 1 | 9 s | 81 MB |
| 3 million, in one square degree | 1 | 0.2 s | 47 MB |
| 1 million, over the whole sky | 3600 | 0.3 s | 45 MB |

With only AVX2, the first two take about a third longer. A pipe is read by one core. With magnitudes
added to the first sky, `pick --radius 1 --clear 30 --contrast 5` takes under 2 s and 40 MB.

### Time
- For `match`, a star costs more as more stars are near it, until there are a few thousand, and hardly
  more after that. Two catalogs of 3 million in a square degree take 10 s at radius 30, and about as
  long with rounded positions. Two of 100,000 over the whole sky take under a second at radius 648000,
  and two of a million take 8 s.
- A tie, such as a doubled row, costs a star up to a few microseconds. Every counterpart that's within
  a few milliarcseconds of the nearest one's distance is measured, so **thousands that are so alike
  take time by the square of their number**.
- For `pick`, **a dense patch beside a pole takes time by the square of its stars.** Two catalogs of
  100,000 stars within an arcminute of a pole take it 40 s at a radius of 0.05.
- A small field is quicker than the whole sky. On two whole-sky catalogs of 10 million, the field above
  takes `pick` a seventh of its time, and `match` a third. But **a field that reaches beyond about
  20 degrees can take up to four times as long as the whole sky.**

### Memory
Memory depends on the most crowded part of the sky and on the number of cores, and grows by only a
fraction of a byte for each further star. Rows that share a position don't add to that. Some catalogs
put every unknown position at a *placeholder*, such as 0,0 or a pole, and two catalogs of 5 million
rows with half of each at 0,0 take 26 MB.

**The exception is a patch of over 130,000 different positions that's too small to be split.** Such a
patch is an arcminute high, or twice the radius if that's more, and several times the radius
wide. Beside a pole, it goes all the way around. For `pick`, `--clear` takes the radius's place. A core
holds all of the patch's rows, at about 125 bytes each, or up to 225 if it has many repeats too.
- That happens on a large catalog at a radius of degrees, or with as many positions around a pole.
- **`pick` can hold a whole dense field at a `--clear` of arcminutes.** Two catalogs of 3 million in a
  square degree take 500 MB at `--clear 300`, and 1.5 GB at `--clear 3600`.
- **A small field doesn't help if `--clear` is very wide,** since the stars within twice `--clear` of it
  are needed too. On two catalogs of 10 million, `--clear 648000 --within 60` takes 1.7 GB.

### Temporary space
The temporary files go in `$TMPDIR`, or else /tmp, so make sure that's a real disk. They usually take
20 bytes a star, or 22 for `pick`.
- Rows at a placeholder take up to three times that, wherever it is, so **allow five times**. That holds
  for up to a dozen placeholders at about the same declination, unless one has only a small share of
  the rows there.
- **A dense field can take more.** Two catalogs of 3 million in a square degree take six times the usual
  space at a radius or `--clear` of 30, and nine times at 120.
- A small field takes far less. On two whole-sky catalogs of 10 million, the one above takes 41 KB in
  place of 488 MB.

## What's proved, and what's only tested
The program cuts the sky into *tiles*, and matches each by itself. A tile has its own stars, and copies
of those just over its edge. The proofs are about one stage at a time, and mostly about one tile.
**No proof covers a whole run.**

### Proved
For `match`, these hold against all the stars of a tile:
- Each of the tile's own stars is listed once, and no other is.
- A star is matched exactly when there's a star of the other catalog inside the radius.
- Its counterpart is the nearest by the program's distance test, and a tie goes to the lower id.
- Its status is the one in the table above. So a star with two counterparts is never unambiguous,
  and nor is a star whose counterpart has two.

Those hold for any tile that's held in memory, as one of up to 262,144 rows always is, however many
rows share a position. Where many do share one, they share one answer, and it's checked at run time
that each position has one.

For `pick`, these hold against all the stars of a tile, however many share a position:
- The picks are exactly those from checking every star, for the A stars that are the tile's own. Each
  is there once, and in order.
- So none has a confusing neighbor among those stars, or an A magnitude that's out of range.
- A match of those stars calls a pick's A star unambiguous, and pairs it with the same B star.

These hold for cutting up the sky:
- Exactly one tile owns each star, however often tiles are split. That the smaller tiles replace the
  right one is checked at run time.
- However the sky is cut, the tiles that are chosen for a star include each one whose own stars it can
  affect, and none twice. That holds across zero too.

These hold for a field:
- A position is in the field exactly when the distance test puts it at most `--within` from the target.
- The program leaves out the stars that are over twice the radius from the field, or twice `--clear` for
  `pick`. That changes no line or pick of a star in the field.
- `match`'s filter keeps exactly the lines of the field's stars, unchanged and in order. The filter
  for `pick` is only tested.

### What those proofs assume
The prover can't follow a sine. So the proofs assume some bounds on trigonometry and rounding, such as
that a rough distance is never wrong when it puts a star clearly inside the radius. **Those bounds are
only tested,** at their worst cases and at radii from 0 to 180 degrees. They're
[listed below](#the-assumed-bounds).

The proofs for `match` also assume that each record from the disk holds a valid star. The proofs above
are about the runs that finish, and don't rule out a crash. Indexes and overflows are checked at run time.

### Only tested
- **The whole list equals the one from checking every pair,** for `match`, for `pick` and for a field.
  That takes in reading the options and the catalogs, the trip to the disk and back, joining the stages
  and printing. It's tested byte for byte on generated skies: at the poles, across zero, in crowded
  fields, with ties and repeats, and with stars a microarcsecond to each side of each limit and edge.
  About 300,000 stars are also compared with an independent matcher and picker in Python, and six
  million are checked to be listed once each.
- `match` gives the right list for a tile that has too many repeats to be held in memory. That's one of
  over 262,144 rows at no more than 131,072 positions, as at a large placeholder.
- Ids, angles and magnitudes are read and rounded rightly, and the lines are printed rightly.
- The distance test agrees with vector algebra to its rounding, and is the same from either end.
- A bad line, a catalog that ends inside a line, a catalog that changes or a failing disk gives a
  reason, and never a list that passes for complete.
- Memory doesn't grow with the catalogs, repeats and wide radii are quick, and a placeholder takes at
  most five times the usual temporary space.

## For programmers
NOTES.md has the rules that must always hold. A change has to pass `stet prove --thorough` and
`stet test --thorough --scripts`. Without `--thorough`, the scripts get a build that's too slow for
their time limits.

### How it works
Both catalogs are spilled to disk in tiles, each of which is a run of declination bands, or part of
one very full band (src/tiles.stet, src/spills.stet). A tile also gets a copy of the stars within
twice the radius of its edge, so that it sees a counterpart's neighbors too. Each core then takes a
tile, sorts each band by right ascension (src/sorting.stet), and slides a window along it and its two
neighbors (src/walk.stet). The window widens toward the poles, and wraps around at zero. Each star gets a
*verdict*, which is its counterpart and its status (src/verdicts.stet). The cores turn those into lines
(src/listing.stet), and print them in order (src/printing.stet).

A tile's rows on the disk are its *pile*. A pile that's too large for memory is split into *pieces*, which
are spilled again (src/splitting.stet). No cut can part rows at one position (src/positions.stet), so a
tile with many of those is a *clump*. Up to two rows stand in for each of its positions on the walk
(src/clumps.stet). If its rows don't fit in memory, they're listed from the disk (src/disk_sorting.stet).

Where a window has thousands of stars, or many stars tie, reading each one's window would be slow. The
tile then gets a k-d tree for each catalog, and those are searched instead (src/trees.stet).

`pick` cuts the same tiles as a match at a radius of `--clear`, and spills the magnitudes too. It keeps
at most two rows of a catalog at each position, including the brightest (src/repeats.stet). It then
searches outward from each A star, until one star rules it out (src/picking.stet).

With a field, only the stars in it or within twice the radius of it are spilled, or twice `--clear` for
`pick` (src/fields.stet). Those are matched as usual, and the lines from outside the field are dropped.

Three jobs have a quick version that uses vector instructions. Each one leaves what it can't be sure
of to the plain version, so that the answers are the same.

| Job | Quick | Plain |
|-|-|-|
| Reading a line | src/usual_lines.stet | `parse_line` in src/catalogs.stet |
| Finding a star's counterpart and status | src/screening.stet | src/searching.stet, src/verdicts.stet, src/trees.stet |
| A separation, and its line of the list | src/separations.stet, src/lines.stet | src/sky.stet, `plain_line` |

### Where the proofs are
The claims for `match` are in src/walk.stet and src/clump_walk.stet, in the words of src/rules.stet.
Those for `pick` are in src/picking.stet, in the words of src/pick_rules.stet. Those for a field are in
src/fields.stet, src/field_rules.stet and src/pairings.stet. The longer proofs are in src/proofs/.

More is proved of dividing the sky (src/tiles.stet, src/bands.stet, src/catalogs.stet, src/splitting.stet):
- A star that's been read and passed on to be spilled is sent to all of those tiles, unless it's beyond
  the field's margin. That every line is passed on exactly once, and that a split sends each star on
  by its true position, is only tested.
- A piece of a split tile that has a placeholder isn't spilled again, but takes its stars from a patch
  of the whole tile's. That patch has every star that can affect the piece's own. Picking them out as
  they're read is only tested.
- The quick way to find a star's band is exact. All that can affect the star's line is in that band,
  or the next one up or down.

More is proved of sorting and storing (src/sorting.stet, src/records.stet, src/magnitudes.stet):
- `match` sorts a tile that's in memory by band, then eastward, then in the order that its rows came
  from the disk. None is lost.
- A star that the plain reader packs into 20 bytes unpacks as the same star, with every digit of its
  id. The quick reader takes most ordinary lines and does its own packing, which is only tested.
- A magnitude's two bytes unpack as the same magnitude.

For a clump that isn't held in memory, the stand-ins are proved to have their positions' lowest ids, and
to be matched rightly among themselves. Reading all the rows, and listing them from the disk, is only
tested.

### The assumed bounds
The claims about matches, picks, margins and which stars can affect another assume these bounds, which
src/bounds.stet states:
- The quick search measures roughly, in ticks of 0.3 milliarcseconds. It's never wrong when it calls
  a star clearly inside the radius, clearly outside it, or clearly further than another. It allows
  3 ticks for rounding two positions, and 1 part in 100,000 for F32 arithmetic.
- A star's window is wide enough to hold its counterparts, and the stars around them.
- Rounding to ticks keeps angles in order, and a star is no distance from itself.
- For `match`'s trees, two stars within a distance have a chord that's no longer than that distance's,
  but for about a milliarcsecond of rounding.
- For a field's margin, going by way of a third star is no shorter, but for a microarcsecond.

They're only tested. src/bounds.tests tries them on their own, at radii from 0 to 180
degrees: just at the radius, on the edges of bands, beside the poles and zero, and at the corners of
ticks. src/measures.tests shows that F32 arithmetic loses under a tenth of what's allowed for it.

### Where the tests are
Each module's tests are beside it, and those of a quick version compare it with the plain one.
src/all_pairs.tests is the model that checks every pair. src/main.tests and src/commands/ run the whole
program on a simulated machine. The scripts in test/ run the built program, and share test/helpers.py.

| Script | What it checks |
|-|-|
| against_grid.py, picks.py | The lists agree with an independent matcher and picker. |
| tile_edges.py | Stars count across the edges of bands, to the microarcsecond. |
| fields.py | A field has the whole sky's lines, and a small one takes little space and no more time. |
| large.sh | Six million stars are listed once each, on one core or all, from files or pipes. |
| run.sh, changes.py, long_lines.py | A catalog that's cut short, changes or has a line of 100 MB is refused. |
| memory.py, pick_sizes.py | Memory hardly grows, up to 5 million rows a catalog for `match` and 10 million for `pick`. |
| repeats.py, searches.py, poles.py | Repeats, ties, wide radii and rows at a pole are quick. |
| placeholders.py | A placeholder takes at most five times the usual space. slow/placeholders.sh has more cases. |
