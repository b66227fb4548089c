# starmatch

Cross-matches two star catalogs that may be too large for memory. For every star of both, it lists
the nearest counterpart inside a radius, their separation, and whether the match is unambiguous.

    stet build -o tmp/starmatch
    tmp/starmatch invent a --stars 1000000 > tmp/a.csv    # two made-up surveys of one sky
    tmp/starmatch invent b --stars 1000000 > tmp/b.csv
    tmp/starmatch match tmp/a.csv tmp/b.csv --radius 1 > tmp/matches.csv
    grep '^A,.*,unambiguous$' tmp/matches.csv | head -3   # reference stars

A catalog is a CSV file or a pipe with just these three columns. An id is a whole number, and the
angles are in degrees. The radius is in arcseconds, and a star exactly at it is inside.

    id,ra,dec
    1,253.05182223,2.34256692

The list has a line for each star:

    catalog,id,counterpart,separation_arcsec,status
    A,541700,541700,0.152472,unambiguous
    B,541700,541700,0.152472,unambiguous
    A,474326,,,unmatched

| Status | Inside the radius |
|-|-|
| `unambiguous` | The two stars have each other, and no other star of either catalog. |
| `crowded` | Each is the other's only counterpart, but one has a neighbor in its own catalog. |
| `ambiguous` | The star has a second counterpart, or its counterpart does. |
| `unmatched` | The star has no counterpart. |

The list is complete only if the exit code is 0. It's 1 for a bad line in a catalog, 2 for a bad
command line, 3 if a file can't be read or written, and 141 if the output's reader goes away.

## How it works
Both catalogs are spilled to disk in tiles, each of which is a run of declination bands, or part of
one very full band (src/tiles.stet, src/spills.stet). A tile also gets a copy of the stars within
twice the radius of its edge, so that it sees a counterpart's neighbors too. Each core then takes a
tile, sorts each band by right ascension (src/sorting.stet), and slides a window along it and its two
neighbors (src/walk.stet). The window widens toward the poles, and wraps around at zero.

Three jobs have a quick version that uses vector instructions. Each one leaves what it can't be sure
of to the plain version, so that the answers are the same.

| Job | Quick | Plain |
|-|-|-|
| Reading a line | src/usual_lines.stet | `parse_star` in src/catalogs.stet |
| Finding a star's counterpart and status | src/screening.stet | src/verdicts.stet |
| A separation, and its line of the list | src/separations.stet, src/lines.stet | src/sky.stet, `plain_line` |

On four cores with AVX-512, with the list written to a file:

| Stars in each catalog | Radius | Time | Memory |
|-|-|-|-|
| 10 million, with a Milky Way (bench/make_load.py) | 1 | 0.56 s | 23 MB |
| The same | 30 | 0.64 s | 30 MB |
| 100 million, over the whole sky | 1 | 9 s | 81 MB |
| 3 million, in one square degree | 1 | 0.2 s | 47 MB |
| 1 million, over the whole sky | 3600 | 0.3 s | 45 MB |

With only AVX2, the first two take about a third longer. A pipe is read by one core.

A star's cost grows with the number of stars in its window. That's steepest where thousands are too
close to tell apart at a milliarcsecond, since those all go to the plain version, on one core. The
temporary files take 20 bytes a star. They take several times that if the radius is large, or if a
tile is too full and has to be spilled again. They go in `$TMPDIR`, or else /tmp, so make sure
that's a real disk.

## What's proved, and what's tested
Proved of the plain version of a verdict, for the stars that the window finds around a star:
- It's matched exactly when one of the other catalog is inside the radius. The one that's chosen is
  the nearest, with the separation that the distance test gave.
- The status is the one in the table above. So a star with two counterparts is never unambiguous.

That version decides only the close calls. Nearly every star is decided by the screening, and that
the two agree is only tested.

Also proved:
- All the stars that can affect a verdict are in the star's own band or the next one up or down.
- A band's sort key orders stars eastward, and then by their order in the tile.
- The fields that are packed into a record come out as they went in.

Only tested:
- That the matches equal those from checking every pair. That covers the screening, and that the
  tiles and windows have every star that they should. The list for a generated sky is compared byte
  for byte with a version that checks every pair: at the poles, across zero, at the edges of bands
  and tiles, in crowded fields, and with ties. 320,000 stars are also compared with an independent
  matcher in Python.
- That each star is listed exactly once, on those skies and on six million stars.
- That a line is read, and a separation is rounded, just as the plain versions do it.
- That a star's record on disk decodes to the same star, with the digits of its id.
- The trigonometry of the distance test, which agrees with vector algebra to its rounding.
- Parsing, sorting, printing in order from several cores, and failing with a reason when the disk
  does.

The times and the memory were measured by hand.
