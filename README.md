# starmatch

Cross-matches two star catalogs that may be too large for memory. For every star of both, it lists
the nearest counterpart inside a radius, their separation, and whether the match is unambiguous.

    stet build -o tmp/starmatch
    tmp/starmatch invent a --stars 1000000 > tmp/a.csv    # two made-up surveys of one sky
    tmp/starmatch invent b --stars 1000000 > tmp/b.csv
    tmp/starmatch match tmp/a.csv tmp/b.csv --radius 1 > tmp/matches.csv
    grep '^A,.*,unambiguous$' tmp/matches.csv | head -3   # reference stars

A catalog is a CSV file or a pipe with just these three columns. An id is a whole number, and the
angles are in degrees. The radius is in arcseconds, and a star exactly at it is inside.

    id,ra,dec
    1,253.05182223,2.34256692

The list has a line for each star:

    catalog,id,counterpart,separation_arcsec,status
    A,541700,541700,0.152472,unambiguous
    B,541700,541700,0.152472,unambiguous
    A,474326,,,unmatched

| Status | Inside the radius |
|-|-|
| `unambiguous` | The two stars have each other, and no other star of either catalog. |
| `crowded` | Each is the other's only counterpart, but one has a neighbor in its own catalog. |
| `ambiguous` | The star has a second counterpart, or its counterpart does. |
| `unmatched` | The star has no counterpart. |

The list is complete only if the exit code is 0. It's 1 for a bad line in a catalog, 2 for a bad
command line, 3 if a file can't be read or written, and 141 if the output's reader goes away.

## How it works
Both catalogs are spilled to disk in bands of declination, and each band is sorted by right
ascension (src/sorting.stet). Then a window slides along each band and its two neighbors
(src/walk.stet, src/windows.stet). It reaches twice the radius, so that it sees a counterpart's
neighbors too. It widens toward the poles, and wraps around at zero.

On four cores, at a radius of one arcsecond:

| Stars in each catalog | Time | Memory |
|-|-|-|
| 10 million, over the whole sky | 4 s | 43 MB |
| 100 million, over the whole sky | 53 s | 77 MB |
| 3 million, in one square degree | 3 s | 30 MB |

A star's cost grows with the number of stars in its window, so a radius that takes in hundreds of
them is many times slower. The temporary files take 48 bytes a star, or more if most stars are in
one small part of the sky. They go in `$TMPDIR`, or else /tmp, so make sure that's a real disk.

## What's proved, and what's tested
Proved, for the stars that the windows find around a star:
- It's matched exactly when one of the other catalog is inside the radius. The one that's chosen is
  the nearest, with the separation that the distance test gave.
- The status is the one in the table above. So a star with two counterparts is never unambiguous.

Also proved:
- All the stars that can affect a verdict are in the star's own band or the next one up or down.
- The sort key orders stars by band and then by right ascension, and a star's record on disk decodes
  to the same star.

Only tested:
- That the windows find every star that they should, so that the matches equal those from checking
  every pair. Generated skies are compared with a version that does, at the poles, across zero and
  at the edges of bands. 320,000 stars are also compared with an independent matcher in Python.
- That each star is listed exactly once, on those skies and on six million stars.
- The trigonometry of the distance test, which agrees with vector algebra to its rounding.
- Parsing, sorting, printing, and failing with a reason when the disk does.

The times and the memory were measured by hand.
