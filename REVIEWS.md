# Reviews

Since these reviews, all three bugs have been fixed. So have the gaps on a catalog that's cut inside a
line, a placeholder's temporary space and rounded positions, and the two dense patches for `match`.

## 2027-01-08, second review, of commit df13add
I looked where the review below didn't, and found no wrong line, lost star or panic. I found one more
bug of speed. The code is the same as it was for that review, so its two bugs are still open. The times
are for `stet build`, on four cores with AVX-512.

### Bug
**At a very wide radius, `match` takes 18 minutes on two small, sparse catalogs.**

    tmp/main invent a --stars 110000 > a.csv
    tmp/main invent b --stars 110000 --seed 2 > b.csv
    tmp/main match a.csv b.csv --radius 648000 > list.csv

That radius is allowed, and is how a user asks for each star's nearest counterpart however far it is.
It should take seconds. Each catalog has 99,000 stars, or under three a square degree. `--radius 10800`
gives the very same lines in 0.1 s, and a plain loop in C over every pair takes 49 s on one core.

It took **1,105 s** on one core, and exited 0 with the right list. With `--stars 55000` it takes 275 s
at that radius, 43 s at 30 degrees and 1 s at 10 degrees.

README.md does say that a star's cost grows with its window, so the owner may choose to accept this.
I count it because what the owner accepted was dense patches, and this sky has none, and because it's
22 times as slow as having no window at all.

### Known gaps that could hurt, for the owner to decide
- **A placeholder position can take 20 times the usual temporary space.** README.md says 20 bytes
  a star, and "several times that" if a tile is too full. 10 million rows at 0,0, a file of 119 MB, take
  2.6 GB at radius 1 and 4.0 GB at radius 30, and `pick --radius 1 --clear 30` takes 4.4 GB. A disk
  that was chosen by README.md could fill up.
- **Rounded positions slow a dense patch, even with no repeated row.** The square degree in bug 1 below,
  with 3 million different positions a catalog, takes 22 s at radius 30 if they have four decimal
  places, and 8 s if they have eight. It's worth trying when that bug is fixed.
- **`pick` can hold a whole dense field at a `--clear` of arcminutes.** README.md says that it takes a
  radius of degrees, or a pole. That square degree takes 57 MB at `--clear 30`, 459 MB at 300, and
  1.6 GB at 3600, which is over six times the size of the catalogs' files.

### What I tried
- 82 skies of up to 2.5 million rows, with clumps, full bands, poles and zero, at radii from 0 to a few
  degrees, through both commands. Each gave the same lines once it was shuffled and turned or mirrored,
  which moves the cuts, and 300 stars of each agreed with my own check of every pair. So did a sample
  from one tile of 8.9 million rows, which is too many for the usual sort keys. One more sky, of
  278,000 rows at 115 degrees, ran out of time.
- Two catalogs of 225 million, as files of 7.8 GB and as pipes. By checksums, each star was listed once
  and each one-to-one match was mutual. Memory stayed under 130 MB.
- From 1 to 256 cores, without AVX-512 (under valgrind), and a large file with a byte-order mark and
  CR LF. The lists were the same, byte for byte.
- Eight signals at random moments, a closed or non-blocking output, a socket, and a reader that leaves
  early. Exit code 0 always came with a list of the full size.
- Odd file names and values of `$TMPDIR`, negative and repeated options, and `invent` at its limits.
- Rule 11, against a build of 7b06154, from before fields. The answers are the same, and the time and
  the memory are within their noise.

## 2027-01-08, of commit c374e3e
I found no wrong line, lost star or panic. I found two bugs, in which repeated rows make `match` slow.
The times are for `stet build`, on four cores with AVX-512, with the list written to a file.

### Bugs
**1. A dense catalog that has each row twice takes minutes in place of seconds.**

    field() { awk -v s=$1 'BEGIN { srand(s); print "id,ra,dec"
      for (i = 1; i <= 3000000; i++) printf "%d,%.8f,%.8f\n", i, 266 + rand(), -29 + rand() }'; }
    field 1 > a.csv; field 2 > b.csv
    (cat b.csv; tail -n +2 b.csv) > twice.csv
    tmp/main match a.csv twice.csv --radius 30 > list.csv

It should take about 5 to 10 s. With b.csv it takes 4.5 s, and with 6 million rows in B that are all
different it takes 9.8 s. The owner let dense patches stay slow "as README.md describes", which is by
the number of *different* positions in a window, and the repeats add none. NOTES.md allows repeated
lines, and README.md says that repeats are quick. A file that was appended twice, or that has a row
for each of two filters, looks like this.

It took **192 s**, with all four cores busy, and exited 0. Doubling B's rows also takes README.md's
million stars at radius 3600 from 0.26 s to 4.7 s, and its Milky Way at radius 30 from 0.5 s to 3.5 s.

**2. Rows at a pole take time by the square of their number, if their right ascensions differ.**

    awk 'BEGIN { print "id,ra,dec"
      for (i = 1; i <= 50000000; i++) printf "%d,%.6f,-90.0\n", i, (i * 137.507764) % 360 }' > pole.csv
    printf 'id,ra,dec\n1,10,20\n' > one.csv
    tmp/main match pole.csv one.csv --radius 1 > list.csv

It should take seconds. These rows are at one position, as they are when -90 is the placeholder for a
missing declination, and rule 5 says that millions of those stay quick. The same rows take 3 s if
every right ascension is 0, and `pick` takes 1 s on this very file.

It took **87 s** on one core, and exited 0. 10 million such rows take 4.2 s, and 20 million take 14 s.

### Known gaps that could hurt, for the owner to decide
README.md gives all three. The owner accepted the first two before `pick` existed.
- **A catalog that was cut short can give a bad reference star.** A is `1,10,20`. B is `7,10,20` and
  `8,10,20.0001`, and `pick --radius 1` rightly picks nothing. If B ends at `8,10,2`, the pair 1 and 7
  is picked with exit 0. Refusing a last line with no line feed would catch most such cuts.
- **Dense patches are slow.** Two catalogs of 100,000 stars within an arcminute of a pole take `pick`
  48 s and `match` 19 s at radius 0.05. Two of 20,000 in a tenth of an arcsecond take `match` 32 s.
- **A small field is still costly if the radius or `--clear` is degrees,** since its margin is matched
  too. On 10 million stars a catalog, `match --radius 36000 --around 10,10 --within 60` takes 44 s to
  list two stars, and `pick --clear 648000` takes 1.7 GB with or without a field.

### What I tried
- 9,000 small skies against my own all-pairs model, byte for byte: both commands, with and without a
  field, from files and pipes. They had radii from 0 to 180 degrees, ties, repeats, long ids, and stars
  at the poles, at zero, on band edges and a microarcsecond to each side of every limit. In 23, the
  model rounded a separation of exactly half a microarcsecond up and the program rounded it down, which
  no rule forbids. Nothing else differed.
- Four skies of 1.6 million rows, with split tiles and clumps too large to hold, against my own grid
  matcher, with fields whose edges touch the clumps. All agreed.
- Odd numbers and lines through both readers, bad lines at the edges of a file's parts and far from
  the field, and bad or missing options. README.md's `pick` examples give what it shows.
- Named pipes opened in either order, a writer or a reader that stalls for five minutes, links, one
  file as both catalogs, and the program piped into itself.
- A catalog that's cut, grown, replaced or removed during a run, a full output, a missing `$TMPDIR`,
  and limits on file size and open files. Each gave a list, or a reason and exit 3, as NOTES.md says.
- Fields from 1 to 167 degrees on 10 million stars a catalog. One degree is four to six times as quick
  as the whole sky.
