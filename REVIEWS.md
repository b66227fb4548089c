# Reviews

## 2027-01-08, of commit c374e3e
I found no wrong line, lost star or panic. I found two bugs, in which repeated rows make `match` slow.
The times are for `stet build`, on four cores with AVX-512, with the list written to a file.

### Bugs
**1. A dense catalog that has each row twice takes minutes in place of seconds.**

    field() { awk -v s=$1 'BEGIN { srand(s); print "id,ra,dec"
      for (i = 1; i <= 3000000; i++) printf "%d,%.8f,%.8f\n", i, 266 + rand(), -29 + rand() }'; }
    field 1 > a.csv; field 2 > b.csv
    (cat b.csv; tail -n +2 b.csv) > twice.csv
    tmp/main match a.csv twice.csv --radius 30 > list.csv

It should take about 5 to 10 s. With b.csv it takes 4.5 s, and with 6 million rows in B that are all
different it takes 9.8 s. The owner let dense patches stay slow "as README.md describes", which is by
the number of *different* positions in a window, and the repeats add none. NOTES.md allows repeated
lines, and README.md says that repeats are quick. A file that was appended twice, or that has a row
for each of two filters, looks like this.

It took **192 s**, with all four cores busy, and exited 0. Doubling B's rows also takes README.md's
million stars at radius 3600 from 0.26 s to 4.7 s, and its Milky Way at radius 30 from 0.5 s to 3.5 s.

**2. Rows at a pole take time by the square of their number, if their right ascensions differ.**

    awk 'BEGIN { print "id,ra,dec"
      for (i = 1; i <= 50000000; i++) printf "%d,%.6f,-90.0\n", i, (i * 137.507764) % 360 }' > pole.csv
    printf 'id,ra,dec\n1,10,20\n' > one.csv
    tmp/main match pole.csv one.csv --radius 1 > list.csv

It should take seconds. These rows are at one position, as they are when -90 is the placeholder for a
missing declination, and rule 5 says that millions of those stay quick. The same rows take 3 s if
every right ascension is 0, and `pick` takes 1 s on this very file.

It took **87 s** on one core, and exited 0. 10 million such rows take 4.2 s, and 20 million take 14 s.

### Known gaps that could hurt, for the owner to decide
README.md gives all three. The owner accepted the first two before `pick` existed.
- **A catalog that was cut short can give a bad reference star.** A is `1,10,20`. B is `7,10,20` and
  `8,10,20.0001`, and `pick --radius 1` rightly picks nothing. If B ends at `8,10,2`, the pair 1 and 7
  is picked with exit 0. Refusing a last line with no line feed would catch most such cuts.
- **Dense patches are slow.** Two catalogs of 100,000 stars within an arcminute of a pole take `pick`
  48 s and `match` 19 s at radius 0.05. Two of 20,000 in a tenth of an arcsecond take `match` 32 s.
- **A small field is still costly if the radius or `--clear` is degrees,** since its margin is matched
  too. On 10 million stars a catalog, `match --radius 36000 --around 10,10 --within 60` takes 44 s to
  list two stars, and `pick --clear 648000` takes 1.7 GB with or without a field.

### What I tried
- 9,000 small skies against my own all-pairs model, byte for byte: both commands, with and without a
  field, from files and pipes. They had radii from 0 to 180 degrees, ties, repeats, long ids, and stars
  at the poles, at zero, on band edges and a microarcsecond to each side of every limit. In 23, the
  model rounded a separation of exactly half a microarcsecond up and the program rounded it down, which
  no rule forbids. Nothing else differed.
- Four skies of 1.6 million rows, with split tiles and clumps too large to hold, against my own grid
  matcher, with fields whose edges touch the clumps. All agreed.
- Odd numbers and lines through both readers, bad lines at the edges of a file's parts and far from
  the field, and bad or missing options. README.md's `pick` examples give what it shows.
- Named pipes opened in either order, a writer or a reader that stalls for five minutes, links, one
  file as both catalogs, and the program piped into itself.
- A catalog that's cut, grown, replaced or removed during a run, a full output, a missing `$TMPDIR`,
  and limits on file size and open files. Each gave a list, or a reason and exit 3, as NOTES.md says.
- Fields from 1 to 167 degrees on 10 million stars a catalog. One degree is four to six times as quick
  as the whole sky.
