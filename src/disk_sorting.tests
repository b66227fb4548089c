import system { FakeDisk, FakeEnv }
import ./fixtures { Few, sizes_of, spill_whole_sky }
import ./sky { Star, degree }

with Fs, Disk, FileInfo, FileControl = FakeDisk.new(), Env = FakeEnv.new()

test "rows come by band and then eastward, and ties keep their order" (
  stars: List<Star>,
  few: Few,
) {
  bands = Bands { radius: degree }
  (spill, piles) = spill_whole_sky(stars, bands, sizes_of(few))
  var listed = List<Star>()
  DiskSorter.new(spill, piles[0], bands, sizes_of(few)).each_own(row => listed.push(row.star()))
  expect listed == stars.sorted_by(star => (bands.band_of(star.dec), star.ra))
}
