import system { FakeDisk, FakeEnv }
import ./bands { Bands }
import ./fixtures { Few, spill_whole_sky, stars_in }
import ./sky { Star, degree }

with Fs, Disk, FileInfo, FileControl = FakeDisk.new(), Env = FakeEnv.new()

const wide = Bands { radius: degree }

test "a pile keeps its stars in order, whichever cores wrote them" (stars: List<Star>, few: Few) {
  (spill, piles) = spill_whole_sky(stars, wide, Sizes { block_stars: few, write_bytes: 16 * few })
  expect stars_in(spill, piles[0]) == stars
  expect io.list_names(io.temp_folder()).is_empty()
}

test "a file that's been cut short is a failure, and not fewer stars" (star: Star) {
  (spill, piles) = spill_whole_sky([star, star], wide, Sizes {})
  spill.files[0].resize(2 * record_size - 1)
  expect stars_in(spill, piles[0]) fails io.Error { reason: :changed, .. }
}
