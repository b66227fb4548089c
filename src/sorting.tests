import system { FakeDisk, FakeEnv }
import ./fixtures { Few, sort_on_disk }
import ./sky { arcsecond, degree }

with Fs, Disk, FileInfo, FileControl = FakeDisk.new(), Env = FakeEnv.new()

fn expect_sorted(stars: [Star], bands: Bands, sizes: Sizes) {
  sorted = sort_on_disk(stars, bands, sizes)
  var found = List<Star>()
  records.read(sorted.file, 0, stars.size, edit found)
  expect found == stars.sorted_by(star => (bands.band_of(star.dec), star.ra))
  expect sorted.file.size() == stars.size * records.record_size
  expect sorted.band_starts.last() == stars.size
  for at, star in found {
    band = bands.band_of(star.dec)
    expect sorted.band_starts[band] <= at < sorted.band_starts[band + 1]
  }

  expect io.list_names(io.temp_folder()).is_empty()
}

test "it sorts as if all were in memory" (stars: List<Star>, piles: Few, block: Few, sort: Few) {
  sizes = Sizes { piles: piles + 1, block_stars: block, sort_stars: sort }
  expect_sorted(stars, Bands { radius: degree }, sizes)
}

test "one band, and even one position, may hold more than fits in memory" {
  stars = List.filled_by(200, id => Star { catalog: :a, id, ra: (id * 7) % 5, dec: id % 3 })
  expect_sorted(
    stars,
    Bands { radius: arcsecond },
    Sizes { piles: 4, block_stars: 3, sort_stars: 8 },
  )
}
