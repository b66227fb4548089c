import system { FakeDisk, FakeEnv }
import ./all_pairs { catalog_with_magnitudes }
import ./catalogs
import ./fixtures { Few, one_tile, sources_in, spill_whole_sky, stars_in }
import ./magnitudes { Source }
import ./sky { Star, arcsecond, degree }

with Fs, Disk, FileInfo, FileControl = FakeDisk.new(), Env = FakeEnv.new()

// Returns the size of the largest pile.
fn expect_split_in_order(stars: [Star], bands: Bands, sizes: Sizes) -> Int {
  var (spill, whole) = spill_whole_sky(stars, bands, sizes)
  piles = split_large(edit spill, whole, bands, sizes)

  var owned = List<Star>()
  for pile in piles {
    own = stars_in(spill, pile).filter(star => pile.tile.owns(bands.band_of(star.dec), star.ra))
    owned.append(own.sorted_by(star => (bands.band_of(star.dec), star.ra)))
  }

  expect owned == stars.sorted_by(star => (bands.band_of(star.dec), star.ra))
  piles.map(pile => pile.count).max() else 0
}

test "splitting keeps every star, and the order of ties" (stars: List<Star>, piles: Few, few: Few) {
  sizes = Sizes { piles: piles + 1, block_stars: few, max_tile_stars: few }
  _ = expect_split_in_order(stars, Bands { radius: degree }, sizes)
}

test "each star keeps its magnitude, from its line to its split tile" (
  sources: List<Source>,
  few: Few,
) {
  sizes = Sizes {
    min_part_bytes: 200 * few,
    block_stars: few,
    write_bytes: 64,
    max_tile_stars: few,
  }

  bands = Bands { radius: degree }
  io.make_folders(io.temp_folder())
  io.save("a", catalog_with_magnitudes(sources, :a))
  var spill = Spill.new(sizes, keeps_magnitudes: true)
  runs = catalogs.spill_stars(edit spill, catalogs.open(:a, "a"), one_tile(bands), sizes)

  for pile in split_large(edit spill, spills.gather(one_tile(bands).tiles, runs), bands, sizes) {
    expect owned_by(pile, bands, sources_in(spill, pile))
      == owned_by(pile, bands, sources.filter(source => source.star.catalog is :a))
  }
}

fn owned_by(pile: Pile, bands: Bands, sources: [Source]) -> List<Source> {
  sources.filter(source => pile.tile.owns(bands.band_of(source.star.dec), source.star.ra))
}

// They're on the edge of a band, so the empty band to the south gets a copy of each.
fn along_the_equator(step: Int) -> List<Star> {
  List.filled_by(200, id => Star { catalog: :a, id, ra: (id * 7) % 200 * step, dec: 0 })
}

const small = Sizes { piles: 4, block_stars: 3, max_tile_stars: 8 }

test "one band may hold more than fits in memory, and so may its neighbor" {
  stars = along_the_equator(each(5 * arcsecond, degree))
  expect expect_split_in_order(stars, Bands { radius: arcsecond }, small) <= 8
}

test "splitting stops at a clump that's all in one window" {
  expect expect_split_in_order(along_the_equator(each(0, 1)), Bands { radius: arcsecond }, small)
    == 200
}
