import random
import ./sky { degree }

test "a band is an arcminute high, or twice the radius if that's more" {
  narrow = Bands { radius: arcsecond }
  expect narrow.band_of(-quarter_turn) == 0
  expect narrow.band_of(-1) == 5399 and narrow.band_of(0) == 5400
  expect narrow.band_of(quarter_turn) == 10800
  expect Bands { radius: degree }.band_of(degree) == 45
  expect Bands { radius: half_turn }.band_of(quarter_turn) == 0
}

fn arcseconds_wide(dec: Dec) -> Int {
  bands = Bands { radius: arcsecond }
  bands.half_width(bands.band_of(dec)) / arcsecond
}

test "the window widens toward both poles, until it's the whole band" {
  expect arcseconds_wide(0) == 2
  expect arcseconds_wide(60 * degree) == 4 and arcseconds_wide(-60 * degree - 1) == 4
  expect arcseconds_wide(89 * degree) == 116
  expect arcseconds_wide(quarter_turn - 1) == 180 * 3600
  expect arcseconds_wide(-quarter_turn) == 180 * 3600
}

// For a star at this declination, tries the points on the window's edge that come closest to it.
fn expect_edge_out_of_reach(bands: Bands, dec: Dec) {
  width = bands.half_width(bands.band_of(dec))
  if width == half_turn { return }
  star = Star { catalog: :a, id: 0, ra: 0, dec }
  closest = sky.to_radians(dec).sin().atan2(sky.cos_dec(dec) * sky.to_radians(width).cos())
  for step in -2..=2 {
    edge_dec = (sky.from_radians(closest) + F64(step)).to_int_clamped(-quarter_turn, quarter_turn)
    expect sky.separation(star, Star { ..star, ra: width, dec: edge_dec }) > 2 * bands.radius + 1
  }
}

test "nothing beyond a window's edge is within twice the radius" (seed: Int) {
  var rng = random.new(seed)
  for bits in 0..38 {
    bands = Bands { radius: rng.below(1 << bits) }
    last = bands.band_of(quarter_turn)
    for band in [0, 1, 2, 3, last / 2, last - 3, last - 2, last - 1, last, rng.between(0, last)] {
      south = band * bands.height() - quarter_turn
      for dec in [south, south + bands.height() - 1] {
        if dec.abs() <= quarter_turn { expect_edge_out_of_reach(bands, dec) }
      }
    }
  }
}

test "a product finds the same band as a division, on each side of an edge" (
  radius: Arc,
  dec: Dec,
) {
  bands = Bands { radius }
  edge = bands.south_edge(bands.band_of(dec))
  for near in [dec, edge, max(edge - 1, -quarter_turn)] {
    expect bands.finder().band_at(u64(near + quarter_turn)) == bands.band_of(near)
  }
}
