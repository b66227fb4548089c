import random { Rng }
import system { FakeDisk, FakeEnv, FakeStdout }
import ./all_pairs { match_all_pairs, plain_listing }
import ./bands { Bands }
import ./fixtures { Few, open_catalogs, save_stars, sizes_of }
import ./matching
import ./sizes { Sizes }
import ./made_up { scatter }
import ./sky { Arc, Catalog, Dec, Star, arcsecond, degree, full_turn, half_turn, quarter_turn }

with Fs, Disk, FileInfo, FileControl = FakeDisk.new(), Env = FakeEnv.new()
with Stdout, Console = FakeStdout.new()

fn expect_same_as_all_pairs(stars: [Star], radius: Arc, sizes: Sizes) {
  save_stars(stars)
  before = Stdout.out.size
  matching.print_matches(open_catalogs(), Bands { radius }, sizes)
  expect Stdout.out[before..].utf8()
    == plain_listing(stars.sorted_by(star => Int(star.catalog)), radius)
}

fn numbered(stars: [Star]) -> List<Star> {
  List.filled_by(stars.size, id => Star { ..stars[id], id })
}

test "any stars at any radius match as all pairs do" (stars: List<Star>, radius: Arc, few: Few) {
  expect_same_as_all_pairs(numbered(stars), radius, sizes_of(few))
}

// Every one of these is at right ascension zero. At a small radius, all but the last lie on the
// edge between two bands.
const hard_places: List<Dec> = [
  0,
  70 * degree,
  quarter_turn - 120 * arcsecond,
  quarter_turn - 60 * arcsecond,
  quarter_turn,
  60 * arcsecond - quarter_turn,
  -quarter_turn,
  -41 * degree - 7,
]

test "clusters at the poles and across zero match as all pairs do" (seed: Int, few: Few) {
  var rng = random.new(seed)
  radius =
    rng.choice([3, arcsecond, 29 * arcsecond, 45 * arcsecond, degree, 20 * degree]) else never
  var stars = List<Star>()
  for center in hard_places {
    // At this density, each of the four verdicts is common.
    for _ in 0..10 {
      (ra, dec) = scatter(edit rng, 0, center, 3 * radius)
      stars.push(Star { catalog: if rng.chance(0.5) { :a } else { :b }, id: stars.size, ra, dec })
    }
  }

  expect_same_as_all_pairs(stars, radius, sizes_of(few))
}

test "a chain of stars that are exactly one radius apart matches as all pairs do" {
  radius = each(0, 1, arcsecond, 30 * arcsecond, 10 * degree)
  for shift in [-1, 0, 1] {
    var eastward = List<Star>(), northward = List<Star>(), over_the_pole = List<Star>()
    for id in 0..3 {
      star = Star { catalog: if id == 1 { :b } else { :a }, id, ra: 0, dec: 0 }
      offset = (id - 1 + shift) * radius
      eastward.push(Star { ..star, ra: offset.floor_mod(full_turn) })
      northward.push(Star { ..star, dec: offset })
      ra = if offset < 0 { half_turn } else { 0 }
      over_the_pole.push(Star { ..star, ra, dec: quarter_turn - offset.abs() })
    }

    for stars in [eastward, northward, over_the_pole] {
      expect match_all_pairs(stars, radius).all(row => row.status == "ambiguous")
      expect_same_as_all_pairs(stars, radius, sizes_of(1))
    }
  }
}

// Every tile is split. The chain starts just inside the edge of a band or a column and crosses it,
// so its first star is only ambiguous if its tile has the third.
test "a chain across the edge of a split tile matches as all pairs do, at any radius" (seed: Int) {
  var rng = random.new(seed)
  radius = rng.below(29 * arcsecond) >> rng.below(12)
  column_edge = rng.choice([0, rng.below(4096) * (full_turn / 4096)]) else never
  (start, step) = rng.choice([(-1, radius), (0, -radius)]) else never
  is_along_a_band = rng.chance(0.5)
  stars = List.filled_by(3, id => Star {
    catalog: if id == 1 { :b } else { :a },
    id,
    ra: (column_edge + if is_along_a_band { start + id * step } else { 0 }).floor_mod(full_turn),
    dec: if is_along_a_band { 0 } else { start + id * step },
  })

  expect match_all_pairs(stars, radius).all(row => row.status == "ambiguous")
  expect_same_as_all_pairs(stars, radius, sizes_of(1))
}

// With so few positions, most stars share theirs.
type Step = Int where 0 <= it <= 2

test "stars at the same position match as all pairs do" (
  places: List<(Catalog, Step, Step)>,
  few: Few,
) {
  stars = places.map(((catalog, east, north)) => Star { catalog, id: 0, ra: east, dec: north })
  expect_same_as_all_pairs(numbered(stars), 1, sizes_of(few))
}

fn any_catalog(edit rng: Rng) -> Catalog {
  if rng.chance(0.5) { :a } else { :b }
}

fn any_id(edit rng: Rng) -> Int { rng.below(Int.max_value()) >> rng.below(63) }

// These have enough stars in a band for the screening's usual path, which takes sixteen at a time.
test "crowded fields match as all pairs do" (seed: Int, few: Few) {
  var rng = random.new(seed)
  radius = rng.choice([500, arcsecond, 30 * arcsecond, 200 * arcsecond, degree]) else never
  center = rng.choice(hard_places) else never
  (middle, spread) = (rng.below(4) * quarter_turn, rng.between(2, 12) * radius)
  stars = List.filled_by(120, _ => {
    (ra, dec) = scatter(edit rng, middle, center, spread)
    Star { catalog: any_catalog(edit rng), id: any_id(edit rng), ra, dec }
  })

  expect_same_as_all_pairs(stars, radius, Sizes { ..sizes_of(few), max_tile_stars: 30 * few })

  // Now some of the windows are too full to be screened.
  expect_same_as_all_pairs(stars, radius, Sizes { max_screened: few * few })
}

// Each star has neighbors within a tick or two of the radius, and of each other's distance.
test "stars that are too close to call match as all pairs do" (seed: Int) {
  var rng = random.new(seed)
  radius = rng.choice([arcsecond, 30 * arcsecond]) else never
  jitter = rng.choice([0, 1, 300, 2000]) else never
  stars = List.filled_by(100, _ => Star {
    catalog: any_catalog(edit rng),
    id: any_id(edit rng),
    ra: degree + rng.below(40) * radius + rng.between(-jitter, jitter),
    dec: rng.between(-2, 2) * radius + rng.between(-jitter, jitter),
  })

  for sizes in [Sizes {}, Sizes { max_rereads: 0 }] {
    expect_same_as_all_pairs(stars, radius, sizes)
  }
}

test "many rows at one position match as all pairs do" {
  (ra, others) = (each(0, degree), each(0, 1, 2))
  clump = List.filled(50, Star { catalog: :a, id: 0, ra, dec: 0 })
  beside = List.filled_by(others, step => Star { catalog: :b, id: 0, ra: ra + step, dec: 0 })
  expect_same_as_all_pairs(numbered(clump + beside), arcsecond, Sizes {})
}

// A few positions have most of the rows. They're at the corner of four tiles, or beside a pole.
test "clumps that don't fit in memory match as all pairs do" (seed: Int, few: Few) {
  var rng = random.new(seed)
  center = rng.choice(hard_places) else never
  positions = List.filled_by(rng.between(1, 9), _ => Star {
    catalog: any_catalog(edit rng),
    id: 0,
    ra: (rng.between(-2, 2) * arcsecond * 7 / 10).floor_mod(full_turn),
    dec: (center + rng.between(-2, 2) * arcsecond * 7 / 10).clamp(-quarter_turn, quarter_turn),
  })

  var stars = positions.flat_map(position => {
    List.filled_by(rng.choice([1, 1, 2, 3, 25]) else never, _ => Star {
      ..position,
      id: any_id(edit rng),
    })
  })

  rng.shuffle(edit stars)
  expect_same_as_all_pairs(stars, arcsecond, Sizes { ..sizes_of(few), max_tile_stars: 4 * few })
}

// With no repeats allowed, nearly every tile is a clump, even one of many bands.
test "repeats in a tile that fits in memory match as all pairs do" (seed: Int, few: Few) {
  var rng = random.new(seed), stars = List<Star>()
  radius = rng.choice([0, arcsecond, 45 * arcsecond, 20 * degree]) else never
  for center in hard_places {
    for _ in 0..4 {
      (ra, dec) = scatter(edit rng, 0, center, 2 * radius)
      catalog = any_catalog(edit rng)
      for _ in 0..(rng.choice([1, 1, 1, 2, 6]) else never) {
        stars.push(Star { catalog, id: any_id(edit rng), ra, dec })
      }
    }
  }

  rng.shuffle(edit stars)
  expect_same_as_all_pairs(stars, radius, Sizes { max_tile_stars: 30 * few, max_repeats: 0 })
}

test "rows at a pole match as all pairs do, whatever their right ascensions" (seed: Int, few: Few) {
  var rng = random.new(seed)
  pole = rng.choice([-quarter_turn, quarter_turn]) else never
  radius = rng.choice([0, arcsecond, 45 * arcsecond, 50 * degree]) else never
  var places = List.filled_by(rng.below(4), _ => scatter(edit rng, 0, pole, 2 * radius))
  for _ in 0..rng.between(1, 40) { places.push((rng.below(full_turn) >> rng.below(42), pole)) }
  chance_of_a = rng.choice([0.5, 0.95]) else never
  stars = places.map(((ra, dec)) => Star {
    catalog: if rng.chance(chance_of_a) { :a } else { :b },
    id: any_id(edit rng),
    ra,
    dec,
  })

  expect_same_as_all_pairs(stars, radius, Sizes { ..sizes_of(few), max_tile_stars: 4 * few })
}

// Some of the stretches are spilled again, some more than once, and many rows tie.
test "a pole's rows are listed in order, however they're bunched" (seed: Int, few: Few) {
  var rng = random.new(seed)
  bunches = List.filled_by(rng.between(1, 12), _ => rng.below(half_turn))
  stars = List.filled_by(150, _ => Star {
    catalog: any_catalog(edit rng),
    id: any_id(edit rng),
    ra: (rng.choice(bunches) else never) + (rng.below(degree) >> rng.below(40)),
    dec: -quarter_turn,
  })

  expect_same_as_all_pairs(stars, arcsecond, Sizes { ..sizes_of(few), max_tile_stars: 4 * few })
}

test "a clump's rows all count as counterparts, and the lowest id is listed" {
  rows = each(5, max_pairings, max_pairings + 1)
  clump = List.filled_by(rows, row => Star { catalog: :a, id: (row + 2) % rows + 9, ra: 0, dec: 0 })
  stars = clump + [Star { catalog: :b, id: 1, ra: each(0, 5), dec: each(0, -5) }]
  expect plain_listing(stars, arcsecond).contains("B,1,9,")
  expect_same_as_all_pairs(stars, arcsecond, Sizes { max_tile_stars: 4 })
}

// The ids are on both sides of a carry, where a comparison of their text, their floats or just some
// of their digits goes wrong. The tile is walked as it is, as a clump in memory or on the disk, or
// with trees.
test "ties between close ids go as all pairs do, however a tile is matched" (seed: Int) {
  var rng = random.new(seed)
  carries = [10.pow(rng.between(1, 18)), 1 << rng.between(4, 62), Int.max_value() - 9]
  carry = rng.choice(carries) else never
  stars = List.filled_by(24, _ => Star {
    catalog: any_catalog(edit rng),
    id: carry + rng.between(-9, 9),
    ra: degree + rng.below(3),
    dec: 30 * arcsecond,
  })

  for sizes in [
    Sizes {},
    Sizes { max_repeats: 0 },
    Sizes { max_tile_stars: 12 },
    Sizes { max_rereads: 0 },
  ] {
    expect_same_as_all_pairs(stars, arcsecond, sizes)
  }
}

test "a separation that doesn't fit in 32 bits is printed in full" {
  star = Star { catalog: :a, id: 1, ra: 0, dec: 0 }
  offset = 3_100_000_000
  expect_same_as_all_pairs(
    [star, Star { catalog: :b, id: 2, ra: offset, dec: offset }],
    2 * degree,
    Sizes {},
  )
}
