// Each bound is tried where it's tightest: for stars that are just a radius apart, on the edges of
// bands, beside the poles and zero, and at the corners of ticks, where rounding moves them most.
import math
import random { Rng }
import ./measures { turn_ticks }
import ./sky { Arc, arcsecond, degree, full_turn, quarter_turn }

fn at(ra: Int, dec: Int) -> Star {
  Star {
    catalog: :a,
    id: 0,
    ra: ra.floor_mod(full_turn),
    dec: dec.clamp(-quarter_turn, quarter_turn),
  }
}

fn start_of_tick(tick: Int) -> Int { Int((i128(tick) * full_turn + turn_ticks - 1) / turn_ticks) }

// Returns the first and last angles that round to the same tick as this one.
fn ends_of_tick(angle: Int) -> [Int; 2] {
  tick = Int(i128(angle) * turn_ticks / full_turn)
  [start_of_tick(tick), start_of_tick(tick + 1) - 1]
}

fn with_corners(star: Star) -> List<Star> {
  var stars: List<Star> = [star]
  for ra in ends_of_tick(star.ra) {
    for height in ends_of_tick(star.dec + quarter_turn) {
      stars.push(at(ra, height - quarter_turn))
    }
  }

  stars
}

// `bearing` is in radians east of north.
fn step_from(star: Star, distance: Int, bearing: F64) -> Star {
  arc = sky.to_radians(distance)
  (north, east) = (arc.sin() * bearing.cos(), arc.sin() * bearing.sin())
  (sin_dec, cos_dec) = (sky.to_radians(star.dec).sin(), sky.cos_dec(star.dec))
  outward = arc.cos() * cos_dec - north * sin_dec
  up = arc.cos() * sin_dec + north * cos_dec
  at(star.ra + to_angle(east.atan2(outward)), to_angle(up.atan2(outward.hypot(east))))
}

fn to_angle(radians: F64) -> Int { sky.from_radians(radians).round().to_int() else never }

// These are the compass points, the two that reach furthest in right ascension, and any other.
fn hard_bearings(edit rng: Rng, star: Star, distance: Int) -> List<F64> {
  widest = (sky.to_radians(star.dec).tan() * sky.to_radians(distance).tan()).clamp(-1.0, 1.0).acos()
  List.filled_by(8, point => F64(point) * math.pi / 4.0) + [widest, -widest, rng.float() * math.tau]
}

// Returns the southernmost band whose window isn't the whole band, or else the equator's.
fn first_narrow_band(bands: Bands, half_width: fn(Int) -> Arc) -> Int {
  var band = 0
  while band < bands.count() / 2 and half_width(band) == half_turn { band += 1 }
  band
}

fn hard_star(edit rng: Rng, bands: Bands) -> Star {
  from_pole = rng.choice([
    0,
    first_narrow_band(bands, band => bands.inner_half_width(band)),
    first_narrow_band(bands, band => bands.half_width(band)),
    min(rng.below(5), bands.count() - 1),
    bands.count() / 2,
    rng.below(bands.count()),
  ]) else never

  band = if rng.chance(0.5) { from_pole } else { bands.count() - 1 - from_pole }
  up = rng.choice([
    0,
    bands.height() - 1,
    rng.below(2000),
    bands.radius / 2,
    rng.below(bands.height()),
  ])
  ra = rng.choice([0, -1, half_turn, rng.below(full_turn)])
  at(ra else never, bands.south_edge(band) + (up else never))
}

// A band is at its thinnest, compared with the radius, from 30 arcseconds on.
const hard_radii: List<Arc> = [0, 1, 30 * arcsecond - 1, 30 * degree, quarter_turn, half_turn]

fn each_hard_star(seed: Int, try_star: fn(edit Rng, Bands, Star)) {
  var rng = random.new(seed)
  for radius in hard_radii + List.filled_by(39, bits => rng.between(1 << bits, 2 << bits)) {
    bands = Bands { radius }
    corners = with_corners(hard_star(edit rng, bands))
    star = rng.choice(corners) else never
    try_star(edit rng, bands, star)
  }
}

// Returns stars all around this one, on each side of a distance from it.
fn ring_around(edit rng: Rng, star: Star, distance: Int) -> List<Star> {
  hard_bearings(edit rng, star, distance).flat_map(bearing => {
    with_corners(step_from(star, distance, bearing)) + [step_from(star, distance + 1, bearing)]
  })
}

test "ticks keep angles in order, where one tick ends and the next begins" (tick: u32) {
  for edge in [Int(tick), 1, turn_ticks / 2, turn_ticks - 1, turn_ticks] {
    start = start_of_tick(edge)
    for angle in max(start - 2, 1)..min(start + 2, full_turn) {
      expect ticks_keep_order(angle - 1, angle)
      expect ticks_keep_order(0, angle) and ticks_keep_order(angle, full_turn - 1)
    }
  }
}

test "the limits are safe for stars on each side of the radius" (seed: Int) {
  each_hard_star(seed, (edit rng, bands, star) => {
    for other in ring_around(edit rng, star, bands.radius) {
      expect limits_are_safe(bands, star, other)

      // The tightest radii for a pair are the least that has it inside, and the one below that.
      arc = separation(star, other)
      expect limits_are_safe(Bands { radius: arc }, star, other)
      expect limits_are_safe(Bands { radius: max(arc - 1, 0) }, star, other)
    }
  })
}

test "the margin is safe for stars that are about equally far" (seed: Int) {
  each_hard_star(seed, (edit rng, bands, star) => {
    distance = rng.choice([bands.radius, max(bands.radius - 500, 0), rng.between(0, bands.radius)])
    ring =
      ring_around(edit rng, star, distance else never).sorted_by(other => separation(star, other))

    // The worst rival for each star is the one that measures most, of those that are no further.
    var worst = ring[0]
    for near in ring {
      expect margin_is_safe(bands, star, near, worst) and margin_is_safe(bands, star, worst, near)
      from = Point.of(star)
      if from.measure_to(Point.of(near)) > from.measure_to(Point.of(worst)) { worst = near }
    }
  })
}

test "a band's half width is enough for two steps of the radius" (seed: Int) {
  each_hard_star(seed, (edit rng, bands, star) => {
    for bearing in hard_bearings(edit rng, star, 2 * bands.radius) {
      for step in max(bands.radius - 1, 0)..=bands.radius {
        counterpart = step_from(star, step, bearing)
        for extra in 0..=1 {
          expect width_is_enough(
            bands,
            star,
            counterpart,
            step_from(star, 2 * step + extra, bearing),
          )
        }
      }
    }
  })
}

test "no star that's on the way to another is a shortcut" (seed: Int) {
  each_hard_star(seed, (edit rng, bands, star) => {
    far_away = rng.choice([0, 1, degree, quarter_turn, half_turn - bands.radius]) else never
    distance = max(far_away - (rng.below(degree) >> rng.below(34)), 0)
    for bearing in hard_bearings(edit rng, star, distance) {
      (via, to) =
        (step_from(star, distance, bearing), step_from(star, distance + bands.radius, bearing))
      expect is_no_shortcut(star, via, to) and is_no_shortcut(to, via, star)
    }
  })
}

test "a chord is safe at the least limit that has its star inside" (seed: Int) {
  each_hard_star(seed, (edit rng, bands, star) => {
    for other in ring_around(edit rng, star, bands.radius) {
      expect chord_is_safe(star, other, separation(star, other))
    }
  })
}

test "the bounds hold for any stars" (radius: Arc, star: Star, second: Star, third: Star) {
  expect try_bounds(Bands { radius }, star, second, third)
  expect is_no_shortcut(star, second, third)
  expect chord_is_safe(star, second, radius)
}
