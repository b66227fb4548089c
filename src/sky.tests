import random

fn at(ra: Ra, dec: Dec) -> Star { Star { catalog: :a, id: 0, ra, dec } }

test "separations worked by hand" {
  expect separation(at(5, 7), at(5, 7)) == 0
  expect separation(at(0, 0), at(0, arcsecond)) == arcsecond
  expect separation(at(0, 0), at(half_turn, 0)) == half_turn
  expect separation(at(0, 0), at(half_turn - 1, 0)) == half_turn - 1
  expect separation(at(0, 45 * degree), at(quarter_turn, 45 * degree)) == 60 * degree

  // At 60 degrees north, a step east is half as long as at the equator.
  expect separation(at(0, 60 * degree), at(2 * arcsecond, 60 * degree)) == arcsecond
}

test "separations across zero and over a pole" {
  expect separation(at(full_turn - 3, 0), at(4, 0)) == 7
  expect separation(at(0, quarter_turn - 3), at(half_turn, quarter_turn - 4)) == 7
  expect separation(at(0, 3 - quarter_turn), at(quarter_turn, 4 - quarter_turn)) == 5
  expect separation(at(1, quarter_turn), at(200 * degree, quarter_turn)) == 0
}

test "a star exactly at the radius is inside it" {
  expect separation_within(at(0, 0), at(arcsecond, 0), arcsecond) == arcsecond
  expect separation_within(at(0, 0), at(arcsecond + 1, 0), arcsecond) is none
}

test "a separation is the same from either end" (one: Star, other: Star) {
  expect separation(one, other) == separation(other, one)
}

fn unit_vector(star: Star) -> (F64, F64, F64) {
  ra = (F64(star.ra) / 3.6e9).to_radians()
  dec = (F64(star.dec) / 3.6e9).to_radians()
  (dec.cos() * ra.cos(), dec.cos() * ra.sin(), dec.sin())
}

// A second formula, from cross and dot products, that shares no code with the first.
fn angle_between_vectors(one: Star, other: Star) -> F64 {
  (x, y, z) = unit_vector(one)
  (u, v, w) = unit_vector(other)
  cross = (y * w - z * v).hypot(z * u - x * w).hypot(x * v - y * u)
  cross.atan2(x * u + y * v + z * w).to_degrees() * 3.6e9
}

test "a separation agrees with vector algebra, at extremes" (one: Star, other: Star) {
  expect F64(separation(one, other)).is_near(angle_between_vectors(one, other), 0.51)
}

test "a separation agrees with vector algebra, at every scale" (seed: Int) {
  var rng = random.new(seed)
  for bits in 0..=40 {
    one = at(rng.below(full_turn), rng.between(-quarter_turn, quarter_turn))
    ra = (one.ra + rng.between(-(1 << bits), 1 << bits)).floor_mod(full_turn)
    dec = (one.dec + rng.between(-(1 << bits), 1 << bits)).clamp(-quarter_turn, quarter_turn)
    expect F64(separation(one, at(ra, dec))).is_near(angle_between_vectors(one, at(ra, dec)), 0.51)
  }
}
