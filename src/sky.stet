// Stars, and the one distance test that the whole program uses.
//
// Every angle is a whole number of microarcseconds. Differences, the wrap at zero and comparisons
// with the radius are then exact, and floats appear only inside the trigonometry.
import math { pi }

pub const arcsecond = 1_000_000
pub const degree = 3600 * arcsecond
pub const quarter_turn = 90 * degree
pub const half_turn = 180 * degree
pub const full_turn = 360 * degree

// Right ascension is the east-west angle, and declination is the north-south one.
pub type Ra = Int where 0 <= it < full_turn
pub type Dec = Int where -quarter_turn <= it <= quarter_turn

// An angle along a great circle, such as a separation or a radius.
pub type Arc = Int where 0 <= it <= half_turn

pub type Id = Int where 0 <= it
pub type Catalog = a | b
pub data Star { catalog: Catalog, id: Id, ra: Ra, dec: Dec }

pub fn to_radians(angle: Int) -> F64 { F64(angle) * (pi / F64(half_turn)) }

pub fn from_radians(radians: F64) -> F64 { radians * (F64(half_turn) / pi) }

// Measuring from the pole keeps this accurate near it, and makes it exactly 0 there.
pub fn cos_dec(dec: Dec) -> F64 { to_radians(quarter_turn - dec.abs()).sin() }

// Returns the angle between two stars, to the nearest microarcsecond.
pub fn separation(one: Star, other: Star) -> Arc {
  claim result >= dec_gap(one, other)

  // At a pole, the gap in right ascension would be multiplied by a cosine of exactly 0, and the
  // true angle is never less than the gap in declination. Saying both here lets clumps and bands
  // rely on them without an argument about rounding.
  across = if is_pole(one.dec) or is_pole(other.dec) { 0 } else { ra_gap(one, other) }
  max(dec_gap(one, other), great_circle(one.dec, other.dec, across))
}

pub inline fn is_pole(dec: Int) -> Bool { dec.abs() == quarter_turn }

pub spec fn is_same_place(one: Star, other: Star) -> Bool {
  one.dec == other.dec and (one.ra == other.ra or one.dec.abs() == quarter_turn)
}

// The distance test. It returns the separation if that's at most `radius`.
pub inline fn separation_within(one: Star, other: Star, radius: Arc) -> Arc? {
  claim if separation(one, other) returns whole {
    result == if whole <= radius { some(whole) } else { none }
  }

  if dec_gap(one, other) > radius { return none }
  arc = separation(one, other)
  if arc <= radius { arc } else { none }
}

pub fn dec_gap(one: Star, other: Star) -> Arc { (one.dec - other.dec).abs() }

// Returns the difference in right ascension, going the shorter way around.
pub fn ra_gap(one: Star, other: Star) -> Arc {
  gap = (one.ra - other.ra).abs()
  min(gap, full_turn - gap)
}

// The haversine formula loses digits as it nears 180 degrees, so beyond 90 this measures to the
// point opposite the second one.
fn great_circle(dec: Dec, other_dec: Dec, across: Arc) -> Arc {
  near_side = haversine_between(dec, other_dec, across)
  if near_side <= 0.5 { return arc_of_haversine(near_side) }
  half_turn - arc_of_haversine(haversine_between(dec, -other_dec, half_turn - across))
}

fn haversine_between(dec: Dec, other_dec: Dec, across: Arc) -> F64 {
  haversine((dec - other_dec).abs()) + cos_dec(dec) * cos_dec(other_dec) * haversine(across)
}

fn haversine(arc: Arc) -> F64 {
  sine = (0.5 * to_radians(arc)).sin()
  sine * sine
}

fn arc_of_haversine(value: F64) -> Arc {
  from_radians(2.0 * value.sqrt().asin()).round().to_int(0, half_turn)
    else panic("a haversine is between 0 and 1")
}
