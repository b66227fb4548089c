// The screening's rough measure of how far apart two stars are, and limits that allow for its
// errors. It treats the sky around a star as flat, and works in ticks and F32s.
//
// A turn has 2^32 ticks, so a difference wraps around at zero by itself. A tick is about 300
// microarcseconds.
import math { pi }
import ./bands { Band, Bands }
import ./floats { round_to_whole, to_float }
import ./sky { Star, full_turn, quarter_turn }

pub const turn_ticks = 1 << 32

// Rounds down, near enough, and keeps angles in order. The angle has to be less than a full turn.
pub inline fn to_ticks(angle: u64) -> u32 {
  u32.wrap(round_to_whole(to_float(angle) * (F64(turn_ticks) / F64(full_turn)) - 0.5))
}

pub data Point {
  x: u32,       // Right ascension.
  y: u32,       // The distance from the south pole.
  cosine: F32,  // Of the declination.
}

pub fn Point.of(star: Star) -> Point {
  y = to_ticks(u64(star.dec + quarter_turn))
  Point { x: to_ticks(u64(star.ra)), y, cosine: cosine_at(y) }
}

// This is the sine of the distance to the nearer pole, to about one part in 10 million.
pub inline fn cosine_at(y: u32) -> F32 {
  angle = F32(i32.wrap(min(y, (u32(1) << 31) -% y))) * F32(2.0 * pi / F64(turn_ticks))
  square = angle * angle
  var sum = F32(-1.0 / 39_916_800.0)
  sum = sum.mul_add(square, F32(1.0 / 362_880.0))
  sum = sum.mul_add(square, F32(-1.0 / 5040.0))
  sum = sum.mul_add(square, F32(1.0 / 120.0))
  sum = sum.mul_add(square, F32(-1.0 / 6.0))
  angle * sum.mul_add(square, 1.0)
}

// Rounding two stars down to ticks changes the chord between them by less than this.
const tick_error = 3.0

// This is many times what F32 arithmetic can lose.
const float_error = 1e-5

// The rough measure is dy^2 + dx^2 cos(dec1) cos(dec2). The square of the true chord is the same
// with 2 sin(d / 2) in place of each difference d, which is less, but by a known factor at most.
pub inline fn Point.measure_to(self, other: Point) -> F32 {
  claim if other.cosine.is_nan() { result.is_nan() }

  dx = F32(i32.wrap(other.x -% @x))
  dy = F32(i32.wrap(other.y -% @y))

  // The prover doesn't know that `mul_add` passes a NaN on.
  (dx * dx) * (other.cosine * @cosine) + dy * dy
}

pub data Limits {
  half_width: Int,  // A star's window reaches this many ticks each way.
  inside: F32,      // A star that measures less than this is inside the radius.
  outside: F32,     // One that measures more than this is outside.
  stretch: F32,     // A root of a measure overstates a chord by at most this factor.
}

pub fn Limits.new(bands: Bands, band: Band) -> Limits {
  ticks_per_radian = F64(turn_ticks) / (2.0 * pi)
  half_width = Int(to_ticks(u64(bands.inner_half_width(band)))) + 2
  half_angle = 0.5 * F64(half_width) / ticks_per_radian
  stretch = half_angle / half_angle.sin() * (1.0 + float_error)
  chord = 2.0 * (0.5 * sky.to_radians(bands.radius)).sin() * ticks_per_radian
  inside = max(chord - tick_error, 0.0) * (1.0 - float_error)
  outside = (chord + tick_error) * stretch
  Limits {
    half_width,
    inside: F32(inside * inside),
    outside: F32(outside * outside),
    stretch: F32(stretch),
  }
}

// This stands for no star at all.
pub const far = F32(1e30)

// A star that measures more than the result is further away than one that measures `nearest`.
pub inline fn Limits.clearly_beyond(self, nearest: F32) -> F32 {
  margin = (nearest.sqrt() + F32(2.0 * tick_error)) * @stretch
  margin * margin
}

pub fn Limits.is_in_window(self, center: Point, other: Point) -> Bool {
  gap = (Int(other.x) - Int(center.x)).abs()
  gap < @half_width or turn_ticks - gap < @half_width
}
