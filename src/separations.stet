// Works out a small separation to the same microarcsecond as `sky.separation`, with short series in
// place of the haversine formula's sines and arcsine, and with no branch.
import math { pi }
import ./floats { round_to_whole, to_float }
import ./records { Record }
import ./sky { arcsecond, full_turn, half_turn }

pub const limit: u32 = 100 * arcsecond

// The series are good to a part in 10^13 for a difference in right ascension up to this, which is
// 1/64 of a radian.
const max_difference = F64(half_turn) / pi / 64.0
const relative_error = 1e-12

const radians = pi / F64(half_turn)

// Returns `limit` if the separation is that large, or if it can't tell how that rounds.
pub inline fn quick_separation(one: Record, other: Record) -> u32 {
  gap = (to_float(one.ra()) - to_float(other.ra())).abs()
  across = if gap > F64(half_turn) { F64(full_turn) - gap } else { gap }
  up = (to_float(one.height()) - to_float(other.height())).abs()

  // cos(a) cos(b) is cos(mean)^2 - sin(difference / 2)^2.
  sum = to_float(one.height()) + to_float(other.height())
  cosine = sine((if sum > F64(half_turn) { F64(full_turn) - sum } else { sum }) * (0.5 * radians))
  north = chord_squared(up)
  cosines = north.mul_add(-0.25 * radians * radians, cosine * cosine)
  square = cosines.mul_add(chord_squared(across), north)

  // This is 2 asin(chord / 2), for an arc below the limit.
  arc = square.sqrt() * square.mul_add(radians * radians / 24.0, 1.0)
  rounded = round_to_whole(arc)
  is_sure = ((arc - to_float(rounded)).abs() < 0.5 - F64(limit) * relative_error)
    & (across <= max_difference)
    & (arc < F64(limit))
  if is_sure { u32.wrap(rounded) } else { limit }
}

// Returns (2 sin(angle / 2))^2, for a small angle.
inline fn chord_squared(angle: F64) -> F64 {
  square = angle * angle
  small = square * (radians * radians)
  square * small.mul_add(small.mul_add(1.0 / 360.0, -1.0 / 12.0), 1.0)
}

// The Taylor series, for an angle from 0 to pi / 2 radians. Its next term is under 5e-14.
inline fn sine(angle: F64) -> F64 {
  square = angle * angle
  var sum = 1.0 / 355_687_428_096_000.0
  sum = sum.mul_add(square, -1.0 / 1_307_674_368_000.0)
  sum = sum.mul_add(square, 1.0 / 6_227_020_800.0)
  sum = sum.mul_add(square, -1.0 / 39_916_800.0)
  sum = sum.mul_add(square, 1.0 / 362_880.0)
  sum = sum.mul_add(square, -1.0 / 5040.0)
  sum = sum.mul_add(square, 1.0 / 120.0)
  sum = sum.mul_add(square, -1.0 / 6.0)
  angle * sum.mul_add(square, 1.0)
}
