// Works out many small separations at once, to the same microarcsecond as `sky.separation`.
//
// It uses short series in place of the haversine formula's sines and arcsine. Where those aren't
// accurate enough to say how a separation rounds, it asks `sky.separation`.
import hint
import math { pi }
import ./records { Record }
import ./sky { Arc, full_turn, half_turn }

pub const max_pairs = 256

// The series are good to a part in 10^13 for differences up to this, which is 1/64 of a radian.
const max_difference = F64(half_turn) / pi / 64.0
const relative_error = 1e-12

const radians = pi / F64(half_turn)

// The angles are in microarcseconds.
pub data Pairs {
  across: [F64; max_pairs] = [0.0; max_pairs],   // The difference in right ascension.
  up: [F64; max_pairs] = [0.0; max_pairs],       // The difference in declination.
  heights: [F64; max_pairs] = [0.0; max_pairs],  // The sum of the two heights.
  arcs: [F64; max_pairs] = [0.0; max_pairs],     // The rounded separation, or -1 if it's unsure.
}

pub inline fn Pairs.set(edit self, index: Size, one: Record, other: Record) {
  @across[index] = F64(Int(one.ra()) - Int(other.ra()))
  @up[index] = F64(Int(one.height()) - Int(other.height()))
  @heights[index] = F64(one.height() + other.height())
}

pub simd fn Pairs.measure(edit self, count: Size) {
  require count <= max_pairs

  for i in 0..count {
    gap = @across[i].abs()
    across = if gap > F64(half_turn) { F64(full_turn) - gap } else { gap }
    up = @up[i].abs()

    // cos(a) cos(b) is cos(mean)^2 - sin(difference / 2)^2.
    twice_polar = if @heights[i] > F64(half_turn) {
      F64(full_turn) - @heights[i]
    } else {
      @heights[i]
    }

    cosine = sine(twice_polar * (0.5 * radians))
    north = chord_squared(up)
    cosines = north.mul_add(-0.25 * radians * radians, cosine * cosine)
    square = cosines.mul_add(chord_squared(across), north)

    // This is 2 asin(chord / 2).
    small = square * (radians * radians)
    arc = square.sqrt() * small.mul_add(small.mul_add(3.0 / 640.0, 1.0 / 24.0), 1.0)
    rounded = arc.round_half_even()
    is_sure = ((arc - rounded).abs() < arc.mul_add(-relative_error, 0.5))
      & (across <= max_difference)
      & (up <= max_difference)
    @arcs[i] = if is_sure { rounded } else { -1.0 }
  }
}

// The stars have to be the ones that were set at this index and then measured.
pub inline fn Pairs.separation(self, index: Size, one: Record, other: Record) -> Arc {
  @arcs[index].to_int(0, half_turn) else exact_separation(one, other)
}

fn exact_separation(one: Record, other: Record) -> Arc {
  hint.no_inline()
  hint.cold_path()
  sky.separation(one.star(), other.star())
}

// Returns (2 sin(angle / 2))^2, for a small angle.
inline fn chord_squared(angle: F64) -> F64 {
  square = angle * angle
  small = square * (radians * radians)
  square * small.mul_add(small.mul_add(1.0 / 360.0, -1.0 / 12.0), 1.0)
}

// The Taylor series, for an angle from 0 to pi / 2 radians. Its next term is under 5e-14.
inline fn sine(angle: F64) -> F64 {
  square = angle * angle
  var sum = 1.0 / 355_687_428_096_000.0
  sum = sum.mul_add(square, -1.0 / 1_307_674_368_000.0)
  sum = sum.mul_add(square, 1.0 / 6_227_020_800.0)
  sum = sum.mul_add(square, -1.0 / 39_916_800.0)
  sum = sum.mul_add(square, 1.0 / 362_880.0)
  sum = sum.mul_add(square, -1.0 / 5040.0)
  sum = sum.mul_add(square, 1.0 / 120.0)
  sum = sum.mul_add(square, -1.0 / 6.0)
  angle * sum.mul_add(square, 1.0)
}
