// A band's stars from west to east, in a coarse form that suits vector instructions.
//
// Angles here are in ticks, of which a turn has 2^32, so a difference wraps around at zero by
// itself. A tick is about 300 microarcseconds.
import masks
import math { pi }
import ./floats { round_to_whole, to_float }
import ./records { Record }
import ./sky { full_turn }

pub const lanes = 8
pub const turn_ticks = 1 << 32

// Rounds down, near enough, and keeps angles in order. The angle has to be less than a full turn.
pub inline fn to_ticks(angle: u64) -> u32 {
  u32.wrap(round_to_whole(to_float(angle) * (F64(turn_ticks) / F64(full_turn)) - 0.5))
}

// A tag is a star's place in the window, with the top bit set for catalog B.
pub const catalog_b_tag = u32(1) << 31

// Each list has room past `count` for a vector to run over the end.
pub data Row {
  count: Size = 0,
  xs: List<u32> = [],       // Right ascension.
  ys: List<u32> = [],       // The distance from the south pole.
  cosines: List<F32> = [],  // Of the declination.
  tags: List<u32> = [],
}

const padding = 2 * lanes

// The stars are whatever was there before, until they're set.
fn Row.make_room(edit self, count: Size) {
  @xs.grow_to(count + padding, 0)
  @ys.grow_to(count + padding, 0)
  @cosines.grow_to(count + padding, 0.0)
  @tags.grow_to(count + padding, 0)
}

// The padding stops any search for an angle.
fn Row.end_at(edit self, count: Size) {
  @count = count
  @xs[count..count + padding].fill(u32.max_value())
}

// Makes this `count` stars of a window, from place `first` on. The columns begin at that place.
pub simd fn Row.set(edit self, first: Size, count: Size, middles: [u32], highs: [u64]) {
  require first + count + lanes <= catalog_b_tag

  @make_room(count)
  for at in 0..count by lanes {
    (some_middles, some_highs) = (middles[at..][..lanes], highs[at..][..lanes])
    var xs = [u32(0); lanes], ys = [u32(0); lanes], tags = [u32(0); lanes]
    for k in 0..lanes {
      record = Record { low: 0, middle: some_middles[k], high: some_highs[k] }
      xs[k] = to_ticks(record.ra())
      ys[k] = to_ticks(record.height())
      tags[k] = (u32(first + at) +% u32(k)) | (u32.wrap(record.catalog()) <<% 31)
    }

    var cosines = [F32(0); lanes]
    for k in 0..lanes { cosines[k] = cosine_at(ys[k]) }
    @xs[at..][..lanes].copy_from(xs)
    @ys[at..][..lanes].copy_from(ys)
    @cosines[at..][..lanes].copy_from(cosines)
    @tags[at..][..lanes].copy_from(tags)
  }

  @end_at(count)
}

// This is the sine of the distance to the nearer pole, to about one part in 10 million.
inline fn cosine_at(y: u32) -> F32 {
  angle = F32(i32.wrap(min(y, (u32(1) << 31) -% y))) * F32(2.0 * pi / F64(turn_ticks))
  square = angle * angle
  var sum = F32(-1.0 / 39_916_800.0)
  sum = sum.mul_add(square, F32(1.0 / 362_880.0))
  sum = sum.mul_add(square, F32(-1.0 / 5040.0))
  sum = sum.mul_add(square, F32(1.0 / 120.0))
  sum = sum.mul_add(square, F32(-1.0 / 6.0))
  angle * sum.mul_add(square, 1.0)
}

// Makes this the stars of `row` whose y is from `low` to `high`.
pub simd fn Row.take_strip(edit self, row: Row, low: u32, high: u32) {
  @make_room(row.count)
  var count = 0
  for first in 0..row.count by 2 * lanes {
    ys = row.ys[first..][..2 * lanes]
    var chosen = u64(masks.bitmask_x16(k => ys[k] -% low <= high -% low))
    if row.count - first < 2 * lanes { chosen &= (u64(1) << (row.count - first)) - 1 }
    while chosen != 0 {
      at = first + masks.first_set_bit(chosen)
      chosen = masks.clear_first_set_bit(chosen)
      @xs[count] = row.xs[at]
      @ys[count] = row.ys[at]
      @cosines[count] = row.cosines[at]
      @tags[count] = row.tags[at]
      count += 1
    }
  }

  @end_at(count)
}

// Calls `visit` with the one or two ranges of stars from `west` to `east`, wrapping around at zero.
// No star is in both, however wide the window is.
pub inline fn Row.each_range(self, west: Int, east: Int, visit: fn(Size, Size)) {
  xs = @xs[..@count]
  start = west.floor_mod(turn_ticks)
  end = start + (east - west)
  first = xs.partition_point(x => x < start)
  visit(first, xs.partition_point(x => x <= end))
  if end >= turn_ticks {
    visit(0, xs[..first].partition_point(x => x <= end - turn_ticks))
  }
}
