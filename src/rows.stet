// A band's stars from west to east, in a coarse form that suits vector instructions.
part proofs/rows

import masks
import ./measures { Point, cosine_at, to_ticks, turn_ticks }
import ./records { Record }

pub const lanes = 16

// A tag is a star's place in the window, with the top bit set for catalog B.
pub const catalog_b_tag = u32(1) << 31

pub data Entry { point: Point, tag: u32 }

// The stars are from index `lanes` up to but not including `end`. On each side there's a vector of
// padding, which is as far west or east as can be, and whose cosine makes any measure to it NaN.
pub data Row {
  end: Size = lanes,
  xs: List<u32> = [],       // Right ascension.
  ys: List<u32> = [],       // The distance from the south pole.
  cosines: List<F32> = [],  // Of the declination.
  tags: List<u32> = [],
}

pub spec fn Row.entry(self, index: Int) -> Entry {
  (x, y) = (@xs.get(index) else 0, @ys.get(index) else 0)
  Entry {
    point: Point { x, y, cosine: @cosines.get(index) else 0.0 },
    tag: @tags.get(index) else 0,
  }
}

pub spec fn Row.has(self, entry: Entry) -> Bool {
  any index in lanes..@end { identical(@entry(index), entry) }
}

pub spec fn Row.is_padded(self) -> Bool {
  @end >= lanes
    and (every index in 0..lanes {
      @entry(index).point.x == 0 and @entry(index).point.cosine.is_nan()
    })
    and every index in @end..@end + lanes {
      @entry(index).point.x == turn_ticks - 1 and @entry(index).point.cosine.is_nan()
    }
}

pub spec fn Row.is_sorted(self) -> Bool {
  every j in 0..@end + lanes {
    every i in 0..j { @entry(i).point.x <= @entry(j).point.x }
  }
}

pub spec fn Row.has_distinct_tags(self) -> Bool {
  every j in lanes..@end {
    every i in lanes..j { @entry(i).tag != @entry(j).tag }
  }
}

pub spec fn Row.is_valid(self) -> Bool { @is_padded() and @is_sorted() and @has_distinct_tags() }

pub fn Row.new(count: Size) -> Row {
  var row = Row {}
  row.xs.reserve_exact(count)
  row.ys.reserve_exact(count)
  row.cosines.reserve_exact(count)
  row.tags.reserve_exact(count)
  row
}

fn Row.make_room(edit self, end: Size) {
  @xs.grow_to(end + lanes, 0)
  @ys.grow_to(end + 64, 0)  // A strip is selected 64 stars at a time.
  @cosines.grow_to(end + lanes, 0.0)
  @tags.grow_to(end + lanes, 0)
}

fn Row.end_at(edit self, end: Size) {
  proved require end >= lanes
  claim @end == end and @is_padded()
  claim every index in lanes..end { identical(@entry(index), (old self).entry(index)) }

  @end = end
  @xs[..lanes].fill(0)
  @xs[end..end + lanes].fill(u32.max_value())
  @cosines[..lanes].fill(F32.nan())
  @cosines[end..end + lanes].fill(F32.nan())
}

// The entry for a record that's at this place in the window. Its id's first digits don't matter.
pub spec fn entry_for(middle: u32, high: u64, place: Int) -> Entry {
  opaque

  record = Record { low: 0, middle, high }
  y = to_ticks(record.height())
  Entry {
    point: Point { x: to_ticks(record.ra()), y, cosine: cosine_at(y) },
    tag: u32(place.floor_mod(1 << 32)) | (u32.wrap(record.catalog()) <<% 31),
  }
}

// Makes this `count` stars of a window, from place `first` on. The columns begin at that place.
pub simd fn Row.set(edit self, first: Size, count: Size, middles: [u32], highs: [u64]) {
  require first + count + lanes <= catalog_b_tag, count <= middles.size, count <= highs.size
  claim @end == lanes + count and @is_padded()
  claim every i in 0..count {
    identical(@entry(lanes + i), entry_for(middles[i], highs[i], first + i))
  }

  @make_room(lanes + count)
  for at in 0..count by lanes {
    @set_vector(lanes + at, first + at, middles[at..][..lanes], highs[at..][..lanes])
  }

  @end_at(lanes + count)
}

inline fn Row.set_vector(edit self, at: Size, place: Size, middles: [u32], highs: [u64]) {
  require middles.size == lanes, highs.size == lanes, place + lanes <= catalog_b_tag
  claim every index in 0..at { identical(@entry(index), (old self).entry(index)) }
  claim every index in at..at + lanes {
    identical(@entry(index), entry_for(middles[index - at], highs[index - at], place + index - at))
  }

  var xs = [u32(0); lanes], ys = [u32(0); lanes], tags = [u32(0); lanes]
  for k in 0..lanes {
    record = Record { low: 0, middle: middles[k], high: highs[k] }
    xs[k] = to_ticks(record.ra())
    ys[k] = to_ticks(record.height())
    tags[k] = (u32(place) +% u32(k)) | (u32.wrap(record.catalog()) <<% 31)
  }

  var cosines = [F32(0); lanes]
  for k in 0..lanes { cosines[k] = cosine_at(ys[k]) }

  @xs[at..][..lanes].copy_from(xs)
  @ys[at..][..lanes].copy_from(ys)
  @cosines[at..][..lanes].copy_from(cosines)
  @tags[at..][..lanes].copy_from(tags)
}

// Makes this the stars of `row` whose y is from `low` to `high`.
pub simd fn Row.take_strip(edit self, row: Row, low: u32, high: u32) {
  claim @is_strip_of(row, low, high)

  room = lanes + row.ys[lanes..row.end].count(y => y -% low <= high -% low)
  @make_room(room)
  size = row.end + lanes
  (xs, ys, cosines, tags) = (row.xs[..size], row.ys[..size], row.cosines[..size], row.tags[..size])
  edit to_xs = @xs[..room]
  edit to_ys = @ys[..room]
  edit to_cosines = @cosines[..room]
  edit to_tags = @tags[..room]

  var end = lanes
  spec var selection = Selection { row, low, high }
  for first in lanes..row.end by 64 {
    invariant selection.is_for(row, low, high) and selection.next == min(first, row.end)

    var chosen = row.choose(first, low, high)
    while chosen != 0 {
      invariant selection.is_for(row, low, high) and selection.has_left(first, chosen)
      invariant selection.are_in(end, to_xs, to_ys, to_cosines, to_tags)

      proof select_first(selection, first, chosen)
      at = first + masks.first_set_bit(chosen)
      chosen = masks.clear_first_set_bit(chosen)
      (to_xs[end], to_ys[end], to_cosines[end], to_tags[end]) =
        (xs[at], ys[at], cosines[at], tags[at])
      end += 1
      spec selection = selection.with_index(at)
    }

    spec selection = Selection { ..selection, next: min(first + 64, row.end) }
  }

  @end_at(end)
  proof selection_makes_a_strip(selection, self)
}

pub spec fn Row.is_strip_of(self, row: Row, low: u32, high: u32) -> Bool {
  opaque

  (@is_valid() or not row.is_valid())
    and (every entry: Entry {
      if @has(entry) { row.has(entry) }
    })
    and every entry: Entry {
      if row.has(entry) and low <= entry.point.y <= high { @has(entry) }
    }
}

// Returns a bit for each of 64 stars from `first` on, which is set if its y is from `low` to
// `high`.
inline fn Row.choose(self, first: Size, low: u32, high: u32) -> u64 {
  proved require first < @end
  claim Selection { row: self, low, high, next: first }.has_left(first, result)

  ys = @ys[first..][..64]
  chosen = masks.bitmask_x64(k => ys[k] -% low <= high -% low)

  if @end - first >= 64 { return chosen }
  chosen & ((u64(1) << (@end - first)) - 1)
}

// Returns two ranges of indexes, which have the stars from `west` to `east`, wrapping around at
// zero. No star is in both, however wide the window is.
pub fn Row.ranges(self, west: Int, east: Int) -> [(Size, Size); 2] {
  claim if @is_sorted() {
    every index in lanes..@end { index < result[0].0 or index >= result[1].1 }
  }

  claim if @is_sorted() {
    every index in lanes..@end {
      if (Int(@entry(index).point.x) - west).floor_mod(turn_ticks) <= east - west {
        result[0].0 <= index < result[0].1 or result[1].0 <= index < result[1].1
      }
    }
  }

  start = west.floor_mod(turn_ticks)
  end = start + (east - west) + 1
  [(@find(start), @find(end)), (lanes, @find(min(end - turn_ticks, start)))]
}

// Returns the index of the first star that isn't west of `x`.
fn Row.find(self, x: Int) -> Size {
  claim if @is_sorted() {
    every index in lanes..@end { (index < result) == (@entry(index).point.x < x) }
  }

  lanes + @xs[lanes..@end].partition_point(other => other < x)
}
