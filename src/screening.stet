// Slides a window along three rows, and measures from eight stars at once to each star in it.
//
// The measure is rough: it treats the sky around a star as flat, and works in ticks and F32s. So it
// comes with limits that allow for its errors, and a star that's too close to call is marked
// unsure.
import arrays
import hint
import masks
import math { pi }
import ./bands { Band, Bands }
import ./pairings { Status }
import ./rows { Row, catalog_b_tag, lanes, turn_ticks }
import ./sky { full_turn }

// What the screening found around one star, as bits. The first four also count against a star that
// has this one as its counterpart.
const two_counterparts: u32 = 1
const maybe_two_counterparts: u32 = 2
const neighbor: u32 = 4
const maybe_neighbor: u32 = 8
const shared_findings: u8 = 15
const no_counterpart: u32 = 16
const unsure_of_nearest: u32 = 32

table status_for_bits(
  is_unsure: Bool,
  is_alone: Bool,
  has_two: Bool,
  may_have_two: Bool,
  has_neighbor: Bool,
  may_have_neighbor: Bool,
) -> Status? {
  _    | true | _    | _    | _    | _    => :unmatched
  true | _    | _    | _    | _    | _    => none
  _    | _    | true | _    | _    | _    => :ambiguous
  _    | _    | _    | true | _    | _    => none
  _    | _    | _    | _    | true | _    => :crowded
  _    | _    | _    | _    | _    | true => none
  _    | _    | _    | _    | _    | _    => :unambiguous
}

// This isn't a Status's position, and has a bit that none of those do.
pub const unsettled: u8 = 4

const statuses: [u8; 256] = arrays.filled_by(index => {
  bits = u32(index)
  status = status_for_bits(
    bits & unsure_of_nearest != 0,
    bits & no_counterpart != 0,
    bits & two_counterparts != 0,
    bits & maybe_two_counterparts != 0,
    bits & neighbor != 0,
    bits & maybe_neighbor != 0,
  )

  if status is some(settled) { u8(Int(settled)) } else { unsettled }
})

// Returns the position of a star's Status, if its findings and its nearest counterpart's settle
// that.
pub inline fn status_of(own: u8, counterpart: u8) -> u8 {
  statuses[own | (counterpart & shared_findings)]
}

// Rounding two stars down to ticks changes the chord between them by less than this.
const tick_error = 3.0

// This is many times what F32 arithmetic can lose.
const float_error = 1e-5

// The rough measure is dy^2 + dx^2 cos(dec1) cos(dec2). The square of the true chord is the same
// with 2 sin(d / 2) in place of each difference d, which is less, but by a known factor at most.
pub data Limits {
  half_width: Int,  // A star's window reaches this many ticks each way.
  inside: F32,      // A star that measures less than this is inside the radius.
  outside: F32,     // One that measures more than this is outside.
  stretch: F32,     // A root of a measure overstates a chord by at most this factor.
}

pub fn Limits.new(bands: Bands, band: Band) -> Limits {
  ticks_per_radian = F64(turn_ticks) / (2.0 * pi)
  half_width = Int(rows.to_ticks(u64(bands.inner_half_width(band)))) + 2
  half_angle = 0.5 * F64(half_width) / ticks_per_radian
  stretch = half_angle / half_angle.sin() * (1.0 + float_error)
  chord = 2.0 * (0.5 * sky.to_radians(bands.radius)).sin() * ticks_per_radian
  inside = max(chord - tick_error, 0.0) * (1.0 - float_error)
  outside = (chord + tick_error) * stretch
  Limits {
    half_width,
    inside: F32(inside * inside),
    outside: F32(outside * outside),
    stretch: F32(stretch),
  }
}

const far = F32(1e30)

// Eight stars, and the least measures from each of them so far.
data Group {
  xs: [u32; lanes],
  ys: [u32; lanes],
  cosines: [F32; lanes],
  tags: [u32; lanes],
  nearest_tags: [u32; lanes],
  nearest: [F32; lanes] = [far; lanes],   // In the other catalog.
  second: [F32; lanes] = [far; lanes],    // The next nearest there.
  neighbor: [F32; lanes] = [far; lanes],  // In the star's own catalog.
}

inline fn Group.at(row: Row, first: Size) -> Group {
  var group = Group {
    xs: [0; lanes],
    ys: [0; lanes],
    cosines: [0.0; lanes],
    tags: [0; lanes],
    nearest_tags: [0; lanes],
  }

  xs = row.xs[first..][..lanes]
  ys = row.ys[first..][..lanes]
  cosines = row.cosines[first..][..lanes]
  tags = row.tags[first..][..lanes]
  for k in 0..lanes { group.xs[k] = xs[k] }
  for k in 0..lanes { group.ys[k] = ys[k] }
  for k in 0..lanes { group.cosines[k] = cosines[k] }
  for k in 0..lanes { group.tags[k] = tags[k] }
  for k in 0..lanes { group.nearest_tags[k] = tags[k] }
  group
}

inline fn Group.measure(edit self, row: Row, first: Size, end: Size) {
  xs = row.xs[first..end]
  ys = row.ys[first..end]
  cosines = row.cosines[first..end]
  tags = row.tags[first..end]
  for i, x in xs {
    (y, cosine, tag) = (ys[i], cosines[i], tags[i])
    for k in 0..lanes {
      dx = F32(i32.wrap(x -% @xs[k]))
      dy = F32(i32.wrap(y -% @ys[k]))
      measure = (dx * dx).mul_add(cosine * @cosines[k], dy * dy)
      difference = i32.wrap(tag ^ @tags[k])
      other = if difference < 0 { measure } else { far }
      same = if difference > 0 { measure } else { far }
      beaten = if @nearest[k] > other { @nearest[k] } else { other }
      @second[k] = if beaten < @second[k] { beaten } else { @second[k] }
      @nearest_tags[k] = if other < @nearest[k] { tag } else { @nearest_tags[k] }
      @nearest[k] = if other < @nearest[k] { other } else { @nearest[k] }
      @neighbor[k] = if same < @neighbor[k] { same } else { @neighbor[k] }
    }
  }
}

inline fn Group.findings(self, limits: Limits) -> [u32; lanes] {
  var found = [u32(0); lanes]
  for k in 0..lanes {
    margin = (@nearest[k].sqrt() + F32(2.0 * tick_error)) * limits.stretch
    is_sure = (@nearest[k] < limits.inside) & (@second[k] > margin * margin)
    found[k] = bit_if(@second[k] < limits.inside, two_counterparts)
      | bit_if(@second[k] <= limits.outside, maybe_two_counterparts)
      | bit_if(@neighbor[k] < limits.inside, neighbor)
      | bit_if(@neighbor[k] <= limits.outside, maybe_neighbor)
      | bit_if(@nearest[k] > limits.outside, no_counterpart)
      | bit_if(not is_sure, unsure_of_nearest)
  }

  found
}

inline fn bit_if(is_set: Bool, bit: u32) -> u32 {
  if is_set { bit } else { 0 }
}

// The stars of a row from `first` up to but not including `end`.
data Window { first: Size = 0, end: Size = 0 }

// Returns the first star from `start` on that isn't west of `x`.
inline fn skip_west_of(xs: [u32], start: Size, x: u32) -> Size {
  var at = start
  loop {
    next = xs[at..][..2 * lanes]
    count = masks.bitmask_x16(k => next[k] < x).count_ones()
    at += count
    if count < 2 * lanes { return at }
  }
}

inline fn Group.slide(edit self, row: Row, edit window: Window, west: u32, east: u32) {
  window.first = skip_west_of(row.xs, window.first, west)
  window.end = skip_west_of(row.xs, window.end, east)
  @measure(row, window.first, window.end)
}

// For each star of `row`, sets the tag of its nearest counterpart, and sets its findings by the
// index of its record. `south` and `north` have to hold any other stars that are inside its radius.
pub simd fn screen(
  row: Row,
  south: Row,
  north: Row,
  limits: Limits,
  edit nearest_tags: [u32],
  edit findings: [u8],
) {
  var own_window = Window {}, south_window = Window {}, north_window = Window {}
  for first in 0..row.count by lanes {
    count = min(lanes, row.count - first)
    var group = Group.at(row, first)
    west = Int(row.xs[first]) - limits.half_width
    east = Int(row.xs[first + count - 1]) + limits.half_width

    var found = [unsure_of_nearest | maybe_two_counterparts | maybe_neighbor; lanes]
    if is_clump(row, first) {
      hint.cold_path()
    } else {
      if west >= 0 and east < turn_ticks {
        group.slide(row, edit own_window, u32(west), u32(east))
        group.slide(south, edit south_window, u32(west), u32(east))
        group.slide(north, edit north_window, u32(west), u32(east))
      } else {
        hint.cold_path()
        row.each_range(west, east, (from, to) => group.measure(row, from, to))
        south.each_range(west, east, (from, to) => group.measure(south, from, to))
        north.each_range(west, east, (from, to) => group.measure(north, from, to))
      }

      found = group.findings(limits)
    }

    edit out = nearest_tags[first..][..lanes]
    for k in 0..lanes {
      tag = if found[k] & no_counterpart != 0 { group.tags[k] } else { group.nearest_tags[k] }
      out[k] = tag % catalog_b_tag
    }

    edit some_findings = findings[first..][..lanes]
    for k in 0..lanes { some_findings[k] = u8.wrap(found[k]) }
  }
}

// Catalogs can have thousands of rows at a placeholder such as 0,0. Those are left unsure, so that
// they aren't all measured against each other.
inline fn is_clump(row: Row, first: Size) -> Bool {
  last = first + lanes - 1
  row.xs[first] == row.xs[last] and row.ys[first..=last].all(y => y == row.ys[first])
}
