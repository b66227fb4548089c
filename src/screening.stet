// Slides a window along three rows, and measures from sixteen stars at once to each star in it.
//
// The measure is rough, so a star that's too close to call is marked unsure.
import masks
import ./measures { Limits, Point, far, turn_ticks }
import ./pairings { Status }
import ./rows { Row, catalog_b_tag, lanes }

// What the screening found around one star, as bits. The first four also count against a star that
// has this one as its counterpart.
const two_counterparts: u32 = 1
const maybe_two_counterparts: u32 = 2
const neighbor: u32 = 4
const maybe_neighbor: u32 = 8
const shared_findings: u8 = 15
const no_counterpart: u32 = 16
const unsure_of_nearest: u32 = 32

table status_for_bits(
  is_unsure: Bool,
  is_alone: Bool,
  has_two: Bool,
  may_have_two: Bool,
  has_neighbor: Bool,
  may_have_neighbor: Bool,
) -> Status? {
  _    | true | _    | _    | _    | _    => :unmatched
  true | _    | _    | _    | _    | _    => none
  _    | _    | true | _    | _    | _    => :ambiguous
  _    | _    | _    | true | _    | _    => none
  _    | _    | _    | _    | true | _    => :crowded
  _    | _    | _    | _    | _    | true => none
  _    | _    | _    | _    | _    | _    => :unambiguous
}

// This isn't a Status's position, and has a bit that none of those do.
pub const unsettled: u8 = 4

const statuses = tabulate_statuses()

fn tabulate_statuses() -> [u8; 256] {
  var all = [unsettled; 256]
  for index, edit entry in all {
    bits = u32(index)
    status = status_for_bits(
      bits & unsure_of_nearest != 0,
      bits & no_counterpart != 0,
      bits & two_counterparts != 0,
      bits & maybe_two_counterparts != 0,
      bits & neighbor != 0,
      bits & maybe_neighbor != 0,
    )

    if status is some(settled) { entry = u8(Int(settled)) }
  }

  all
}

// Returns the position of a star's Status, if its findings and its nearest counterpart's settle
// that.
pub inline fn status_of(own: u8, counterpart: u8) -> u8 {
  statuses[own | (counterpart & shared_findings)]
}

// A vector of stars, and the least measures from each of them so far.
data Group {
  xs: [u32; lanes] = [0; lanes],
  ys: [u32; lanes] = [0; lanes],
  cosines: [F32; lanes] = [0.0; lanes],
  tags: [u32; lanes] = [0; lanes],
  nearest_tags: [u32; lanes] = [0; lanes],
  nearest: [F32; lanes] = [far; lanes],   // In the other catalog.
  second: [F32; lanes] = [far; lanes],    // The next nearest there.
  neighbor: [F32; lanes] = [far; lanes],  // In the star's own catalog.
}

// A row's lists with their padding. They're cut to one size, so that one test does for an index.
data Columns { xs: [u32], ys: [u32], cosines: [F32], tags: [u32] }
  where ys.size == xs.size, cosines.size == xs.size, tags.size == xs.size

inline fn Columns.of(row: Row) -> Columns {
  size = row.end + lanes
  Columns {
    xs: row.xs[..size],
    ys: row.ys[..size],
    cosines: row.cosines[..size],
    tags: row.tags[..size],
  }
}

inline fn Group.at(row: Columns, first: Size) -> Group {
  require first + lanes <= row.xs.size

  var group = Group {}
  for k in 0..lanes {
    (group.xs[k], group.ys[k]) = (row.xs[first + k], row.ys[first + k])
    (group.cosines[k], group.tags[k]) = (row.cosines[first + k], row.tags[first + k])
  }

  group
}

// Measures from star `k` of the group to star `index` of the row. A NaN changes nothing.
inline fn Group.measure(edit self, k: masks.Lane16, row: Columns, index: Size) {
  star = Point { x: @xs[k], y: @ys[k], cosine: @cosines[k] }
  measure =
    star.measure_to(Point { x: row.xs[index], y: row.ys[index], cosine: row.cosines[index] })

  // This is 0 for the star itself.
  tag = row.tags[index]
  difference = i32.wrap(tag ^ @tags[k])
  other = if difference < 0 { measure } else { far }
  same = if difference > 0 { measure } else { far }

  beaten = if @nearest[k] > other { @nearest[k] } else { other }
  @second[k] = if beaten < @second[k] { beaten } else { @second[k] }
  @nearest_tags[k] = if other < @nearest[k] { tag } else { @nearest_tags[k] }
  @nearest[k] = if other < @nearest[k] { other } else { @nearest[k] }
  @neighbor[k] = if same < @neighbor[k] { same } else { @neighbor[k] }
}

inline fn Group.measure_range(edit self, row: Columns, first: Size, end: Size) {
  require end <= row.xs.size

  for index in first..end {
    for k in 0..lanes { @measure(k, row, index) }
  }
}

// Measures from each star to the next one on each side, and then to the next but one, until all of
// those are outside their windows. The group begins at `first`, and no window may reach zero.
inline fn Group.measure_outward(edit self, row: Columns, first: Size, half_width: u32) {
  var west = first, east = first
  loop {
    west = max(west - 1, 0)
    east = min(east + 1, row.xs.size - lanes)
    near = masks.bitmask_x16(
      k => min(@xs[k] -% row.xs[west + k], row.xs[east + k] -% @xs[k]) <= half_width
    )
    if near == 0 { return }
    for k in 0..lanes { @measure(k, row, west + k) }
    for k in 0..lanes { @measure(k, row, east + k) }
  }
}

inline fn Group.report(self, limits: Limits, edit nearest: [u32], edit findings: [u8]) {
  require nearest.size == lanes, findings.size == lanes

  for k in 0..lanes {
    is_sure = (@nearest[k] < limits.inside) & (@second[k] > limits.clearly_beyond(@nearest[k]))
    is_alone = @nearest[k] > limits.outside
    found = bit_if(@second[k] < limits.inside, two_counterparts)
      | bit_if(@second[k] <= limits.outside, maybe_two_counterparts)
      | bit_if(@neighbor[k] < limits.inside, neighbor)
      | bit_if(@neighbor[k] <= limits.outside, maybe_neighbor)
      | bit_if(is_alone, no_counterpart)
      | bit_if(not is_sure, unsure_of_nearest)
    findings[k] = u8.wrap(found)
    nearest[k] = (if is_alone { @tags[k] } else { @nearest_tags[k] }) % catalog_b_tag
  }
}

inline fn bit_if(is_set: Bool, bit: u32) -> u32 {
  if is_set { bit } else { 0 }
}

// The stars of a row from `first` up to but not including `end`.
data Window { first: Size = lanes, end: Size = lanes }

// Returns the first star from `start` on that isn't west of `x`.
inline fn skip_west_of(xs: [u32], start: Size, x: u32) -> Size {
  var at = start
  loop {
    next = xs[at..at + lanes]
    count = masks.bitmask_x16(k => next[k] < x).count_ones()
    at += count
    if count < lanes { return at }
  }
}

inline fn Group.slide(edit self, row: Columns, edit window: Window, west: u32, east: u32) {
  window.first = skip_west_of(row.xs, window.first, west)
  window.end = skip_west_of(row.xs, window.end, east)
  @measure_range(row, window.first, window.end)
}

// For each star of `row`, sets its findings and the place of its nearest counterpart, or its own if
// it has none. `south` and `north` have to hold any other stars that are inside its radius.
pub simd fn screen(
  row: Row,
  south: Row,
  north: Row,
  limits: Limits,
  edit nearest: [u32],
  edit findings: [u8],
) {
  (own, below, above) = (Columns.of(row), Columns.of(south), Columns.of(north))
  var south_window = Window {}, north_window = Window {}
  for first in lanes..row.end by lanes {
    west = Int(own.xs[first]) - limits.half_width
    east = Int(own.xs[first + lanes - 1]) + limits.half_width
    edit some_nearest = nearest[first - lanes..first]
    edit some_findings = findings[first - lanes..first]

    // A group that ends in the padding counts as reaching zero.
    if west <= 0 or east >= turn_ticks - 1 or own.xs[first] == own.xs[first + lanes - 1] {
      screen_awkward(row, south, north, first, limits, edit some_nearest, edit some_findings)
      continue
    }

    var group = Group.at(own, first)
    group.measure_outward(own, first, u32(limits.half_width))
    group.slide(below, edit south_window, u32(west), u32(east))
    group.slide(above, edit north_window, u32(west), u32(east))
    group.report(limits, edit some_nearest, edit some_findings)
  }
}

// Screens a group that's near zero, or at the end of its row, or all at one right ascension.
simd fn screen_awkward(
  row: Row,
  south: Row,
  north: Row,
  first: Size,
  limits: Limits,
  edit nearest: [u32],
  edit findings: [u8],
) {
  last = min(first + lanes, row.end) - 1

  // Catalogs can have thousands of rows at a placeholder such as 0,0. Those are left unsure, so
  // that they aren't all measured against each other.
  if last > first
      and row.xs[first] == row.xs[last]
      and row.ys[first..=last].all(y => y == row.ys[first]) {
    nearest.fill(0)
    findings.fill(u8(unsure_of_nearest | maybe_two_counterparts | maybe_neighbor))
    return
  }

  var group = Group.at(Columns.of(row), first)
  (west, east) = (Int(row.xs[first]) - limits.half_width, Int(row.xs[last]) + limits.half_width)
  for (from, to) in row.ranges(west, east) { group.measure_range(Columns.of(row), from, to) }
  for (from, to) in south.ranges(west, east) { group.measure_range(Columns.of(south), from, to) }
  for (from, to) in north.ranges(west, east) { group.measure_range(Columns.of(north), from, to) }
  group.report(limits, edit nearest, edit findings)
}
