// Slides a window along three rows, and measures from sixteen stars at once to each star in it.
//
// The measure is rough, so a star that's too close to call is marked unsure.
part proofs/screening

import masks
import ./findings { Least, nothing_known }
import ./measures { Limits, Point, far, turn_ticks }
import ./rows { Entry, Row, lanes }

// A vector of stars, and the fields of a Least for each of them.
data Group {
  xs: [u32; lanes] = [0; lanes],
  ys: [u32; lanes] = [0; lanes],
  cosines: [F32; lanes] = [0.0; lanes],
  tags: [u32; lanes] = [0; lanes],
  nearest_tags: [u32; lanes] = [0; lanes],
  nearest: [F32; lanes] = [far; lanes],
  second: [F32; lanes] = [far; lanes],
  neighbor: [F32; lanes] = [far; lanes],
}

inline fn Group.star(self, k: masks.Lane16) -> Entry {
  Entry { point: Point { x: @xs[k], y: @ys[k], cosine: @cosines[k] }, tag: @tags[k] }
}

inline fn Group.least(self, k: masks.Lane16) -> Least {
  Least {
    nearest_tag: @nearest_tags[k],
    nearest: @nearest[k],
    second: @second[k],
    neighbor: @neighbor[k],
  }
}

// A row's lists with their padding. They're cut to one size, so that one test does for an index.
type Columns { xs: [u32], ys: [u32], cosines: [F32], tags: [u32], row: ProofOnly<Row> }
  where ys.size == xs.size, cosines.size == xs.size, tags.size == xs.size
  claim @xs.size == @row.end + lanes
  claim every index in 0..@xs.size {
    point = Point { x: @xs[index], y: @ys[index], cosine: @cosines[index] }
    identical(@row.entry(index), Entry { point, tag: @tags[index] })
  }

inline fn Columns.of(row: Row) -> Columns {
  claim identical(result.row, row)

  size = row.end + lanes
  Columns {
    xs: row.xs[..size],
    ys: row.ys[..size],
    cosines: row.cosines[..size],
    tags: row.tags[..size],
    row: proof_only(row),
  }
}

inline fn Group.at(columns: Columns, first: Size) -> Group {
  require first + lanes <= columns.xs.size
  claim result.is_at(columns.row, first) and result.is_new()

  var group = Group {}
  for k in 0..lanes {
    (group.xs[k], group.ys[k]) = (columns.xs[first + k], columns.ys[first + k])
    (group.cosines[k], group.tags[k]) = (columns.cosines[first + k], columns.tags[first + k])
  }

  group
}

// Measures from star `k` of the group to star `index` of the row.
inline fn Group.measure(edit self, k: masks.Lane16, columns: Columns, index: Size) {
  claim every lane in 0..lanes {
    identical(@star(lane), (old self).star(lane))
      and (lane == k or identical(@least(lane), (old self).least(lane)))
  }

  claim if (old self).least(k).is_in_order() {
    follows(@least(k), (old self).least(k), @star(k), columns.row)
      and @has_measured(old self, k, columns.row, index)
  }

  point = Point { x: columns.xs[index], y: columns.ys[index], cosine: columns.cosines[index] }
  least = @least(k).after(@star(k), Entry { point, tag: columns.tags[index] })
  prove identical(columns.row.entry(index), Entry { point, tag: columns.tags[index] })
  (@nearest_tags[k], @nearest[k]) = (least.nearest_tag, least.nearest)
  (@second[k], @neighbor[k]) = (least.second, least.neighbor)
}

// Measures from each star `k` to the row's star `first + stride * k`.
inline fn Group.measure_lanes(edit self, columns: Columns, first: Size, stride: Int) {
  proved require @is_in_order() and 0 <= stride <= 1
  claim @follows(old self, columns.row) and @is_in_order()
  claim every k in 0..lanes {
    @has_measured(old self, k, columns.row, if stride == 0 { first } else { first + k })
  }

  for k in 0..lanes {
    invariant every lane in k..lanes { identical(@least(lane), (old self).least(lane)) }
    invariant every lane in 0..k {
      follows(@least(lane), (old self).least(lane), @star(lane), columns.row)
        and @has_measured(
          old self,
          lane,
          columns.row,
          if stride == 0 { first } else { first + lane },
        )
    }

    @measure(k, columns, first + stride * k)
  }
}

inline fn Group.measure_range(edit self, columns: Columns, first: Size, end: Size) {
  spec is_new = (old self).may_measure_range(columns.row, 0, end)
  require end <= columns.xs.size
  proved require @is_in_order()
  claim @follows(old self, columns.row) and @is_in_order()
  claim every k in 0..lanes {
    every index in first..end { @covers(k, columns.row, index) }
  }

  claim if is_new { @seconds_follow(old self, columns.row) }
  claim if (old self).may_measure_range(columns.row, 0, first) {
    @may_measure_range(columns.row, 0, first)
  }

  for index in first..end {
    invariant every k in 0..lanes {
      every done in first..index { @covers(k, columns.row, done) }
    }

    invariant if is_new {
      @seconds_follow(old self, columns.row) and @may_measure_range(columns.row, index, end)
    }

    invariant if (old self).may_measure_range(columns.row, 0, first) {
      @may_measure_range(columns.row, 0, first)
    }

    spec before = self
    @measure_lanes(columns, index, 0)
    proof steps_add_up(old self, before, self, columns.row)
  }
}

// Measures from each star to the next one on each side, and then to the next but one, until all of
// those are outside their windows. The group begins at `first`, and no window may reach zero.
inline fn Group.measure_outward(edit self, columns: Columns, first: Size, half_width: u32) {
  proved require @is_in_order() and @is_at(columns.row, first) and first + lanes <= columns.xs.size
  claim @follows(old self, columns.row) and @is_in_order()
  claim if columns.row.is_sorted() and (old self).is_between(lanes, 0, turn_ticks, half_width) {
    @covers_windows(columns.row, lanes, half_width)
  }

  claim if (old self).may_measure_row(columns.row) { @seconds_follow(old self, columns.row) }

  var west = first, east = first
  loop {
    invariant if (old self).may_measure_row(columns.row) {
      @seconds_follow(old self, columns.row) and @may_measure_beyond(columns.row, west, east)
    }

    invariant 0 <= west <= first <= east <= columns.xs.size - lanes
    invariant every k in 0..lanes {
      every index in west + k..east + k + 1 { @covers(k, columns.row, index) }
    }

    spec (last_west, last_east) = (west, east)
    west = max(west - 1, 0)
    east = min(east + 1, columns.xs.size - lanes)
    if not @is_any_near(columns, west, east, half_width) { return }

    spec start = self
    @measure_lanes(columns, west, 1)
    spec middle = self
    @measure_lanes(columns, east, 1)
    proof {
      if (old self).may_measure_row(columns.row) {
        step_outward(start, middle, columns.row, last_west, last_east, west)
        step_outward(middle, self, columns.row, west, last_east, east)
      }

      steps_add_up(old self, start, middle, columns.row)
      steps_add_up(old self, middle, self, columns.row)
    }
  }
}

// Whether any star `k` has the row's star `west + k` or `east + k` in its window.
inline fn Group.is_any_near(
  self,
  columns: Columns,
  west: Size,
  east: Size,
  half_width: u32,
) -> Bool {
  proved require west <= east <= columns.xs.size - lanes
  claim if not result { @is_clear_of(columns.row, west, east, half_width) }

  near = masks.bitmask_x16(
    k => min(@xs[k] -% columns.xs[west + k], columns.xs[east + k] -% @xs[k]) <= half_width
  )

  near != 0
}

// The stars of a row from `first` up to but not including `end`.
data Span { first: Size = lanes, end: Size = lanes }

// Returns the first star from `start` on that isn't west of `x`.
inline fn skip_west_of(columns: Columns, start: Size, x: u32) -> Size {
  claim if columns.row.is_sorted() {
    start <= result < columns.xs.size
      and columns.row.entry(result).point.x >= x
      and every index in start..result { columns.row.entry(index).point.x < x }
  }

  var at = start
  loop {
    invariant if columns.row.is_sorted() {
      every index in start..at { columns.row.entry(index).point.x < x }
    }

    next = columns.xs[at..at + lanes]
    prove every k in 0..lanes { next[k] == columns.row.entry(at + k).point.x }
    count = count_below(next, x)
    at += count
    if count < lanes { return at }
  }
}

inline fn count_below(xs: [u32], x: u32) -> Int {
  require xs.size == lanes
  claim 0 <= result <= lanes
  claim if every k in 1..lanes { xs[k - 1] <= xs[k] } {
    every k in 0..lanes { (k < result) == (xs[k] < x) }
  }

  below = masks.bitmask_x16(k => xs[k] < x)
  below.count_ones()
}

inline fn Group.slide(edit self, columns: Columns, edit span: Span, west: u32, east: u32) {
  proved require @is_in_order()
  claim @follows(old self, columns.row) and @is_in_order()
  claim if (old self).may_measure_row(columns.row) { @seconds_follow(old self, columns.row) }
  claim if columns.row.is_sorted() and (old span).has_passed_only(columns.row, west) {
    span.has_passed_only(columns.row, west) and @covers_between(columns.row, west, east)
  }

  span.first = skip_west_of(columns, span.first, west)
  span.end = skip_west_of(columns, span.end, east)
  @measure_range(columns, span.first, span.end)
}

// Measures to the stars from `west` to `east`, wrapping around at zero.
inline fn Group.measure_around(edit self, row: Row, west: Int, east: Int) {
  proved require @is_in_order()
  claim @follows(old self, row) and @is_in_order()
  claim if (old self).may_measure_row(row) { @seconds_follow(old self, row) }
  claim if row.is_sorted() { @covers_between(row, west, east) }

  [before_zero, after_zero] = row.ranges(west, east)
  @measure_range(Columns.of(row), before_zero.0, before_zero.1)
  spec middle = self
  @measure_range(Columns.of(row), after_zero.0, after_zero.1)
  proof steps_add_up(old self, middle, self, row)
}

inline fn Group.report(self, limits: Limits, edit nearest: [u32], edit findings: [u8]) {
  require nearest.size == lanes, findings.size == lanes
  claim @has_report(limits, nearest, findings)

  for k in 0..lanes {
    findings[k] = @least(k).findings(limits)
    nearest[k] = @least(k).place(@star(k), limits)
  }
}

// A row, and the stars of the bands on each side that may be inside the radius of one of its own.
pub data ThreeRows {
  row: read Row,
  south: read Row,
  north: read Row,
  limits: Limits,
  max_screened: Size,
}

pub spec fn share_no_tag(row: Row, other: Row) -> Bool {
  every one: Entry {
    every two: Entry {
      if row.has(one) and other.has(two) { one.tag != two.tag }
    }
  }
}

pub spec fn ThreeRows.is_valid(self) -> Bool {
  (@row.is_valid() and @south.is_valid() and @north.is_valid())
    and (share_no_tag(@row, @south) and share_no_tag(@row, @north) and share_no_tag(@south, @north))
}

pub spec fn ThreeRows.has(self, entry: Entry) -> Bool {
  @row.has(entry) or @south.has(entry) or @north.has(entry)
}

// Each of the least measures is to a star of these rows.
pub spec fn ThreeRows.are_real(self, star: Entry, least: Least) -> Bool {
  least.is_in_order()
    and (least.nearest == far
      or any other: Entry { @has(other) and least.has_nearest(star, other) })
    and (least.second == far or any other: Entry { @has(other) and least.has_second(star, other) })
    and (least.neighbor == far
      or any other: Entry { @has(other) and least.has_neighbor(star, other) })
}

// And no star in the window measures less.
pub spec fn ThreeRows.has_least(self, star: Entry, least: Least) -> Bool {
  @are_real(star, least) and every other: Entry {
    if @has(other) and @limits.is_in_window(star.point, other.point) { least.covers(star, other) }
  }
}

pub spec fn ThreeRows.is_screened(self, star: Entry, nearest: u32, findings: u8) -> Bool {
  opaque

  findings == nothing_known or any least: Least {
    @has_least(star, least)
      and findings == least.findings(@limits)
      and nearest == least.place(star, @limits)
  }
}

// For each star of the row, sets its findings and the place of its nearest counterpart, or its own
// if it has none.
pub simd fn ThreeRows.screen(self, edit nearest: [u32], edit findings: [u8]) {
  claim nearest.size >= @row.end - lanes and findings.size >= @row.end - lanes
  claim if @is_valid() {
    every i in 0..@row.end - lanes { @is_screened(@row.entry(lanes + i), nearest[i], findings[i]) }
  }

  (own, below, above) = (Columns.of(@row), Columns.of(@south), Columns.of(@north))
  limits = @limits
  var south_span = Span {}, north_span = Span {}
  var first: Size = lanes
  while first < @row.end {
    invariant if @is_valid() {
      every i in 0..first - lanes {
        @is_screened(@row.entry(lanes + i), nearest[i], findings[i]) or lanes + i >= @row.end
      }
    }

    // The windows never have to slide back, since what they've passed is too far west for this
    // group.
    invariant if @is_valid() {
      edge = Int(@row.entry(first).point.x) - limits.half_width
      south_span.has_passed_only(@south, edge) and north_span.has_passed_only(@north, edge)
    }

    west = Int(own.xs[first]) - limits.half_width
    east = Int(own.xs[first + lanes - 1]) + limits.half_width
    edit some_nearest = nearest[first - lanes..first]
    edit some_findings = findings[first - lanes..first]

    // A group that ends in the padding counts as reaching zero.
    if west <= 0
        or east >= turn_ticks - 1
        or own.xs[first] == own.xs[first + lanes - 1]
        or @is_too_full(first) {
      @screen_awkward(first, edit some_nearest, edit some_findings)
    } else {
      var group = Group.at(own, first)
      spec new = group
      group.measure_outward(own, first, u32(limits.half_width))
      spec after_row = group
      group.slide(below, edit south_span, u32(west), u32(east))
      spec after_south = group
      group.slide(above, edit north_span, u32(west), u32(east))
      group.report(limits, edit some_nearest, edit some_findings)
      proof if @is_valid() {
        each_row_is_new(self, [new, after_row, after_south])
        windows_are_between(new, @row, first, lanes, limits.half_width)
        windows_are_covered(after_south, @south, lanes, west, east, limits.half_width)
        three_rows_are_enough(
          self,
          first,
          lanes,
          [new, after_row, after_south, group],
          some_nearest,
          some_findings,
        )
      }
    }

    first += lanes
  }
}

// Whether a star has so many others in its window that a tree would be quicker. Only those to its
// east in its own row are counted, but that's enough to limit how often any star is measured to.
inline fn ThreeRows.is_too_full(self, index: Size) -> Bool {
  beyond = index + @max_screened
  beyond < @row.end and Int(@row.xs[beyond]) - @row.xs[index] < @limits.half_width
}

// Screens a group that's near zero, at the end of its row, all at one right ascension or too full.
simd fn ThreeRows.screen_awkward(self, first: Size, edit nearest: [u32], edit findings: [u8]) {
  proved require lanes <= first < @row.end and nearest.size == lanes and findings.size == lanes
  claim if @is_valid() {
    every k in 0..min(lanes, @row.end - first) {
      @is_screened(@row.entry(first + k), nearest[k], findings[k])
    }
  }

  (row, limits) = (@row, @limits)
  last = min(first + lanes, row.end) - 1

  // Catalogs can have thousands of rows at a placeholder such as 0,0. Those are left unsure, so
  // that they aren't all measured against each other.
  is_one_position = last > first
    and row.xs[first] == row.xs[last]
    and row.ys[first..=last].all(y => y == row.ys[first])
  if is_one_position or @is_too_full(first) {
    nearest.fill(0)
    findings.fill(nothing_known)
    return
  }

  var group = Group.at(Columns.of(row), first)
  (west, east) = (Int(row.xs[first]) - limits.half_width, Int(row.xs[last]) + limits.half_width)
  spec new = group
  group.measure_around(row, west, east)
  spec after_row = group
  group.measure_around(@south, west, east)
  spec after_south = group
  group.measure_around(@north, west, east)
  group.report(limits, edit nearest, edit findings)
  proof if @is_valid() {
    count = last + 1 - first
    each_row_is_new(self, [new, after_row, after_south])
    windows_are_covered(after_row, row, count, west, east, limits.half_width)
    windows_are_covered(after_south, @south, count, west, east, limits.half_width)
    three_rows_are_enough(
      self,
      first,
      count,
      [new, after_row, after_south, group],
      nearest,
      findings,
    )
  }
}
