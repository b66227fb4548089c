// Why the screening measures to every star in a window.
part of screening

spec fn Group.is_at(self, row: Row, first: Int) -> Bool {
  every k in 0..lanes { identical(@star(k), row.entry(first + k)) }
}

spec fn Group.is_new(self) -> Bool {
  every k in 0..lanes { identical(@least(k), Least {}) }
}

spec fn Group.is_in_order(self) -> Bool {
  every k in 0..lanes { @least(k).is_in_order() }
}

// Whether `now` could come from `before` by measuring to some of a row.
spec fn follows(now: Least, before: Least, star: Entry, row: Row) -> Bool {
  now.is_in_order()
    and (identical(now.neighbor, before.neighbor)
      or any index in 0..row.end + lanes { now.has_neighbor(star, row.entry(index)) })
    and (every other: Entry {
      if before.covers(star, other) { now.covers(star, other) }
    })
    and (now.has_same_nearest(before)
      or any index in 0..row.end + lanes { now.has_nearest(star, row.entry(index)) })
}

spec fn Group.follows(self, before: Group, row: Row) -> Bool {
  every k in 0..lanes {
    identical(@star(k), before.star(k)) and follows(@least(k), before.least(k), @star(k), row)
  }
}

// The same for the second nearest, which also needs that no star was measured twice.
spec fn second_follows(now: Least, before: Least, star: Entry, row: Row) -> Bool {
  now.has_old_second(before)
    or any index in 0..row.end + lanes { now.has_second(star, row.entry(index)) }
}

spec fn Group.seconds_follow(self, before: Group, row: Row) -> Bool {
  every k in 0..lanes { second_follows(@least(k), before.least(k), @star(k), row) }
}

spec fn Group.may_measure(self, k: masks.Lane16, row: Row, index: Int) -> Bool {
  index < 0 or index >= row.end + lanes or @least(k).may_measure(row.entry(index))
}

spec fn Group.may_measure_range(self, row: Row, first: Int, end: Int) -> Bool {
  row.is_valid() and every k in 0..lanes {
    every index in first..end { @may_measure(k, row, index) }
  }
}

spec fn Group.may_measure_row(self, row: Row) -> Bool {
  @may_measure_range(row, 0, row.end + lanes)
}

spec fn Group.covers(self, k: masks.Lane16, row: Row, index: Int) -> Bool {
  @least(k).covers(@star(k), row.entry(index))
}

// What measuring from star `k` to one star of the row does.
spec fn Group.has_measured(self, before: Group, k: masks.Lane16, row: Row, index: Int) -> Bool {
  has_measured(@least(k), before.least(k), @star(k), row, index)
}

spec fn has_measured(now: Least, before: Least, star: Entry, row: Row, index: Int) -> Bool {
  0 <= index < row.end + lanes
    and now.covers(star, row.entry(index))
    and (now.has_same_nearest(before) or now.has_nearest(star, row.entry(index)))
    and (second_follows(now, before, star, row) or not before.may_measure(row.entry(index)))
}

spec fn Group.covers_between(self, row: Row, west: Int, east: Int) -> Bool {
  every k in 0..lanes {
    every index in lanes..row.end {
      if (Int(row.entry(index).point.x) - west).floor_mod(turn_ticks) < east - west {
        @covers(k, row, index)
      }
    }
  }
}

// The next two are about the group's first `count` stars, since the rest may be padding.
spec fn Group.covers_windows(self, row: Row, count: Int, half_width: Int) -> Bool {
  every k in 0..min(count, lanes) {
    every index in lanes..row.end {
      gap = (Int(row.entry(index).point.x) - Int(@star(k).point.x)).abs()
      if gap < half_width or turn_ticks - gap < half_width { @covers(k, row, index) }
    }
  }
}

spec fn Group.is_between(self, count: Int, west: Int, east: Int, half_width: Int) -> Bool {
  every k in 0..min(count, lanes) { west + half_width <= @star(k).point.x <= east - half_width }
}

spec fn Group.is_clear_of(self, row: Row, west: Int, east: Int, half_width: u32) -> Bool {
  every k in 0..lanes {
    @star(k).point.x -% row.entry(west + k).point.x > half_width
      and row.entry(east + k).point.x -% @star(k).point.x > half_width
  }
}

spec fn Span.has_passed_only(self, row: Row, west: Int) -> Bool {
  every index in lanes..@first { row.entry(index).point.x < west }
}

proof fn steps_add_up(first: Group, second: Group, third: Group, row: Row) {
  require second.follows(first, row), third.follows(second, row)

  claim third.follows(first, row)
  claim if second.seconds_follow(first, row) and third.seconds_follow(second, row) {
    third.seconds_follow(first, row)
  }

  claim every k in 0..lanes {
    every index: Int {
      if second.covers(k, row, index) { third.covers(k, row, index) }
    }
  }
}

proof fn windows_are_between(group: Group, row: Row, first: Int, count: Int, half_width: Int) {
  require row.is_sorted(), 0 <= first <= row.end, 1 <= count <= lanes, group.is_at(row, first)

  spec west = Int(row.entry(first).point.x) - half_width
  spec east = Int(row.entry(first + count - 1).point.x) + half_width
  claim group.is_between(count, west, east, half_width)
}

proof fn windows_are_covered(
  group: Group,
  row: Row,
  count: Int,
  west: Int,
  east: Int,
  half_width: Int,
) {
  require group.is_between(count, west, east, half_width), group.covers_between(row, west, east)

  claim group.covers_windows(row, count, half_width)
}

// `stages` are the group when it's new, and after each row.
proof fn three_rows_are_enough(
  three_rows: ThreeRows,
  first: Int,
  count: Int,
  stages: [Group; 4],
  nearest: [u32],
  findings: [u8],
) {
  require three_rows.is_valid(),
    0 <= count <= lanes,
    stages[0].is_new(),
    stages[0].is_at(three_rows.row, first)
  require stages[1].follows(stages[0], three_rows.row),
    stages[1].covers_windows(three_rows.row, count, three_rows.limits.half_width)
  require stages[2].follows(stages[1], three_rows.south),
    stages[2].covers_windows(three_rows.south, count, three_rows.limits.half_width)
  require stages[3].follows(stages[2], three_rows.north),
    stages[3].covers_windows(three_rows.north, count, three_rows.limits.half_width)
  require stages[1].seconds_follow(stages[0], three_rows.row),
    stages[2].seconds_follow(stages[1], three_rows.south),
    stages[3].seconds_follow(stages[2], three_rows.north)
  require stages[3].has_report(three_rows.limits, nearest, findings)

  claim every k in 0..count {
    three_rows.is_screened(three_rows.row.entry(first + k), nearest[k], findings[k])
  } by {
    star = three_rows.row.entry(first + k)
    prove identical(stages[0].star(k), star) and identical(stages[1].star(k), star)
    prove identical(stages[2].star(k), star) and identical(stages[3].star(k), star)
    one_lane(three_rows, star, stages[1].least(k), stages[2].least(k), stages[3].least(k))
  }
}

spec fn Group.has_report(self, limits: Limits, nearest: [u32], findings: [u8]) -> Bool {
  nearest.size == lanes and findings.size == lanes and every k in 0..lanes {
    findings[k] == @least(k).findings(limits) and nearest[k] == @least(k).place(@star(k), limits)
  }
}

spec fn covers_window(least: Least, star: Entry, row: Row, limits: Limits) -> Bool {
  every index in lanes..row.end {
    if limits.is_in_window(star.point, row.entry(index).point) {
      least.covers(star, row.entry(index))
    }
  }
}

proof fn one_lane(three_rows: ThreeRows, star: Entry, first: Least, second: Least, third: Least) {
  require three_rows.row.is_padded(), three_rows.south.is_padded(), three_rows.north.is_padded()
  require follows(first, Least {}, star, three_rows.row),
    covers_window(first, star, three_rows.row, three_rows.limits)
  require follows(second, first, star, three_rows.south),
    covers_window(second, star, three_rows.south, three_rows.limits)
  require follows(third, second, star, three_rows.north),
    covers_window(third, star, three_rows.north, three_rows.limits)
  require second_follows(first, Least {}, star, three_rows.row),
    second_follows(second, first, star, three_rows.south),
    second_follows(third, second, star, three_rows.north)

  claim three_rows.has_least(star, third)

  stays_real(three_rows, star, three_rows.north, second, third)
}

proof fn stays_real(three_rows: ThreeRows, star: Entry, row: Row, before: Least, now: Least) {
  require row.is_padded(),
    every entry: Entry {
      if row.has(entry) { three_rows.has(entry) }
    }

  require three_rows.are_real(star, before),
    follows(now, before, star, row),
    second_follows(now, before, star, row)

  claim three_rows.are_real(star, now)
}

proof fn each_row_is_new(three_rows: ThreeRows, stages: [Group; 3]) {
  require three_rows.is_valid(), stages[0].is_new()
  require stages[1].follows(stages[0], three_rows.row),
    stages[2].follows(stages[1], three_rows.south)

  claim stages[0].may_measure_row(three_rows.row)
  claim stages[1].may_measure_row(three_rows.south)
  claim stages[2].may_measure_row(three_rows.north)

  stays_new(stages[0], stages[1], three_rows.row, three_rows.north)
}

proof fn stays_new(before: Group, group: Group, row: Row, next: Row) {
  require row.is_padded(),
    share_no_tag(row, next),
    before.may_measure_row(next),
    group.follows(before, row)

  claim group.may_measure_row(next)

  prove every index in 0..row.end + lanes {
    row.entry(index).point.cosine.is_nan() or row.has(row.entry(index))
  }

  prove every index in 0..next.end + lanes {
    next.entry(index).point.cosine.is_nan() or next.has(next.entry(index))
  }
}

spec fn Group.may_measure_beyond(self, row: Row, west: Int, east: Int) -> Bool {
  every k in 0..lanes {
    every index: Int { west + k <= index <= east + k or @may_measure(k, row, index) }
  }
}

// A step is to the next star on one side, or else stays in the padding.
proof fn step_outward(before: Group, group: Group, row: Row, west: Size, east: Size, next: Size) {
  require row.is_valid(), before.may_measure_beyond(row, west, east), west <= east <= row.end
  require next == max(west - 1, 0) or next == min(east + 1, row.end)
  require every k in 0..lanes { group.has_measured(before, k, row, next + k) }

  claim group.seconds_follow(before, row)
  claim group.may_measure_beyond(row, min(west, next), max(east, next))
}
