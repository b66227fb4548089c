// Why the rows that are kept have the same picks as all of them.
part of repeats

spec fn count_at(rows: [Source], position: PositionKey) -> Int {
  rows.count(row => PositionKey.of_star(row.star) == position)
}

spec fn has_seconds(seconds: Map<PositionKey, Size?>, kept: [Source]) -> Bool {
  every position: PositionKey {
    match seconds.get(position) {
      none => count_at(kept, position) == 0
      some(none) => count_at(kept, position) == 1
      some(some(at)) => count_at(kept, position) == 2
        and at < kept.size
        and PositionKey.of_star(kept[at].star) == position
    }
  }
}

spec fn outshines(one: Source, other: Source) -> Bool {
  PositionKey.of_star(one.star) == PositionKey.of_star(other.star) and is_as_bright(one, other)
}

pub spec fn stand_for(kept: [Source], rows: [Source]) -> Bool {
  (every position: PositionKey { count_at(kept, position) == min(count_at(rows, position), 2) })
    and (every source in kept { rows.has(source) })
    and every row in rows {
      any source in kept { outshines(source, row) }
    }
}

proof fn brighter_rules_out_too(
  criteria: Criteria,
  a: Source,
  b: Source,
  one: Source,
  other: Source,
) {
  require bounds_hold_for(criteria), outshines(one, other), rules_out(criteria, a, b, other)

  claim rules_out(criteria, a, b, one)

  bounds.only_positions_count(Bands { radius: criteria.radius }, one.star, other.star, a.star)
  bounds.only_positions_count(Bands { radius: criteria.radius }, one.star, other.star, b.star)
  bounds.only_positions_count(criteria.bands(), one.star, other.star, a.star)
  bounds.only_positions_count(criteria.bands(), one.star, other.star, b.star)
}

spec fn is_alone(rows: [Source], source: Source) -> Bool {
  rows.has(source) and count_at(rows, PositionKey.of_star(source.star)) == 1
}

proof fn what_alone_means(rows: [Source], source: Source) {
  spec position = PositionKey.of_star(source.star)
  spec has_no_other = every row in rows {
    row == source or PositionKey.of_star(row.star) != position
  }

  claim is_alone(rows, source) == (rows.count(row => row == source) == 1 and has_no_other)
  claim rows.count(row => row == source) <= count_at(rows, position)

  if rows.size > 0 { what_alone_means(rows[..rows.size - 1], source) }
}

proof fn picked_stars_are_alone(criteria: Criteria, rows: [Source], a: Source, b: Source) {
  require bounds_hold_for(criteria), is_pick(criteria, rows, a, b)

  claim is_alone(rows, a) and is_alone(rows, b)

  unfold is_pick(criteria, rows, a, b)
  pick_rules.is_near_itself(criteria, a)
  pick_rules.is_near_itself(criteria, b)
  prove every row in rows {
    (row == a or PositionKey.of_star(row.star) != PositionKey.of_star(a.star))
      and (row == b or PositionKey.of_star(row.star) != PositionKey.of_star(b.star))
  } by {
    bands = Bands { radius: criteria.radius }
    if sky.is_same_place(row.star, a.star) {
      bounds.only_positions_count(bands, row.star, a.star, a.star)
    }

    if sky.is_same_place(row.star, b.star) {
      bounds.only_positions_count(bands, row.star, b.star, b.star)
    }
  }
}

pub proof fn picks_are_the_same(
  criteria: Criteria,
  kept: [Source],
  rows: [Source],
  a: Source,
  b: Source,
) {
  require bounds_hold_for(criteria), stand_for(kept, rows)

  claim is_pick(criteria, kept, a, b) == is_pick(criteria, rows, a, b)

  if is_pick(criteria, kept, a, b) { picked_stars_are_alone(criteria, kept, a, b) }
  if is_pick(criteria, rows, a, b) { picked_stars_are_alone(criteria, rows, a, b) }
  prove is_alone(kept, a) == is_alone(rows, a) and is_alone(kept, b) == is_alone(rows, b) by {
    what_alone_means(rows, a)
    what_alone_means(rows, b)
  }

  what_alone_means(kept, a)
  what_alone_means(kept, b)
  prove every row in rows {
    every source in kept {
      if outshines(source, row) and rules_out(criteria, a, b, row) {
        rules_out(criteria, a, b, source)
      }
    }
  } by {
    brighter_rules_out_too(criteria, a, b, source, row)
  }
}
