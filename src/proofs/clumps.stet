// Why a line that's right for a clump's stand-ins is right for all of its rows.
part of clumps

spec fn sums_up(positions: Map<Position, Rows>, added: [Record]) -> Bool {
  every position: Position {
    if positions.get(position) is some(rows) {
      rows.count == count_at(added, position)
        and Position.of(rows.lowest_id) == position
        and has_lowest_id(rows.lowest_id, added)
    } else {
      count_at(added, position) == 0
    }
  }
}

// `few` has the stand-ins for the rows of `whole`.
pub spec fn is_reduced(few: Scene, whole: Scene) -> Bool {
  is_as_assumed(whole.sorter)
    and few.bands() == whole.bands()
    and stand_for(few.sorter.sorted(), whole.sorter.sorted())
}

proof fn counts_of_rows(rows: [Record], position: Position, i: Int, j: Int) {
  require 0 <= i < rows.size, 0 <= j < rows.size, Position.of(rows[i]) == position

  claim count_at(rows, position) >= 1
  claim if i != j and Position.of(rows[j]) == position { count_at(rows, position) >= 2 }
}

// The index of the first row at a position, and of the last.
spec fn ends_at(rows: [Record], position: Position) -> (Int, Int) {
  opaque

  claim if count_at(rows, position) >= 1 {
    0 <= result.0 <= result.1 < rows.size
      and Position.of(rows[result.0]) == position
      and Position.of(rows[result.1]) == position
  }

  claim if count_at(rows, position) >= 2 { result.0 < result.1 }

  last = rows.last() else return (0, 0)
  earlier = rows[..rows.size - 1]
  ends = ends_at(earlier, position)
  if Position.of(last) != position { return ends }
  (if count_at(earlier, position) == 0 { earlier.size } else { ends.0 }, earlier.size)
}

spec fn are_twins(one: Star, other: Star) -> Bool {
  one.catalog == other.catalog and sky.is_same_place(one, other)
}

proof fn same_position_makes_twins(one: Record, other: Record) {
  require one.is_star(), other.is_star(), Position.of(one) == Position.of(other)

  claim are_twins(one.decoded(), other.decoded())
}

pub proof fn stand_ins_are_stars(few: Scene, whole: Scene) {
  require is_reduced(few, whole)

  claim is_as_assumed(few.sorter)
}

// At every position, both have no row, or both have one, or both have more.
spec fn are_alike(one: Scene, other: Scene) -> Bool {
  is_as_assumed(one.sorter)
    and is_as_assumed(other.sorter)
    and one.bands() == other.bands()
    and every position: Position {
      min(count_at(one.sorter.sorted(), position), 2)
        == min(count_at(other.sorter.sorted(), position), 2)
    }
}

// The first and last ranks in `to` that are at the position of this rank in `from`.
spec fn twins_in(to: Scene, from: Scene, rank: Int) -> (Int, Int) {
  ends_at(to.sorter.sorted(), Position.of(from.record(rank)))
}

proof fn twins_are_around(from: Scene, to: Scene, center: Star, catalog: Catalog, rank: Int) {
  require are_alike(from, to), is_around(from, center, catalog, rank)

  spec (first, last) = (twins_in(to, from, rank).0, twins_in(to, from, rank).1)
  spec position = Position.of(from.record(rank))
  claim is_around(to, center, catalog, first) and is_around(to, center, catalog, last)
  claim Position.of(to.record(first)) == position
  claim arc_to(to, center, first) == arc_to(from, center, rank)

  record_facts(from, rank)
  counts_of_rows(from.sorter.sorted(), position, rank, rank)
  prove count_at(to.sorter.sorted(), position) >= 1
  record_facts(to, first)
  record_facts(to, last)
  same_position_makes_twins(from.record(rank), to.record(first))
  same_position_makes_twins(from.record(rank), to.record(last))
  bounds.only_positions_count(to.bands(), from.star(rank), to.star(first), center)
  bounds.only_positions_count(to.bands(), from.star(rank), to.star(last), center)
}

// Rows at two positions have a twin at each, and two rows at one position have two twins there.
proof fn two_carry_over(
  from: Scene,
  to: Scene,
  center: Star,
  catalog: Catalog,
  one: Int,
  other: Int,
) {
  require are_alike(from, to), one != other
  require is_around(from, center, catalog, one), is_around(from, center, catalog, other)

  claim has_two(to, center, catalog)

  twins_are_around(from, to, center, catalog, one)
  twins_are_around(from, to, center, catalog, other)
  position = Position.of(from.record(one))
  if position == Position.of(from.record(other)) {
    counts_of_rows(from.sorter.sorted(), position, one, other)
    prove count_at(to.sorter.sorted(), position) >= 2
  }
}

proof fn counts_carry_over(from: Scene, to: Scene, center: Star, catalog: Catalog) {
  require are_alike(from, to)

  claim if has_one(from, center, catalog) { has_one(to, center, catalog) }
  claim if has_two(from, center, catalog) { has_two(to, center, catalog) }

  prove every rank in 0..from.size() {
    if is_around(from, center, catalog, rank) { has_one(to, center, catalog) }
  } by {
    twins_are_around(from, to, center, catalog, rank)
  }

  prove every one in 0..from.size() {
    every other in 0..from.size() {
      if one != other
          and is_around(from, center, catalog, one)
          and is_around(from, center, catalog, other) {
        has_two(to, center, catalog)
      }
    }
  } by {
    two_carry_over(from, to, center, catalog, one, other)
  }
}

proof fn same_are_around(few: Scene, whole: Scene, center: Star, catalog: Catalog) {
  require is_reduced(few, whole)

  claim has_one(few, center, catalog) == has_one(whole, center, catalog)
  claim has_two(few, center, catalog) == has_two(whole, center, catalog)

  counts_carry_over(few, whole, center, catalog)
  counts_carry_over(whole, few, center, catalog)
}

proof fn stand_in_is_lowest(few: Scene, whole: Scene, stand_in: Int, row: Int) {
  require is_reduced(few, whole), 0 <= stand_in < few.size(), 0 <= row < whole.size()
  require Position.of(few.record(stand_in)) == Position.of(whole.record(row))

  claim few.star(stand_in).id <= whole.star(row).id
}

// A row is as far as its stand-in, and its id is no lower, so it can't beat the nearest stand-in.
proof fn nearest_carries_over(few: Scene, whole: Scene, star: Star, nearest: Int) {
  require is_reduced(few, whole), is_nearest(few, star, nearest)

  claim is_right(whole, star, few.record(nearest), rules.status_for(few, star, few.star(nearest)))

  rank = whole.sorter.sorted().find(few.record(nearest)) else 0
  (counterpart, catalog) = (few.star(nearest), rules.opposite(star))
  prove whole.record(rank) == few.record(nearest)
  prove every other in 0..whole.size() {
    if is_around(whole, star, catalog, other) {
      (arc_to(whole, star, rank) else 0, whole.star(rank).id)
        <= (arc_to(whole, star, other) else 0, whole.star(other).id)
    }
  } by {
    twins_are_around(whole, few, star, catalog, other)
    stand_in_is_lowest(few, whole, twins_in(few, whole, other).0, other)
  }

  prove is_nearest(whole, star, rank)
  same_are_around(few, whole, star, star.catalog)
  same_are_around(few, whole, star, counterpart.catalog)
  same_are_around(few, whole, counterpart, star.catalog)
  same_are_around(few, whole, counterpart, counterpart.catalog)
  prove rules.status_for(few, star, counterpart) == rules.status_for(whole, star, whole.star(rank))
}

proof fn right_for_all_rows(
  few: Scene,
  whole: Scene,
  star: Star,
  counterpart: Record,
  status: Status,
) {
  require is_reduced(few, whole), is_right(few, star, counterpart, status)

  claim is_right(whole, star, counterpart, status)

  if status is :unmatched {
    same_are_around(few, whole, star, rules.opposite(star))
    return
  }

  prove every rank in 0..few.size() {
    if few.record(rank) == counterpart
        and is_nearest(few, star, rank)
        and status == rules.status_for(few, star, few.star(rank)) {
      is_right(whole, star, counterpart, status)
    }
  } by {
    nearest_carries_over(few, whole, star, rank)
  }
}

proof fn right_for_a_twin(
  scene: Scene,
  star: Star,
  twin: Star,
  counterpart: Record,
  status: Status,
) {
  require is_as_assumed(scene.sorter),
    are_twins(star, twin),
    is_right(scene, star, counterpart, status)

  claim is_right(scene, twin, counterpart, status)

  prove every rank in 0..scene.size() {
    arc_to(scene, star, rank) == arc_to(scene, twin, rank)
  } by {
    bounds.only_positions_count(scene.bands(), star, twin, scene.star(rank))
  }

  prove every catalog: Catalog {
    has_two(scene, star, catalog) == has_two(scene, twin, catalog)
  } by {
    twins_have_the_same_around(scene, star, twin, catalog)
  }

  prove every rank in 0..scene.size() {
    is_nearest(scene, star, rank) == is_nearest(scene, twin, rank)
  }

  unfold is_right(scene, star, counterpart, status)
  unfold is_right(scene, twin, counterpart, status)
}

proof fn twins_have_the_same_around(scene: Scene, star: Star, twin: Star, catalog: Catalog) {
  require every rank in 0..scene.size() { arc_to(scene, star, rank) == arc_to(scene, twin, rank) }

  claim if has_two(scene, star, catalog) { has_two(scene, twin, catalog) }
}

pub proof fn verdicts_carry_over(verdicts: Verdicts, few: Scene, whole: Scene) {
  require is_reduced(few, whole), verdicts.are_right(few)

  claim verdicts.are_right(whole)

  prove every row: Record {
    if row.is_star() and verdicts.positions.get(Position.of(row)) is some(verdict) {
      is_right_for(row, verdict.counterpart, verdict.status, whole)
    }
  } by {
    kept = verdicts.positions[Position.of(row)]
    right_for_all_rows(few, whole, row.decoded(), kept.counterpart, Status.all[kept.status])
  }
}

pub proof fn given_verdict_is_right(
  verdicts: Verdicts,
  scene: Scene,
  row: Record,
  counterpart: Record,
  status: u8,
) {
  require verdicts.are_right(scene), row.is_star(), verdicts.gives(row, counterpart, status)

  claim is_right_for(row, counterpart, status, scene)
}
