// Why a line that's right for a clump's stand-ins is right for all of its rows.
part of clumps

spec fn sums_up(positions: Map<PositionKey, Rows>, added: [Record]) -> Bool {
  every position: PositionKey {
    if positions.get(position) is some(rows) {
      rows.count == count_at(added, position)
        and PositionKey.of(rows.lowest_id) == position
        and has_lowest_id(rows.lowest_id, added)
    } else {
      count_at(added, position) == 0
    }
  }
}

// `few` has the stand-ins for the rows of `whole`.
pub spec fn is_reduced(few: Scene, whole: Scene) -> Bool {
  is_as_assumed(whole.sorter)
    and few.bands() == whole.bands()
    and stand_for(few.sorter.sorted(), whole.sorter.sorted())
}

proof fn counts_of_rows(rows: [Record], position: PositionKey, i: Int, j: Int) {
  require 0 <= i < rows.size, 0 <= j < rows.size, PositionKey.of(rows[i]) == position

  claim count_at(rows, position) >= 1
  claim if i != j and PositionKey.of(rows[j]) == position { count_at(rows, position) >= 2 }
}

// The index of the first row at a position, and of the last.
spec fn ends_at(rows: [Record], position: PositionKey) -> (Int, Int) {
  opaque

  claim if count_at(rows, position) >= 1 {
    0 <= result.0 <= result.1 < rows.size
      and PositionKey.of(rows[result.0]) == position
      and PositionKey.of(rows[result.1]) == position
  }

  claim if count_at(rows, position) >= 2 { result.0 < result.1 }

  last = rows.last() else return (0, 0)
  earlier = rows[..rows.size - 1]
  ends = ends_at(earlier, position)
  if PositionKey.of(last) != position { return ends }
  (if count_at(earlier, position) == 0 { earlier.size } else { ends.0 }, earlier.size)
}

pub proof fn stand_ins_are_stars(few: Scene, whole: Scene) {
  require is_reduced(few, whole)

  claim is_as_assumed(few.sorter)
}

// At every position, both have no row, or both have one, or both have more.
spec fn are_alike(one: Scene, other: Scene) -> Bool {
  is_as_assumed(one.sorter)
    and is_as_assumed(other.sorter)
    and one.bands() == other.bands()
    and every position: PositionKey {
      min(count_at(one.sorter.sorted(), position), 2)
        == min(count_at(other.sorter.sorted(), position), 2)
    }
}

// The first and last ranks in `to` that are at the position of this rank in `from`.
spec fn twins_in(to: Scene, from: Scene, rank: Int) -> (Int, Int) {
  ends_at(to.sorter.sorted(), PositionKey.of(from.record(rank)))
}

proof fn twins_are_around(from: Scene, to: Scene, center: Star, catalog: Catalog, rank: Int) {
  require are_alike(from, to), is_around(from, center, catalog, rank)

  spec (first, last) = (twins_in(to, from, rank).0, twins_in(to, from, rank).1)
  spec position = PositionKey.of(from.record(rank))
  claim is_around(to, center, catalog, first) and is_around(to, center, catalog, last)
  claim PositionKey.of(to.record(first)) == position
  claim arc_to(to, center, first) == arc_to(from, center, rank)

  record_facts(from, rank)
  counts_of_rows(from.sorter.sorted(), position, rank, rank)
  prove count_at(to.sorter.sorted(), position) >= 1
  record_facts(to, first)
  record_facts(to, last)
  same_position_makes_twins(from.record(rank), to.record(first))
  same_position_makes_twins(from.record(rank), to.record(last))
  bounds.only_positions_count(to.bands(), from.star(rank), to.star(first), center)
  bounds.only_positions_count(to.bands(), from.star(rank), to.star(last), center)
}

// Rows at two positions have a twin at each, and two rows at one position have two twins there.
proof fn two_carry_over(
  from: Scene,
  to: Scene,
  center: Star,
  catalog: Catalog,
  one: Int,
  other: Int,
) {
  require are_alike(from, to), one != other
  require is_around(from, center, catalog, one), is_around(from, center, catalog, other)

  claim has_two(to, center, catalog)

  twins_are_around(from, to, center, catalog, one)
  twins_are_around(from, to, center, catalog, other)
  position = PositionKey.of(from.record(one))
  if position == PositionKey.of(from.record(other)) {
    counts_of_rows(from.sorter.sorted(), position, one, other)
    prove count_at(to.sorter.sorted(), position) >= 2
  }
}

proof fn counts_carry_over(from: Scene, to: Scene, center: Star, catalog: Catalog) {
  require are_alike(from, to)

  claim if has_one(from, center, catalog) { has_one(to, center, catalog) }
  claim if has_two(from, center, catalog) { has_two(to, center, catalog) }

  prove every rank in 0..from.size() {
    if is_around(from, center, catalog, rank) { has_one(to, center, catalog) }
  } by {
    twins_are_around(from, to, center, catalog, rank)
  }

  prove every one in 0..from.size() {
    every other in 0..from.size() {
      if one != other
          and is_around(from, center, catalog, one)
          and is_around(from, center, catalog, other) {
        has_two(to, center, catalog)
      }
    }
  } by {
    two_carry_over(from, to, center, catalog, one, other)
  }
}

proof fn same_are_around(few: Scene, whole: Scene, center: Star, catalog: Catalog) {
  require is_reduced(few, whole)

  claim has_one(few, center, catalog) == has_one(whole, center, catalog)
  claim has_two(few, center, catalog) == has_two(whole, center, catalog)

  counts_carry_over(few, whole, center, catalog)
  counts_carry_over(whole, few, center, catalog)
}

proof fn stand_in_is_lowest(few: Scene, whole: Scene, stand_in: Int, row: Int) {
  require is_reduced(few, whole), 0 <= stand_in < few.size(), 0 <= row < whole.size()
  require PositionKey.of(few.record(stand_in)) == PositionKey.of(whole.record(row))

  claim few.star(stand_in).id <= whole.star(row).id
}

// A row is as far as its stand-in, and its id is no lower, so it can't beat the nearest stand-in.
proof fn nearest_carries_over(few: Scene, whole: Scene, star: Star, nearest: Int) {
  require is_reduced(few, whole), is_nearest(few, star, nearest)

  claim is_right(whole, star, few.record(nearest), rules.status_for(few, star, few.star(nearest)))

  rank = whole.sorter.sorted().find(few.record(nearest)) else 0
  (counterpart, catalog) = (few.star(nearest), rules.opposite(star))
  prove whole.record(rank) == few.record(nearest)
  prove every other in 0..whole.size() {
    if is_around(whole, star, catalog, other) {
      (arc_to(whole, star, rank) else 0, whole.star(rank).id)
        <= (arc_to(whole, star, other) else 0, whole.star(other).id)
    }
  } by {
    twins_are_around(whole, few, star, catalog, other)
    stand_in_is_lowest(few, whole, twins_in(few, whole, other).0, other)
  }

  prove is_nearest(whole, star, rank)
  same_are_around(few, whole, star, star.catalog)
  same_are_around(few, whole, star, counterpart.catalog)
  same_are_around(few, whole, counterpart, star.catalog)
  same_are_around(few, whole, counterpart, counterpart.catalog)
  prove rules.status_for(few, star, counterpart) == rules.status_for(whole, star, whole.star(rank))
}

proof fn right_for_all_rows(
  few: Scene,
  whole: Scene,
  star: Star,
  counterpart: Record,
  status: Status,
) {
  require is_reduced(few, whole), is_right(few, star, counterpart, status)

  claim is_right(whole, star, counterpart, status)

  if status is :unmatched {
    same_are_around(few, whole, star, rules.opposite(star))
    return
  }

  prove every rank in 0..few.size() {
    if few.record(rank) == counterpart
        and is_nearest(few, star, rank)
        and status == rules.status_for(few, star, few.star(rank)) {
      is_right(whole, star, counterpart, status)
    }
  } by {
    nearest_carries_over(few, whole, star, rank)
  }
}

pub proof fn verdicts_carry_over(verdicts: ClumpVerdicts, few: Scene, whole: Scene) {
  require is_reduced(few, whole), verdicts.are_right(few)

  claim verdicts.are_right(whole)

  prove every row: Record {
    if row.is_star() and verdicts.positions.get(PositionKey.of(row)) is some(verdict) {
      is_right_for(row, verdict, whole)
    }
  } by {
    kept = verdicts.positions[PositionKey.of(row)]
    right_for_all_rows(few, whole, row.decoded(), kept.counterpart, kept.status)
  }
}

pub proof fn given_verdict_is_right(
  verdicts: ClumpVerdicts,
  scene: Scene,
  row: Record,
  pairings: Pairings,
  i: Int,
) {
  require verdicts.are_right(scene), row.is_star(), verdicts.gives(row, pairings, i)

  claim is_right_for(row, pairings.verdict(i), scene)
}
