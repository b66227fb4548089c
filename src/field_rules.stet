// Why skipping the rest of the sky changes no line of a field. It's all proof code.
import ./bands { Bands }
import ./bounds { has_no_shortcuts, is_no_shortcut }
import ./fields { Field }
import ./criteria { Criteria }
import ./magnitudes { Source }
import ./pick_rules { is_candidate, is_pick, rules_out }
import ./records { Record }
import ./rules { arc_to, has_one, has_two, is_around, is_nearest, is_right, status_for }
import ./scenes { Scene }
import ./sky { Catalog, Star, separation_within }
import ./verdicts { Status }

spec fn is_kept(field: Field, bands: Bands, star: Star) -> Bool {
  opaque

  wanted = field.with_margin(bands)
  wanted.has(star.ra, star.dec) returns _ and wanted.has(star.ra, star.dec)
}

// A star of the field is kept, and so are its counterparts and the stars around them.
pub proof fn two_steps_are_kept(
  field: Field,
  bands: Bands,
  star: Star,
  counterpart: Star,
  rival: Star,
) {
  require has_no_shortcuts(), field.has(star.ra, star.dec)

  claim is_kept(field, bands, star)
  claim if separation_within(star, counterpart, bands.radius) is not none {
    is_kept(field, bands, counterpart)
      and (separation_within(counterpart, rival, bands.radius) is none
        or is_kept(field, bands, rival))
  }

  prove is_no_shortcut(field.target(), star, counterpart)
  prove is_no_shortcut(field.target(), counterpart, rival)
}

// The harm: a pair is never picked because its confusing neighbor was skipped, or lost because its
// B star was.
pub proof fn picks_are_the_same(
  field: Field,
  criteria: Criteria,
  rows: [Source],
  a: Source,
  b: Source,
) {
  require has_no_shortcuts(), field.has(a.star.ra, a.star.dec)

  spec kept = rows.filter(row => is_kept(field, criteria.bands(), row.star))
  claim is_pick(criteria, kept, a, b) == is_pick(criteria, rows, a, b)

  if not is_candidate(criteria, a, b) {
    unfold is_pick(criteria, kept, a, b)
    unfold is_pick(criteria, rows, a, b)
    return
  }

  two_steps_are_kept(field, criteria.bands(), a.star, b.star, b.star)
  count_is_kept(field, criteria.bands(), rows, a)
  count_is_kept(field, criteria.bands(), rows, b)
  prove every row in rows {
    if rules_out(criteria, a, b, row) { kept.has(row) }
  } by {
    spoiler_is_kept(field, criteria, a, b, row)
  }

  prove every row in kept { rows.has(row) }
  same_spoilers_give_same_pick(criteria, kept, rows, a, b)
}

proof fn count_is_kept(field: Field, bands: Bands, rows: [Source], source: Source) {
  require is_kept(field, bands, source.star)

  claim rows.filter(row => is_kept(field, bands, row.star)).count(row => row == source)
    == rows.count(row => row == source)

  if rows.size > 0 { count_is_kept(field, bands, rows[..rows.size - 1], source) }
}

proof fn spoiler_is_kept(field: Field, criteria: Criteria, a: Source, b: Source, other: Source) {
  require has_no_shortcuts(), field.has(a.star.ra, a.star.dec)
  require is_candidate(criteria, a, b), rules_out(criteria, a, b, other)

  claim is_kept(field, criteria.bands(), other.star)

  two_steps_are_kept(field, criteria.bands(), a.star, other.star, other.star)
  two_steps_are_kept(field, criteria.bands(), a.star, b.star, other.star)
}

proof fn same_spoilers_give_same_pick(
  criteria: Criteria,
  kept: [Source],
  rows: [Source],
  a: Source,
  b: Source,
) {
  require kept.count(row => row == a) == rows.count(row => row == a)
  require kept.count(row => row == b) == rows.count(row => row == b)
  require every row in kept { rows.has(row) }
  require every row in rows {
    if rules_out(criteria, a, b, row) { kept.has(row) }
  }

  claim is_pick(criteria, kept, a, b) == is_pick(criteria, rows, a, b)

  unfold is_pick(criteria, kept, a, b)
}

// `few` has some of the stars of `whole`, each once. The one at rank n is at `ranks[n]` there.
spec fn is_part_of(few: Scene, whole: Scene, ranks: [Int]) -> Bool {
  few.bands() == whole.bands()
    and ranks.size == few.size()
    and (every n in 0..ranks.size {
      0 <= ranks[n] < whole.size() and few.record(n) == whole.record(ranks[n])
    })
    and every j in 0..ranks.size {
      every i in 0..j { ranks[i] != ranks[j] }
    }
}

spec fn has_all_kept(whole: Scene, ranks: [Int], field: Field) -> Bool {
  every rank in 0..whole.size() {
    if is_kept(field, whole.bands(), whole.star(rank)) { ranks.has(rank) }
  }
}

// The harm: a star is never called unmatched or unambiguous because another was skipped. A line
// that's right for the stars that are kept is right for them all.
pub proof fn lines_are_the_same(
  field: Field,
  few: Scene,
  whole: Scene,
  ranks: [Int],
  star: Star,
  counterpart: Record,
  status: Status,
) {
  require has_no_shortcuts(), is_part_of(few, whole, ranks), has_all_kept(whole, ranks, field)
  require field.has(star.ra, star.dec), is_right(few, star, counterpart, status)

  claim is_right(whole, star, counterpart, status)

  all_around_are_kept(field, whole, ranks, star, star)
  if status is :unmatched {
    same_are_around(few, whole, ranks, star, rules.opposite(star))
    return
  }

  prove every n in 0..few.size() {
    if few.record(n) == counterpart
        and is_nearest(few, star, n)
        and status == status_for(few, star, few.star(n)) {
      is_right(whole, star, counterpart, status)
    }
  } by {
    all_around_are_kept(field, whole, ranks, star, few.star(n))
    nearest_carries_over(few, whole, ranks, star, n)
  }
}

spec fn has_all_around(whole: Scene, ranks: [Int], center: Star) -> Bool {
  opaque

  every rank in 0..whole.size() {
    if arc_to(whole, center, rank) is not none { ranks.has(rank) }
  }
}

proof fn all_around_are_kept(
  field: Field,
  whole: Scene,
  ranks: [Int],
  star: Star,
  counterpart: Star,
) {
  require has_no_shortcuts(), has_all_kept(whole, ranks, field), field.has(star.ra, star.dec)

  spec is_paired = separation_within(star, counterpart, whole.bands().radius) is not none
  claim has_all_around(whole, ranks, star)
  claim if is_paired { has_all_around(whole, ranks, counterpart) }

  prove every rank in 0..whole.size() {
    if arc_to(whole, star, rank) is not none
        or (is_paired and arc_to(whole, counterpart, rank) is not none) {
      ranks.has(rank)
    }
  } by {
    two_steps_are_kept(field, whole.bands(), star, whole.star(rank), star)
    two_steps_are_kept(field, whole.bands(), star, counterpart, whole.star(rank))
  }
}

proof fn nearest_carries_over(few: Scene, whole: Scene, ranks: [Int], star: Star, n: Int) {
  require is_part_of(few, whole, ranks), is_nearest(few, star, n)
  require has_all_around(whole, ranks, star), has_all_around(whole, ranks, few.star(n))

  claim is_right(whole, star, few.record(n), status_for(few, star, few.star(n)))

  (counterpart, rank) = (few.star(n), ranks[n])
  prove whole.record(rank) == few.record(n)
  prove every other in 0..whole.size() {
    if is_around(whole, star, rules.opposite(star), other) {
      (arc_to(whole, star, rank) else 0, whole.star(rank).id)
        <= (arc_to(whole, star, other) else 0, whole.star(other).id)
    }
  } by {
    is_found(few, whole, ranks, star, rules.opposite(star), other)
  }

  same_are_around(few, whole, ranks, star, star.catalog)
  same_are_around(few, whole, ranks, star, counterpart.catalog)
  same_are_around(few, whole, ranks, counterpart, star.catalog)
  same_are_around(few, whole, ranks, counterpart, counterpart.catalog)
  prove status_for(few, star, counterpart) == status_for(whole, star, whole.star(rank))
}

proof fn is_found(
  few: Scene,
  whole: Scene,
  ranks: [Int],
  center: Star,
  catalog: Catalog,
  rank: Int,
) {
  require is_part_of(few, whole, ranks), has_all_around(whole, ranks, center)
  require is_around(whole, center, catalog, rank)

  spec n = ranks.find(rank) else 0
  claim is_around(few, center, catalog, n)
    and ranks[n] == rank
    and few.record(n) == whole.record(rank)
}

proof fn same_are_around(few: Scene, whole: Scene, ranks: [Int], center: Star, catalog: Catalog) {
  require is_part_of(few, whole, ranks), has_all_around(whole, ranks, center)

  claim has_one(few, center, catalog) == has_one(whole, center, catalog)
  claim has_two(few, center, catalog) == has_two(whole, center, catalog)

  prove every rank in 0..whole.size() {
    if is_around(whole, center, catalog, rank) {
      is_around(few, center, catalog, ranks.find(rank) else 0)
        and ranks[ranks.find(rank) else 0] == rank
    }
  }

  prove every n in 0..few.size() {
    is_around(few, center, catalog, n) == is_around(whole, center, catalog, ranks[n])
  }
}
