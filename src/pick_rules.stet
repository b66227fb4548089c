// Which pairs should be picked from some rows, going by the distance test against every one of
// them. It's all proof code, and knows nothing of bands, windows or repeats.
import ./bands { Bands }
import ./bounds { bounds_hold }
import ./criteria { Criteria }
import ./magnitudes { Source }
import ./records { Record }
import ./rules { has_two, is_right }
import ./scenes { Scene }
import ./sky { Arc, separation, separation_within }
import ./verdicts { Status }

// What's assumed, and not proved.
pub spec fn bounds_hold_for(criteria: Criteria) -> Bool {
  bounds_hold(Bands { radius: criteria.radius }) and bounds_hold(Bands { radius: criteria.clear })
}

pub spec fn is_near(center: Source, other: Source, limit: Arc) -> Bool {
  separation_within(center.star, other.star, limit) is not none
}

pub spec fn is_in_range(criteria: Criteria, a: Source) -> Bool {
  (if criteria.brightest is some(least) { a.magnitude is some(known) and known >= least })
    and if criteria.faintest is some(most) { a.magnitude is some(known) and known <= most }
}

pub spec fn is_confusing(criteria: Criteria, a: Source, b: Source, other: Source) -> Bool {
  own = if other.star.catalog is :a { a } else { b }
  (is_near(a, other, criteria.clear) or is_near(b, other, criteria.clear))
    and not (criteria.contrast is some(contrast)
      and own.magnitude is some(bright)
      and other.magnitude is some(faint)
      and faint >= bright + contrast)
}

// A third star makes the match ambiguous or crowded, or is a confusing neighbor.
pub spec fn rules_out(criteria: Criteria, a: Source, b: Source, other: Source) -> Bool {
  is_near(a, other, criteria.radius)
    or is_near(b, other, criteria.radius)
    or is_confusing(criteria, a, b, other)
}

// The pair would be picked if there were no other stars.
pub spec fn is_candidate(criteria: Criteria, a: Source, b: Source) -> Bool {
  a.star.catalog is :a
    and b.star.catalog is :b
    and is_near(a, b, criteria.radius)
    and is_in_range(criteria, a)
}

pub spec fn is_pick(criteria: Criteria, rows: [Source], a: Source, b: Source) -> Bool {
  opaque

  is_candidate(criteria, a, b)
    and rows.count(row => row == a) == 1
    and rows.count(row => row == b) == 1
    and every other in rows {
      other == a or other == b or not rules_out(criteria, a, b, other)
    }
}

// The same, of the rows at two indexes.
pub spec fn is_pick_at(criteria: Criteria, rows: [Source], a: Int, b: Int) -> Bool {
  0 <= a < rows.size
    and 0 <= b < rows.size
    and is_candidate(criteria, rows[a], rows[b])
    and every other in 0..rows.size {
      other == a or other == b or not rules_out(criteria, rows[a], rows[b], rows[other])
    }
}

// The harm: a telescope that's sent to either star of a pair sees no other star of that catalog
// within `clear`, unless the user gave a contrast and it's known to be that much fainter.
pub proof fn nothing_near_is_as_bright(
  criteria: Criteria,
  rows: [Source],
  a: Int,
  b: Int,
  target: Int,
  other: Int,
) {
  require bounds_hold_for(criteria), 0 <= a < rows.size, 0 <= b < rows.size, 0 <= other < rows.size
  require is_pick(criteria, rows, rows[a], rows[b]), target == a or target == b
  require other != target, rows[other].star.catalog == rows[target].star.catalog

  claim separation(rows[target].star, rows[other].star) > criteria.clear
    or (criteria.contrast is some(contrast)
      and rows[target].magnitude is some(bright)
      and rows[other].magnitude is some(faint)
      and faint - bright >= contrast)

  indexes_agree(criteria, rows, a, b)
}

// A line that's right for `match`, on the same stars, calls a picked star unambiguous, and pairs it
// with the same counterpart.
pub proof fn picks_are_unambiguous(
  criteria: Criteria,
  rows: [Source],
  a: Int,
  b: Int,
  scene: Scene,
  counterpart: Record,
  status: Status,
) {
  require bounds_hold_for(criteria), 0 <= a < rows.size, 0 <= b < rows.size
  require scene.bands().radius == criteria.radius, scene.size() == rows.size
  require every rank in 0..rows.size { scene.star(rank) == rows[rank].star }
  require is_pick(criteria, rows, rows[a], rows[b]),
    is_right(scene, rows[a].star, counterpart, status)

  claim status is :unambiguous and counterpart.decoded() == rows[b].star

  indexes_agree(criteria, rows, a, b)
  unfold is_right(scene, rows[a].star, counterpart, status)

  // A status depends on four counts, and a second star in any of them would rule the pair out.
  unfold has_two(scene, rows[a].star, :a)
  unfold has_two(scene, rows[a].star, :b)
  unfold has_two(scene, rows[b].star, :a)
  unfold has_two(scene, rows[b].star, :b)
}

pub proof fn indexes_agree(criteria: Criteria, rows: [Source], a: Int, b: Int) {
  require bounds_hold_for(criteria), 0 <= a < rows.size, 0 <= b < rows.size

  claim is_pick_at(criteria, rows, a, b) == is_pick(criteria, rows, rows[a], rows[b])

  is_near_itself(criteria, rows[a])
}

pub proof fn is_near_itself(criteria: Criteria, source: Source) {
  require bounds_hold_for(criteria)

  claim is_near(source, source, criteria.radius)
}
