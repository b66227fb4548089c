// Decides what to say of a star, given the stars around it.
import ./records { Record }
import ./sky { Arc, Catalog, Star, separation_within }

pub type Status =
  | unambiguous  // Neither star has any other inside the radius.
  | crowded      // The match is one to one, but one of the two has a neighbor in its own catalog.
  | ambiguous    // One of the two has a second counterpart.
  | unmatched    // The star has no counterpart.

// All that a star's line says of it.
pub data Verdict { counterpart: Record, status: Status }

// An unmatched star is its own counterpart.
pub inline fn Verdict.unmatched(star: Record) -> Verdict {
  Verdict { counterpart: star, status: :unmatched }
}

// Returns the status of a star that has a counterpart. `has_two` says whether a catalog has two
// stars inside the radius of a center, including the center if it's one of them.
pub inline fn choose_status(
  star: Star,
  counterpart: Star,
  has_two: fn(Star, Catalog) -> Bool,
) -> Status {
  if has_two(star, counterpart.catalog) or has_two(counterpart, star.catalog) {
    :ambiguous
  } else if has_two(star, star.catalog) or has_two(counterpart, counterpart.catalog) {
    :crowded
  } else {
    :unambiguous
  }
}

// The number of a catalog's stars that are inside the radius. It includes `center`, if that's one.
pub spec fn count_around(center: Star, catalog: Catalog, stars: [Star], radius: Arc) -> Int {
  stars.count(
    star => star.catalog == catalog and separation_within(center, star, radius) is not none
  )
}

// Returns the index of a star's nearest counterpart and their separation, or none if it has no
// counterpart.
pub fn find_nearest(star: Star, nearby: [Star], radius: Arc) -> (Size, Arc)? {
  // A star is matched if it can be, and only with a star of the other catalog inside the radius.
  claim if result is none {
    every other in nearby {
      other.catalog == star.catalog or separation_within(star, other, radius) is none
    }
  }

  claim is_counterpart(result, star, nearby, radius)

  // No counterpart is nearer, or as near with a lower id.
  claim every other in nearby { is_no_worse(result, star, nearby, other, radius) }

  var best: (Size, Arc)? = none
  for at, other in nearby {
    invariant is_counterpart(best, star, nearby, radius)
    invariant every i in 0..at { is_no_worse(best, star, nearby, nearby[i], radius) }

    if other.catalog == star.catalog { continue }

    // A tighter limit lets the distance test skip more of its trigonometry.
    limit = if best is some((_, arc)) { arc } else { radius }
    arc = separation_within(star, other, limit) else continue
    if best is some((held, _)) and arc == limit and nearby[held].id <= other.id { continue }
    best = (at, arc)
  }

  best
}

spec fn is_counterpart(best: (Size, Arc)?, star: Star, stars: [Star], radius: Arc) -> Bool {
  (at, arc) = best else return true
  stars.get(at) is some(held)
    and held.catalog != star.catalog
    and separation_within(star, held, radius) == arc
}

spec fn is_no_worse(
  best: (Size, Arc)?,
  star: Star,
  stars: [Star],
  other: Star,
  radius: Arc,
) -> Bool {
  if other.catalog != star.catalog and separation_within(star, other, radius) is some(arc) {
    best is some((at, least))
      and stars.get(at) is some(held)
      and (least, held.id) <= (arc, other.id)
  } else {
    true
  }
}

// Returns the status of a star that has a counterpart. `nearby` has to hold every star of both
// catalogs that's within twice the radius, including this one, since the counterpart's own
// neighbors count too.
pub fn status_among(star: Star, counterpart: Star, nearby: [Star], radius: Arc) -> Status {
  proved require counterpart.catalog != star.catalog
  claim result is not :unmatched
  claim (result is :ambiguous)
    == (count_around(star, counterpart.catalog, nearby, radius) > 1
      or count_around(counterpart, star.catalog, nearby, radius) > 1)

  claim if result is not :ambiguous {
    (result is :crowded)
      == (count_around(star, star.catalog, nearby, radius) > 1
        or count_around(counterpart, counterpart.catalog, nearby, radius) > 1)
  }

  // The harm: a telescope that's sent to an unambiguous star never has two to choose from.
  claim if result is :unambiguous {
    every i in 0..nearby.size {
      every j in 0..i {
        nearby[i].catalog != nearby[j].catalog
          or separation_within(star, nearby[i], radius) is none
          or separation_within(star, nearby[j], radius) is none
      }
    }
  }

  prove every i in 0..nearby.size {
    every j in 0..i {
      if nearby[i].catalog == nearby[j].catalog
          and separation_within(star, nearby[i], radius) is not none
          and separation_within(star, nearby[j], radius) is not none {
        count_around(star, nearby[i].catalog, nearby, radius) > 1
      }
    }
  }

  choose_status(star, counterpart, (center, catalog) => {
    has_two_around(center, catalog, nearby, radius)
  })
}

fn has_two_around(center: Star, catalog: Catalog, stars: [Star], radius: Arc) -> Bool {
  claim result == (count_around(center, catalog, stars, radius) > 1)

  // Most stars are alone, and then there's nothing to measure.
  if stars.count(star => star.catalog == catalog) < 2 { return false }

  var has_one = false
  for at, star in stars {
    invariant count_around(center, catalog, stars[..at], radius) == Int(has_one)

    if star.catalog != catalog or separation_within(center, star, radius) is none { continue }
    if has_one { return true }
    has_one = true
  }

  false
}
