// Decides what to say of a star, given the stars around it.
import ./sky { Arc, Catalog, Star, separation_within }

pub type Quality =
  | unambiguous  // Neither star has any other inside the radius.
  | crowded      // The match is one to one, but one of the two has a neighbor in its own catalog.
  | ambiguous    // One of the two has a second counterpart.

pub data Match { counterpart: Star, separation: Arc, quality: Quality }

// The number of a catalog's stars that are inside the radius. It includes `center`, if that's one.
pub spec fn count_around(center: Star, catalog: Catalog, stars: [Star], radius: Arc) -> Int {
  stars.count(
    star => star.catalog == catalog and separation_within(center, star, radius) is not none
  )
}

// Returns a star's match, or none if it has no counterpart. `nearby` has to hold every star of both
// catalogs that's within twice the radius, including this one, since the counterpart's own
// neighbors count too.
pub fn find_match(star: Star, nearby: [Star], radius: Arc) -> Match? {
  // A star is matched if it can be, and only with a star of the other catalog inside the radius.
  claim if result is none {
    every other in nearby {
      other.catalog == star.catalog or separation_within(star, other, radius) is none
    }
  }

  claim if result is some(found) {
    nearby.has(found.counterpart)
      and found.counterpart.catalog != star.catalog
      and separation_within(star, found.counterpart, radius) == found.separation
  }

  // No counterpart is nearer, or as near with a lower id.
  claim if result is some(found) {
    every other in nearby {
      if other.catalog != star.catalog and separation_within(star, other, radius) is some(arc) {
        (found.separation, found.counterpart.id) <= (arc, other.id)
      }
    }
  }

  claim if result is some(found) {
    (found.quality is :ambiguous)
      == (count_around(star, found.counterpart.catalog, nearby, radius) > 1
        or count_around(found.counterpart, star.catalog, nearby, radius) > 1)
  }

  claim if result is some(found) and found.quality is not :ambiguous {
    (found.quality is :crowded)
      == (count_around(star, star.catalog, nearby, radius) > 1
        or count_around(found.counterpart, found.counterpart.catalog, nearby, radius) > 1)
  }

  // The harm: a telescope that's sent to an unambiguous star never has two to choose from.
  claim if result is some(found) and found.quality is :unambiguous {
    every i in 0..nearby.size {
      every j in 0..i {
        nearby[i].catalog != nearby[j].catalog
          or separation_within(star, nearby[i], radius) is none
          or separation_within(star, nearby[j], radius) is none
      }
    }
  }

  (counterpart, separation) = try nearest(star, nearby, radius)
  prove every i in 0..nearby.size {
    every j in 0..i {
      if nearby[i].catalog == nearby[j].catalog
          and separation_within(star, nearby[i], radius) is not none
          and separation_within(star, nearby[j], radius) is not none {
        count_around(star, nearby[i].catalog, nearby, radius) > 1
      }
    }
  }

  Match { counterpart, separation, quality: quality_of(star, counterpart, nearby, radius) }
}

spec fn is_counterpart(best: (Star, Arc)?, star: Star, stars: [Star], radius: Arc) -> Bool {
  if best is some((held, arc)) {
    stars.has(held)
      and held.catalog != star.catalog
      and separation_within(star, held, radius) == arc
  } else {
    true
  }
}

spec fn is_no_worse(best: (Star, Arc)?, star: Star, other: Star, radius: Arc) -> Bool {
  if other.catalog != star.catalog and separation_within(star, other, radius) is some(arc) {
    best is some((held, least)) and (least, held.id) <= (arc, other.id)
  } else {
    true
  }
}

fn nearest(star: Star, nearby: [Star], radius: Arc) -> (Star, Arc)? {
  claim is_counterpart(result, star, nearby, radius)
  claim every other in nearby { is_no_worse(result, star, other, radius) }

  var best: (Star, Arc)? = none
  for at, other in nearby {
    invariant is_counterpart(best, star, nearby, radius)
    invariant every i in 0..at { is_no_worse(best, star, nearby[i], radius) }

    if other.catalog == star.catalog { continue }

    // A tighter limit lets the distance test skip more of its trigonometry.
    limit = if best is some((_, arc)) { arc } else { radius }
    arc = separation_within(star, other, limit) else continue
    if best is some((held, _)) and arc == limit and held.id <= other.id { continue }
    best = (other, arc)
  }

  best
}

fn quality_of(star: Star, counterpart: Star, nearby: [Star], radius: Arc) -> Quality {
  if has_two_around(star, counterpart.catalog, nearby, radius)
      or has_two_around(counterpart, star.catalog, nearby, radius) {
    :ambiguous
  } else if has_two_around(star, star.catalog, nearby, radius)
      or has_two_around(counterpart, counterpart.catalog, nearby, radius) {
    :crowded
  } else {
    :unambiguous
  }
}

fn has_two_around(center: Star, catalog: Catalog, stars: [Star], radius: Arc) -> Bool {
  claim result == (count_around(center, catalog, stars, radius) > 1)

  // Most stars are alone, and then there's nothing to measure.
  if stars.count(star => star.catalog == catalog) < 2 { return false }

  var has_one = false
  for at, star in stars {
    invariant count_around(center, catalog, stars[..at], radius) == Int(has_one)

    if star.catalog != catalog or separation_within(center, star, radius) is none { continue }
    if has_one { return true }
    has_one = true
  }

  false
}
