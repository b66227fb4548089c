// The plain version: it checks every pair, and shares only the distance test with the real one.
import ./sky { Arc, Catalog, Id, Star, separation }

pub data Row { catalog: Catalog, id: Id, nearest: (Arc, Id)?, status: Text }

// Returns a row for each star, in the same order.
pub fn match_all_pairs(stars: [Star], radius: Arc) -> List<Row> {
  var counterparts = List.filled(stars.size, List<Int>())
  var has_neighbor = List.filled(stars.size, false)
  for i, star in stars {
    for j, other in stars {
      if i == j or separation(star, other) > radius { continue }
      if star.catalog == other.catalog { has_neighbor[i] = true } else { counterparts[i].push(j) }
    }
  }

  List.filled_by(stars.size, i => {
    nearest = counterparts[i].map(j => (separation(stars[i], stars[j]), stars[j].id)).min()
    status = match counterparts[i][..] {
      [] => "unmatched"
      [j] if counterparts[j].size > 1 => "ambiguous"
      [j] if has_neighbor[i] or has_neighbor[j] => "crowded"
      [_] => "unambiguous"
      else => "ambiguous"
    }

    Row { catalog: stars[i].catalog, id: stars[i].id, nearest, status }
  })
}
