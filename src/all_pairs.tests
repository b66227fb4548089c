// The plain version: it checks every pair, and shares only the distance test with the real one.
import ./magnitudes { Magnitude, Source }
import ./sky { Arc, Catalog, Id, Star, arcsecond, degree, quarter_turn, separation }

pub data Row { catalog: Catalog, id: Id, nearest: (Arc, Id)?, status: Text }

// Returns a row for each star, in the same order.
pub fn match_all_pairs(stars: [Star], radius: Arc) -> List<Row> {
  var counterparts = List.filled(stars.size, List<Int>())
  var has_neighbor = List.filled(stars.size, false)
  for i, star in stars {
    for j, other in stars {
      if i == j or separation(star, other) > radius { continue }
      if star.catalog == other.catalog { has_neighbor[i] = true } else { counterparts[i].push(j) }
    }
  }

  List.filled_by(stars.size, i => {
    nearest = counterparts[i].map(j => (separation(stars[i], stars[j]), stars[j].id)).min()
    status = match counterparts[i][..] {
      [] => "unmatched"
      [j] if counterparts[j].size > 1 => "ambiguous"
      [j] if has_neighbor[i] or has_neighbor[j] => "crowded"
      [_] => "unambiguous"
      else => "ambiguous"
    }

    Row { catalog: stars[i].catalog, id: stars[i].id, nearest, status }
  })
}

// Returns the whole list that the program should print. A's stars have to come before B's.
pub fn plain_listing(stars: [Star], radius: Arc) -> Text {
  rows = match_all_pairs(stars, radius)
  height = max(60 * arcsecond, 2 * radius + 2)
  order = List.filled_by(stars.size, i => ((stars[i].dec + quarter_turn) / height, stars[i].ra, i))

  var text = "catalog,id,counterpart,separation_arcsec,status\n"
  for (_, _, i) in order.sorted() {
    row = rows[i]
    pair = if row.nearest is some((arc, id)) { "{id},{(F64(arc) / 1e6).to_fixed(6)}" } else { "," }
    text.add("{row.catalog.name.upper_ascii()},{row.id},{pair},{row.status}\n")
  }

  text
}

// Returns a catalog that reads back as exactly its share of these stars.
pub fn catalog_text(stars: [Star], catalog: Catalog) -> Text {
  var text = "id,ra,dec\n"
  for star in stars {
    if star.catalog == catalog {
      text.add("{star.id},{F64(star.ra) / F64(degree)},{F64(star.dec) / F64(degree)}\n")
    }
  }

  text
}

pub fn catalog_with_magnitudes(sources: [Source], catalog: Catalog) -> Text {
  var text = "id,ra,dec,mag\n"
  for source in sources {
    if catalog_text([source.star], catalog).lines()[..] is [_, line] {
      text.add("{line},{magnitude_text(source.magnitude)}\n")
    }
  }

  text
}

fn magnitude_text(magnitude: Magnitude?) -> Text {
  if magnitude is some(known) { (F64(known) / 1000.0).to_fixed(3) } else { "" }
}
