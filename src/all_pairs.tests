// The plain version: it checks every pair, and shares only the distance test with the real one.
import ./fields { Field }
import ./criteria { Criteria }
import ./magnitudes { Magnitude, Source }
import ./sky { Arc, Catalog, Id, Star, arcsecond, degree, quarter_turn, separation }

pub data Row { catalog: Catalog, id: Id, nearest: (Arc, Id)?, status: Text }

// Returns a row for each star, in the same order.
pub fn match_all_pairs(stars: [Star], radius: Arc) -> List<Row> {
  var counterparts = List.filled(stars.size, List<Int>())
  var has_neighbor = List.filled(stars.size, false)
  for i, star in stars {
    for j, other in stars {
      if i == j or separation(star, other) > radius { continue }
      if star.catalog == other.catalog { has_neighbor[i] = true } else { counterparts[i].push(j) }
    }
  }

  List.filled_by(stars.size, i => {
    nearest = counterparts[i].map(j => (separation(stars[i], stars[j]), stars[j].id)).min()
    status = match counterparts[i][..] {
      [] => "unmatched"
      [j] if counterparts[j].size > 1 => "ambiguous"
      [j] if has_neighbor[i] or has_neighbor[j] => "crowded"
      [_] => "unambiguous"
      else => "ambiguous"
    }

    Row { catalog: stars[i].catalog, id: stars[i].id, nearest, status }
  })
}

fn is_in_field(star: Star, field: Field?) -> Bool {
  given = field else return true
  separation(star, Star { ..star, ra: given.ra, dec: given.dec }) <= given.radius
}

// Returns the whole list that the program should print. A's stars have to come before B's.
pub fn plain_listing(stars: [Star], radius: Arc, field: Field? = none) -> Text {
  rows = match_all_pairs(stars, radius)
  height = max(60 * arcsecond, 2 * radius + 2)
  order = List.filled_by(stars.size, i => ((stars[i].dec + quarter_turn) / height, stars[i].ra, i))

  var text = "catalog,id,counterpart,separation_arcsec,status\n"
  for (_, _, i) in order.sorted() {
    if not is_in_field(stars[i], field) { continue }
    row = rows[i]
    pair = if row.nearest is some((arc, id)) { "{id},{(F64(arc) / 1e6).to_fixed(6)}" } else { "," }
    text.add("{row.catalog.name.upper_ascii()},{row.id},{pair},{row.status}\n")
  }

  text
}

// Returns the pairs that the program should pick, in order.
pub fn pick_all_pairs(sources: [Source], criteria: Criteria) -> List<(Source, Source)> {
  rows = match_all_pairs(sources.map(source => source.star), criteria.radius)
  var picks = List<(Source, Source)>()
  for i, a in sources {
    if a.star.catalog is :b or rows[i].status != "unambiguous" { continue }
    if criteria.brightest is some(low) and not (a.magnitude is some(m) and m >= low) { continue }
    if criteria.faintest is some(high) and not (a.magnitude is some(m) and m <= high) { continue }
    for j, b in sources {
      if b.star.catalog is :b
          and separation(a.star, b.star) <= criteria.radius
          and not has_confusing_neighbor(sources, i, j, criteria) {
        picks.push((a, b))
      }
    }
  }

  height = max(60 * arcsecond, 2 * criteria.clear + 2)
  picks.sorted_by(((a, _)) => ((a.star.dec + quarter_turn) / height, a.star.ra))
}

fn has_confusing_neighbor(sources: [Source], a: Int, b: Int, criteria: Criteria) -> Bool {
  for k, other in sources {
    nearer = min(separation(sources[a].star, other.star), separation(sources[b].star, other.star))
    if k == a or k == b or nearer > criteria.clear { continue }
    contrast = criteria.contrast else return true
    own = sources[if other.star.catalog is :a { a } else { b }].magnitude else return true
    magnitude = other.magnitude else return true
    if magnitude < own + contrast { return true }
  }

  false
}

pub fn plain_picks(sources: [Source], criteria: Criteria, field: Field? = none) -> Text {
  var text = "a_id,b_id,ra,dec,a_mag,b_mag,separation_arcsec\n"
  for (a, b) in pick_all_pairs(sources, criteria) {
    if not is_in_field(a.star, field) { continue }
    (ra, dec) = (F64(a.star.ra) / F64(degree), F64(a.star.dec) / F64(degree))
    text.add("{a.star.id},{b.star.id},{ra.to_fixed(10)},{dec.to_fixed(10)},")
    text.add("{magnitude_text(a.magnitude)},{magnitude_text(b.magnitude)},")
    text.add("{(F64(separation(a.star, b.star)) / 1e6).to_fixed(6)}\n")
  }

  text
}

// Returns a catalog that reads back as exactly its share of these stars.
pub fn catalog_text(stars: [Star], catalog: Catalog) -> Text {
  var text = "id,ra,dec\n"
  for star in stars {
    if star.catalog == catalog {
      text.add("{star.id},{F64(star.ra) / F64(degree)},{F64(star.dec) / F64(degree)}\n")
    }
  }

  text
}

pub fn catalog_with_magnitudes(sources: [Source], catalog: Catalog) -> Text {
  var text = "id,ra,dec,mag\n"
  for source in sources {
    if catalog_text([source.star], catalog).lines()[..] is [_, line] {
      text.add("{line},{magnitude_text(source.magnitude)}\n")
    }
  }

  text
}

fn magnitude_text(magnitude: Magnitude?) -> Text {
  if magnitude is some(known) { (F64(known) / 1000.0).to_fixed(3) } else { "" }
}
