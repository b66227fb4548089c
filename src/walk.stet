// Walks each band of a tile beside its two neighbors, and finds every star's match.
import ./sky { Star, dec_gap, full_turn }
import ./sorting { SortedTile }
import ./verdicts { Match, find_match }

// Calls `visit` once for each of the tile's own stars, in order.
pub fn walk(sorted: SortedTile, visit: fn(Star, Match?)) {
  bands = sorted.bands
  var nearby = List<Star>(), found: Match? = none
  for band in sorted.tile.south..=sorted.tile.north {
    half_width = bands.half_width(band)
    (south, stars, north) = (sorted.band(band - 1), sorted.band(band), sorted.band(band + 1))
    for at, star in stars {
      if not sorted.tile.owns(band, star.ra) { continue }

      // Catalogs can have thousands of rows at a placeholder such as 0,0. A match doesn't depend on
      // the star's own id, so one search does for them all.
      if at == 0 or star != Star { ..stars[at - 1], id: star.id } {
        nearby.clear()
        for step, beside in [south, stars, north] {
          if beside.is_empty() or not bands.is_in_reach(band + step - 1, star.dec) { continue }
          each_in_window(beside, star.ra - half_width, 2 * half_width, other => {
            if dec_gap(star, other) <= bands.reach() { nearby.push(other) }
          })
        }

        found = find_match(star, nearby, bands.radius)
      }

      visit(star, found)
    }
  }
}

// Visits a band's stars from `west` up to but not including `west + width`, wrapping around at
// zero.
inline fn each_in_window(stars: [Star], west: Int, width: Int, visit: fn(Star)) {
  start = west.floor_mod(full_turn)
  first = stars.partition_point(star => star.ra < start)
  for star in stars[first..] {
    if star.ra >= start + width { return }
    visit(star)
  }

  for star in stars[..first] {
    if star.ra + full_turn >= start + width { return }
    visit(star)
  }
}
