// Walks each band beside its two neighbors, and finds every star's match.
import ./bands { Band }
import ./records
import ./sizes { Sizes }
import ./sky { Star, dec_gap }
import ./sorting { Sorted }
import ./verdicts { Match, find_match }
import ./windows { Window }

// Some consecutive stars of the sorted file. Stretches share no state, so each may have a core.
pub data Stretch { first: Size, count: Size }

pub fn stretches(sorted: Sorted, sizes: Sizes) -> List<Stretch> {
  total = sorted.star_count()
  List.filled_by(total.ceil_div(sizes.stretch_stars), index => {
    first = index * sizes.stretch_stars
    Stretch { first, count: min(sizes.stretch_stars, total - first) }
  })
}

// Calls `visit` once for each star of the stretch, in order.
pub fn walk(sorted: Sorted, stretch: Stretch, sizes: Sizes, visit: fn(Star, Match?)) {
  var stars = List<Star>(), at = 0
  records.read(sorted.file, stretch.first, stretch.count, edit stars)
  while at < stars.size {
    band = sorted.bands.band_of(stars[at].dec)
    end = min(sorted.band_starts[band + 1] - stretch.first, stars.size)
    walk_band(sorted, band, stars[at..end], sizes, visit)
    at = end
  }
}

// `stars` are some consecutive stars of `band`.
fn walk_band(sorted: Sorted, band: Band, stars: [Star], sizes: Sizes, visit: fn(Star, Match?)) {
  bands = sorted.bands
  half_width = bands.half_width(band)

  var windows = List<Window>()
  for beside in max(band - 1, 0)..min(band + 2, bands.count()) {
    opened = Window.open(sorted, beside, stars[0].ra - half_width, sizes.page_stars)
    if take opened is some(window) { windows.push(window) }
  }

  var nearby = List<Star>(), found: Match? = none
  for at, star in stars {
    // Catalogs can have thousands of rows at a placeholder such as 0,0. A match doesn't depend on
    // the star's own id, so one search does for them all.
    if at > 0 and star == Star { ..stars[at - 1], id: star.id } {
      visit(star, found)
      continue
    }

    nearby.clear()
    for edit window in windows {
      if not bands.is_in_reach(window.band, star.dec) { continue }
      window.slide(sorted.file, star.ra - half_width, star.ra + half_width, other => {
        if dec_gap(star, other) <= bands.reach() { nearby.push(other) }
      })
    }

    found = find_match(star, nearby, bands.radius)
    visit(star, found)
  }
}
