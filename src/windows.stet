// A window that slides east along one sorted band, and holds only the stars near it.
//
// The band is treated as a ring that's been unrolled: each star appears again a full turn to the
// east, and a full turn to the west. So a window can start before zero or end after it, and the
// wraparound needs no special case.
import io
import ./bands { Band }
import ./records
import ./sizes { Count }
import ./sky { Star, full_turn }
import ./sorting { Sorted }

pub type Window {
  pub readonly band: Band,
  band_start: Size,
  band_size: Size,
  page_stars: Count,
  next: Int,  // The place in the unrolled band to read from. It's negative before zero.
  stars: List<Star> = [],
  angles: List<Int> = [],  // Each star's right ascension in the unrolled band.
  passed: Size = 0,        // How many of `stars` are now west of the window.
} where band_size > 0

// Opens a window that can begin at `west` or anywhere east of it. Returns none for an empty band.
pub fn Window.open(sorted: Sorted, band: Band, west: Int, page_stars: Count) -> Window? {
  band_start = sorted.band_starts[band]
  band_size = sorted.band_starts[band + 1] - band_start
  if band_size == 0 { return none }

  // This only has to get within a page, since sliding passes over the rest.
  ra = west.floor_mod(full_turn)
  var low = 0, high = band_size, probes = List<Star>()
  while high - low > page_stars {
    middle = low + (high - low) / 2
    probes.clear()
    records.read(sorted.file, band_start + middle, 1, edit probes)
    if probes[0].ra < ra { low = middle } else { high = middle }
  }

  Window {
    band,
    band_start,
    band_size,
    page_stars,
    next: west.floor_div(full_turn) * band_size + low,
  }
}

// Moves the window to cover from `west` up to but not including `east`, and calls `visit` with each
// star there. `west` must never be less than it was before.
pub inline fn Window.slide(edit self, file: io.File, west: Int, east: Int, visit: fn(Star)) {
  loop {
    while @passed < @angles.size and @angles[@passed] < west { @passed += 1 }
    if @angles.last() is some(last) and last >= east { break }
    @read_page(file)
  }

  var at = @passed
  while @angles[at] < east {
    visit(@stars[at])
    at += 1
  }
}

fn Window.read_page(edit self, file: io.File) {
  @stars.remove_range(0, @passed)
  @angles.remove_range(0, @passed)
  @passed = 0

  turns = @next.floor_div(@band_size)
  offset = @next.floor_mod(@band_size)
  count = min(@page_stars, @band_size - offset)
  records.read(file, @band_start + offset, count, edit @stars)
  for star in @stars[@angles.size..] { @angles.push(star.ra + turns * full_turn) }
  @next += count
}
