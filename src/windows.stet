// The last four bands that were sorted, each from west to east. A star is known by its place in the
// columns, which is the same from whichever band it's seen.
import ./records { Record }
import ./rows { lanes }
import ./sky { full_turn }
import ./sorting { Sorter }
import ./tiles { Tile }

pub data Window {
  starts: [Size; 5] = [0; 5],  // Where each of the four slots begins, and where the last one ends.
  counts: [Size; 4] = [0; 4],
  lows: List<u64> = [],
  middles: List<u32> = [],
  highs: List<u64> = [],
  findings: List<u8> = [],  // What the screening found around each star.
}

pub fn Window.new(band_size: Size) -> Window {
  var window = Window {}
  window.lows.reserve_exact(4 * band_size)
  window.middles.reserve_exact(4 * band_size)
  window.highs.reserve_exact(4 * band_size)
  window.findings.reserve_exact(4 * band_size)
  window
}

// Empties it, and makes room for a tile's bands, and for a vector to run over the end of each.
pub fn Window.reset(edit self, tile: Tile, band_size: fn(Int) -> Size) {
  var largest = [0; 4]
  for band in tile.south - 1..=tile.north + 1 {
    largest[band.floor_mod(4)] = max(largest[band.floor_mod(4)], band_size(band))
  }

  for slot in 0..4 { @starts[slot + 1] = @starts[slot] + largest[slot] + lanes }
  @counts = [0; 4]
  @lows.grow_to(@starts[4], 0)
  @middles.grow_to(@starts[4], 0)
  @highs.grow_to(@starts[4], 0)
  @findings.grow_to(@starts[4], 0)
}

// Returns a band's places, from the first up to but not including the second.
pub fn Window.places(self, band: Int) -> (Size, Size) {
  first = @starts[band.floor_mod(4)]
  (first, first + @counts[band.floor_mod(4)])
}

// This takes the place of the band four to the south.
pub fn Window.add_band(edit self, sorter: Sorter, band: Int) {
  @counts[band.floor_mod(4)] = sorter.band_size(band)
  (first, end) = @places(band)
  sorter.copy_band(band, edit @lows[first..end], edit @middles[first..end], edit @highs[first..end])
}

pub inline fn Window.record(self, place: Size) -> Record {
  Record { low: @lows[place], middle: @middles[place], high: @highs[place] }
}

// Returns the place of a band's first star that isn't west of `ra`.
pub fn Window.find(self, band: Int, ra: Int) -> Size {
  (first, end) = @places(band)
  first + @highs[first..end].partition_point(high => Int(high >> records.ra_shift) < ra)
}

// Visits a band's places from `west` up to but not including `west + width`, wrapping around at
// zero.
pub inline fn Window.each_place(self, band: Int, west: Int, width: Int, visit: fn(Size)) {
  require width <= full_turn

  (first, end) = @places(band)
  start = west.floor_mod(full_turn)
  for place in @find(band, start)..end {
    if Int(@record(place).ra()) >= start + width { return }
    visit(place)
  }

  for place in first..end {
    if Int(@record(place).ra()) + full_turn >= start + width { return }
    visit(place)
  }
}
