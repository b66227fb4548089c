// The last four bands that were added, each from west to east. A star is known by its place in the
// columns, which is the same from whichever band it's seen.
import ./records { Record }
import ./rows { catalog_b_tag, lanes }
import ./scenes { Scene, band_facts }
import ./sky { full_turn }
import ./sorting { Sorter }

pub data Window {
  starts: [Size; 5] = [0; 5],  // Where each of the four slots begins, and where the last one ends.
  counts: [Size; 4] = [0; 4],
  lows: List<u64> = [],
  middles: List<u32> = [],
  highs: List<u64> = [],
}

pub fn Window.new(band_size: Size) -> Window {
  var window = Window {}
  window.lows.reserve_exact(4 * band_size)
  window.middles.reserve_exact(4 * band_size)
  window.highs.reserve_exact(4 * band_size)
  window
}

pub spec fn Window.record_at(self, place: Int) -> Record {
  Record {
    low: @lows.get(place) else 0,
    middle: @middles.get(place) else 0,
    high: @highs.get(place) else 0,
  }
}

// Every star of the band is in its place.
pub spec fn Window.holds(self, scene: Scene, band: Int) -> Bool {
  scene.is_valid()
    and band.abs() < 1 << 31
    and @starts == scene.slots
    and @counts[band.floor_mod(4)] == scene.band_size(band)
    and @has_records(scene, band)
}

spec fn Window.has_records(self, scene: Scene, band: Int) -> Bool {
  opaque

  every rank in 0..scene.size() {
    if scene.band(rank) == band { @record_at(scene.place(rank)) == scene.record(rank) }
  }
}

pub spec fn Window.holds_around(self, scene: Scene, band: Int) -> Bool {
  @holds(scene, band - 1) and @holds(scene, band) and @holds(scene, band + 1)
}

pub proof fn is_in_its_place(window: Window, scene: Scene, rank: Int) {
  require 0 <= rank < scene.size(), window.holds(scene, scene.band(rank))

  claim window.record_at(scene.place(rank)) == scene.record(rank) and scene.record(rank).is_star()
}

// Empties it, and makes room for a tile's bands, and for a vector to run over the end of each.
pub fn Window.reset(edit self, sorter: Sorter) {
  claim Scene { sorter, slots: @starts }.has_room()

  var largest: [Size; 4] = [0; 4]
  (first, end) = sorter.band_range()
  for band in first..end {
    invariant every done in first..band {
      sorter.start(done + 1) - sorter.start(done) <= largest[done.floor_mod(4)]
    }

    largest[band.floor_mod(4)] = max(largest[band.floor_mod(4)], sorter.band_size(band))
  }

  for slot in 0..4 { @starts[slot + 1] = @starts[slot] + largest[slot] + lanes }
  if @starts[4] > catalog_b_tag { panic("a place has to fit in a tag") }
  prove every slot in 0..4 { @starts[slot + 1] == @starts[slot] + largest[slot] + lanes }
  @counts = [0; 4]
  @lows.grow_to(@starts[4], 0)
  @middles.grow_to(@starts[4], 0)
  @highs.grow_to(@starts[4], 0)
}

// Returns a band's places, from the first up to but not including the second.
pub fn Window.places(self, band: Int) -> (Size, Size) {
  first = @starts[band.floor_mod(4)]
  (first, first + @counts[band.floor_mod(4)])
}

// This takes the place of the band four to the south.
pub fn Window.add_band(edit self, sorter: Sorter, band: Int) {
  spec scene = Scene { sorter, slots: old @starts }
  proved require band.abs() < 1 << 31
  claim @starts == old @starts
  claim if scene.is_valid() { @holds(scene, band) }
  claim every other in band - 3..band {
    if (old self).holds(scene, other) { @holds(scene, other) }
  }

  @counts[band.floor_mod(4)] = sorter.band_size(band)
  (first, end) = @places(band)
  sorter.copy_band(band, edit @lows[first..end], edit @middles[first..end], edit @highs[first..end])
  proof if scene.is_valid() { one_slot_is_filled(old self, self, scene, band) }
}

proof fn one_slot_is_filled(before: Window, window: Window, scene: Scene, band: Int) {
  spec first = scene.slot_start(band)
  spec end = first + scene.band_size(band)

  require scene.is_valid(), band.abs() < 1 << 31, window.starts == scene.slots
  require window.counts[band.floor_mod(4)] == scene.band_size(band)
  require every slot in 0..4 {
    slot == band.floor_mod(4) or window.counts[slot] == before.counts[slot]
  }

  require every place in first..end {
    window.record_at(place) == scene.record(scene.start(band) + (place - first))
  }

  require every place: Int {
    first <= place < end or window.record_at(place) == before.record_at(place)
  }

  claim window.holds(scene, band)
  claim every other in band - 3..band {
    if before.holds(scene, other) { window.holds(scene, other) }
  }
}

pub inline fn Window.record(self, place: Size) -> Record {
  claim result == @record_at(place)

  Record { low: @lows[place], middle: @middles[place], high: @highs[place] }
}

// Returns how many of a band's stars are west of `ra`.
pub fn Window.count_west_of(self, band: Int, ra: Int, _scene: ProofOnly<Scene>) -> Size {
  claim result <= @counts[band.floor_mod(4)]
  claim if @holds(_scene, band) {
    every rank in _scene.start(band).._scene.start(band + 1) {
      (rank < _scene.start(band) + result) == (_scene.star(rank).ra < ra)
    }
  }

  (first, end) = @places(band)
  count = @highs[first..end].partition_point(high => Int(high >> records.ra_shift) < ra)
  proof if @holds(_scene, band) { one_edge_parts_a_band(self, _scene, band, count, ra) }
  count
}

proof fn one_edge_parts_a_band(window: Window, scene: Scene, band: Int, count: Int, ra: Int) {
  require window.holds(scene, band), 0 <= count <= scene.band_size(band)
  require count == 0 or window.record_at(scene.slot_start(band) + count - 1).ra() < ra
  require count == scene.band_size(band)
    or window.record_at(scene.slot_start(band) + count).ra() >= ra

  spec edge = scene.start(band) + count
  claim every rank in scene.start(band)..scene.start(band + 1) {
    (rank < edge) == (scene.star(rank).ra < ra)
  } by {
    band_facts(scene, band)
    if rank < edge {
      is_in_its_place(window, scene, edge - 1)
      scenes.ranks_go_eastward(scene, rank, edge - 1)
    } else {
      scenes.ranks_go_eastward(scene, edge, rank)
    }
  }
}

// Returns two ranges of positions in a band, which have its stars from `west` up to but not
// including `west + width`, wrapping around at zero. No star is in both.
pub fn Window.ranges(
  self,
  band: Int,
  west: Int,
  width: Int,
  scene: ProofOnly<Scene>,
) -> [(Size, Size); 2] {
  require width <= full_turn
  claim every range in result { range.1 <= @counts[band.floor_mod(4)] }
  claim if @holds(scene, band) {
    every rank in scene.start(band)..scene.start(band + 1) {
      at = rank - scene.start(band)
      Int(result[0].0 <= at < result[0].1) + Int(result[1].0 <= at < result[1].1)
        == Int((scene.star(rank).ra - west).floor_mod(full_turn) < width)
    }
  }

  start = west.floor_mod(full_turn)

  [
    (@count_west_of(band, start, scene), @count_west_of(band, start + width, scene)),
    (0, @count_west_of(band, start + width - full_turn, scene)),
  ]
}
