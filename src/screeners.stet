// Screens the window's bands one after another, and keeps what was found around each star.
part proofs/screeners

import ./bands { Band, Bands }
import ./bounds
import ./findings { Least, are_opposite, are_true, is_sure }
import ./measures { Limits, Point, to_ticks }
import ./rows { Entry, Row, catalog_b_tag, lanes }
import ./rules { arc_to, has_one, has_two, is_around, is_nearest, opposite }
import ./scenes { Scene, band_facts, rank_facts }
import ./screening { ThreeRows }
import ./sizes { Sizes }
import ./sky { Star, half_turn, quarter_turn }
import ./windows { Window }

pub type Screener {
  max_screened: Size,

  // Lists are taken in turn from this band on, so a tile of one band always uses the same ones.
  pub readonly first_band: Band = 0,
  rows: [Row; 3],  // The last three bands that were added.
  south_strip: Row,
  north_strip: Row,
  pub readonly findings: List<u8> = [],             // For each place in the window.
  pub readonly nearest: [List<u32>; 2] = [[], []],  // For the last two bands that were screened.
}

pub fn Screener.new(sizes: Sizes, band_size: Size) -> Screener {
  var screener = Screener {
    max_screened: sizes.max_screened,
    rows: [Row.new(band_size), Row.new(band_size), Row.new(band_size)],
    south_strip: Row.new(band_size),
    north_strip: Row.new(band_size),
  }

  screener.findings.reserve_exact(4 * band_size)
  screener
}

// Whatever the findings say of a star, the distance test says too.
pub spec fn are_true_of(scene: Scene, star: Star, findings: u8) -> Bool {
  are_true(
    findings,
    has_one(scene, star, opposite(star)),
    has_two(scene, star, opposite(star)),
    has_two(scene, star, star.catalog),
  )
}

pub spec fn is_place_of_nearest(scene: Scene, rank: Int, place: Int) -> Bool {
  opaque

  any other in 0..scene.size() {
    scene.place(other) == place
      and (scene.band(other) - scene.band(rank)).abs() <= 1
      and is_nearest(scene, scene.star(rank), other)
  }
}

pub spec fn Screener.findings_for(self, scene: Scene, rank: Int) -> u8 {
  @findings.get(scene.place(rank)) else 0
}

pub spec fn Screener.nearest_for(self, scene: Scene, rank: Int) -> u32 {
  band = scene.band(rank)
  @nearest[(band - @first_band).floor_mod(2)].get(rank - scene.start(band)) else 0
}

pub spec fn Screener.has_row(self, scene: Scene, band: Int) -> Bool {
  is_row_of(@rows[(band - @first_band).floor_mod(3)], scene, band)
}

pub spec fn Screener.has_findings(self, scene: Scene, band: Int) -> Bool {
  every rank in 0..scene.size() {
    if scene.band(rank) == band {
      are_true_of(scene, scene.star(rank), @findings_for(scene, rank))
    }
  }
}

pub spec fn Screener.has_nearest(self, scene: Scene, band: Int) -> Bool {
  every rank in 0..scene.size() {
    if scene.band(rank) == band and is_sure(@findings_for(scene, rank)) {
      is_place_of_nearest(scene, rank, @nearest_for(scene, rank))
    }
  }
}

pub fn Screener.reset(edit self, window: Window, first_band: Band) {
  @first_band = first_band
  @findings.grow_to(window.starts[4], 0)
}

pub fn Screener.add_row(edit self, window: Window, band: Int, _scene: ProofOnly<Scene>) {
  claim if window.holds(_scene, band) { @has_row(_scene, band) }
  claim every other in band - 2..band {
    if (old self).has_row(_scene, other) { @has_row(_scene, other) }
  }

  claim @first_band == old @first_band and @keeps_earlier_bands(old self, _scene, band - 1)

  (first, end) = window.places(band)
  edit row = @rows[(band - @first_band).floor_mod(3)]
  row.set(first, end - first, window.middles[first..], window.highs[first..])
  proof if window.holds(_scene, band) {
    prove every index in lanes..row.end {
      identical(row.entry(index), entry_of(_scene, _scene.start(band) + index - lanes))
    } by {
      band_facts(_scene, band)
    }

    entries_make_a_row(row, _scene, band)
  }
}

pub fn Screener.screen(
  edit self,
  window: Window,
  bands: Bands,
  band: Band,
  _scene: ProofOnly<Scene>,
) {
  spec is_ready = window.holds(_scene, band)
    and (old self).has_row(_scene, band - 1)
    and (old self).has_row(_scene, band)
    and (old self).has_row(_scene, band + 1)
  proved require bands == _scene.bands()
  claim identical(@rows, old @rows) and @first_band == old @first_band
  claim if is_ready { @has_findings(_scene, band) and @has_nearest(_scene, band) }
  claim if is_ready { @keeps_earlier_bands(old self, _scene, band) }

  (low, high) = strip_edges(bands, band)
  step = band - @first_band
  @south_strip.take_strip(@rows[(step - 1).floor_mod(3)], low, high)
  @north_strip.take_strip(@rows[(step + 1).floor_mod(3)], low, high)
  row = @rows[step.floor_mod(3)]
  three_rows = ThreeRows {
    row,
    south: @south_strip,
    north: @north_strip,
    limits: Limits.new(bands, band),
    max_screened: @max_screened,
  }

  proof if is_ready {
    strips_are_enough(
      three_rows,
      _scene,
      band,
      @rows[(step - 1).floor_mod(3)],
      @rows[(step + 1).floor_mod(3)],
      low,
      high,
    )
  }

  (first, end) = (window.starts[band % 4], window.starts[band % 4 + 1])
  edit nearest = @nearest[step.floor_mod(2)]
  nearest.grow_to(row.end, 0)
  three_rows.screen(edit nearest, edit @findings[first..end])
  proof if is_ready {
    prove every rank in 0.._scene.size() {
      if _scene.band(rank) == band {
        three_rows.is_screened(
          entry_of(_scene, rank),
          @nearest_for(_scene, rank),
          @findings_for(_scene, rank),
        )
      }
    } by {
      rank_facts(_scene, rank)
      unfold is_row_of(row, _scene, band)
    }

    band_is_screened(self, three_rows, _scene, band)
    one_slot_is_written(old self, self, _scene, band)
  }
}

// Only the near edge of a neighboring band can be inside a star's radius.
fn strip_edges(bands: Bands, band: Band) -> (u32, u32) {
  claim if bounds.bounds_hold(bands) { has_all_inside(bands, band, result.0, result.1) }

  bottom = bands.south_edge(band) + quarter_turn
  low = max(bottom - bands.inner_reach(), 0)
  high = min(bottom + bands.height() + bands.inner_reach(), half_turn)
  proof if bounds.bounds_hold(bands) { edges_are_enough(bands, band, low, high) }
  (to_ticks(u64(low)), to_ticks(u64(high)))
}
