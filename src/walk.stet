// Walks each band of a tile beside its two neighbors, and finds every star's match.
//
// A band is sorted, then screened once the next band is sorted, and then settled once the next band
// is screened, since a star's status depends on what's around its counterpart too.
import io
import ./bands { Band, Bands }
import ./findings { status_of, unsettled }
import ./pairings { Pairings, Status, max_pairings }
import ./records { Record }
import ./scenes { Scene }
import ./screeners { Screener }
import ./searching { Search }
import ./sorting { Sorter }
import ./tiles { Tile }
import ./windows { Window }

// It keeps its buffers from one tile to the next.
pub type Walker {
  pub readonly bands: Bands,
  window: Window,
  screener: Screener,
  pairings: Pairings = Pairings {},
}

// Room is set aside for tiles of `usual_count` stars. A larger one makes the lists grow.
pub fn Walker.new(bands: Bands, usual_count: Size) -> Walker {
  band_size = usual_count / 4
  Walker { bands, window: Window.new(band_size), screener: Screener.new(band_size) }
}

// Passes `visit` the pairings of a tile's own stars in order, a batch at a time.
pub fn Walker.walk(edit self, sorter: Sorter, tile: Tile, visit: fn(Pairings) fails io.Error) {
  proved require @bands == sorter.bands()
  claim @bands == old @bands

  @window.reset(sorter)
  @screener.reset(@window, tile.south)
  scene: ProofOnly<Scene> = proof_only(Scene { sorter, slots: @window.starts })

  for band in tile.south - 2..=tile.north + 2 {
    @window.add_band(sorter, band)
    @screener.add_row(@window, band, scene)
    if band >= tile.south and sorter.band_size(band - 1) > 0 {
      @screener.screen(@window, @bands, band - 1, scene)
    }

    if band - 2 >= tile.south { @settle(tile, band - 2, scene, visit) }
  }
}

fn Walker.settle(
  edit self,
  tile: Tile,
  band: Band,
  scene: ProofOnly<Scene>,
  visit: fn(Pairings) fails io.Error,
) {
  proved require @bands == scene.bands()

  (band_start, _) = @window.places(band)
  end = band_start + @window.count_west_of(band, tile.east, scene)
  var search = Search.new()
  for first in band_start + @window.count_west_of(band, tile.west, scene)..end by max_pairings {
    count = min(max_pairings, end - first)
    @pairings.count = count
    @pairings.stars.lows[..count].copy_from(@window.lows[first..][..count])
    @pairings.stars.middles[..count].copy_from(@window.middles[first..][..count])
    @pairings.stars.highs[..count].copy_from(@window.highs[first..][..count])

    nearest = @screener.nearest[(band - tile.south) % 2][first - band_start..][..count]
    if not pair_up(
      @window,
      @screener.findings,
      @screener.findings[first..][..count],
      nearest,
      edit @pairings,
    ) {
      for i in 0..count {
        if @pairings.statuses[i] != unsettled { continue }
        (counterpart, status) = search.settle(@window, @bands, first + i, scene)
        @pairings.counterparts.set(i, @window.record(counterpart))
        @pairings.statuses[i] = u8(Int(status))
      }
    }

    visit(@pairings)
  }
}

// Returns whether the findings settled every star.
simd fn pair_up(
  window: Window,
  all: [u8],
  findings: [u8],
  nearest: [u32],
  edit pairings: Pairings,
) -> Bool {
  require findings.size == nearest.size, nearest.size <= max_pairings

  size = window.starts[4]
  (lows, middles, highs) = (window.lows[..size], window.middles[..size], window.highs[..size])
  all_findings = all[..size]
  var all_statuses: u8 = 0
  for i, place in nearest {
    status = status_of(findings[i], all_findings[place])
    pairings.statuses[i] = status
    all_statuses |= status
    pairings.counterparts.set(i, Record {
      low: lows[place],
      middle: middles[place],
      high: highs[place],
    })
  }

  all_statuses & unsettled == 0
}
