// Walks each band of a tile beside its two neighbors, and finds every star's match.
//
// A band is added to the window, then screened once the next band is added, and then listed once
// the next band is screened, since a star's status depends on what's around its counterpart too.
part clump_walk, proofs/walk

import io
import ./bands { Band, Bands }
import ./clumps { Clump, ClumpVerdicts }
import ./findings { status_of, unsettled }
import ./pairings { Column, Pairings, max_pairings }
import ./records { Record }
import ./rules { has_two, is_right, opposite }
import ./scenes { Scene, band_facts, is_as_assumed }
import ./screeners { Screener }
import ./searching { Search }
import ./sizes { Sizes }
import ./sky { Star, quarter_turn }
import ./sorting { Sorter }
import ./tiles { Tile }
import ./verdicts { Status, Verdict }
import ./windows { Window }

// It keeps its buffers from one tile to the next.
pub type Walker {
  pub readonly bands: Bands,
  window: Window,
  screener: Screener,
  lister: Lister = Lister {},
}

// The rank of each star that's been handed over so far.
spec data Listed { ranks: List<Int> = [] }

data Lister { pairings: Pairings = Pairings {}, listed: ProofOnly<Listed> = proof_only(Listed {}) }

// Room is set aside for tiles of `usual_count` stars. A larger one makes the lists grow.
pub fn Walker.new(bands: Bands, sizes: Sizes, usual_count: Size) -> Walker {
  band_size = usual_count / 4
  Walker { bands, window: Window.new(band_size), screener: Screener.new(sizes, band_size) }
}

// Pairing `i` is for the star of this rank, and has its nearest counterpart and its true status.
spec fn is_right_at(pairings: Pairings, i: Int, scene: Scene, rank: Int) -> Bool {
  0 <= i < max_pairings
    and pairings.statuses[i] < Status.all.size
    and pairings.stars.get(i) == scene.record(rank)
    and is_right(
      scene,
      scene.star(rank),
      pairings.counterparts.get(i),
      Status.all[pairings.statuses[i]],
    )
}

// This is a walk's only way to `visit`, so every pairing that it lists has been proved right.
fn Lister.hand_over<E>(
  edit self,
  _scene: ProofOnly<Scene>,
  _first: ProofOnly<Int>,
  visit: fn(Pairings) fails E,
) {
  proved require if is_as_assumed(_scene.sorter) {
    0 <= _first <= _scene.size() - @pairings.count
      and every i in 0..@pairings.count { is_right_at(@pairings, i, _scene, _first + i) }
  }

  claim @listed.ranks == old @listed.ranks + range_list(_first, _first + old @pairings.count)

  @listed =
    proof_only(Listed { ranks: @listed.ranks + range_list(_first, _first + @pairings.count) })
  prove if _scene.is_valid() { clumps.are_all_right(@pairings, _scene) } by {
    pairings_are_right_for_their_rows(@pairings, _scene, _first)
  }

  visit(@pairings)
}

// Whether these are the tile's own stars of those below rank `end`, each once and in order.
spec fn are_own_stars(ranks: [Int], scene: Scene, tile: Tile, end: Int) -> Bool {
  opaque

  (every j in 0..ranks.size {
    every i in 0..j { ranks[i] < ranks[j] }
  })
    and (every rank in ranks { 0 <= rank < end and is_own(scene, tile, rank) })
    and every rank in 0..end {
      if is_own(scene, tile, rank) { ranks.has(rank) }
    }
}

spec fn is_own(scene: Scene, tile: Tile, rank: Int) -> Bool {
  tile.owns(scene.bands().band_of(scene.star(rank).dec), scene.star(rank).ra)
}

// The last walk handed over each of the tile's own stars, once and in order, and no others.
pub spec fn Walker.has_listed(self, sorter: Sorter, tile: Tile) -> Bool {
  whole = Scene { sorter, slots: @window.starts }
  are_own_stars(@lister.listed.ranks, whole, tile, whole.size())
}

// Passes `visit` the pairings of a tile's own stars in order, a batch at a time.
pub fn Walker.walk(
  edit self,
  sorter: Sorter,
  tile: Tile,
  sizes: Sizes,
  visit: fn(Pairings) fails io.Error,
) {
  proved require sorter.is_sorted() and sorter.bands() == @bands
  claim @bands == old @bands
  claim if succeeds and is_as_assumed(sorter) {
    whole = Scene { sorter, slots: @window.starts }
    whole.is_valid() and are_own_stars(@lister.listed.ranks, whole, tile, whole.size())
  }

  @start(sorter, tile)
  @walk_bands(sorter, tile, sizes, proof_only(Scene { sorter, slots: @window.starts }), visit)
}

// Makes room for a tile. This is a step of its own, since it settles the scene that proofs are
// about.
fn Walker.start(edit self, sorter: Sorter, tile: Tile) {
  @window.reset(sorter)
  @screener.reset(@window, tile.south)
}

fn Walker.walk_bands<E>(
  edit self,
  sorter: Sorter,
  tile: Tile,
  sizes: Sizes,
  scene: ProofOnly<Scene>,
  visit: fn(Pairings) fails E,
) {
  proved require identical(scene, Scene { sorter, slots: @window.starts }) and scene.has_room()
  proved require sorter.is_sorted()
    and sorter.bands() == @bands
    and @screener.first_band == tile.south
  claim @bands == old @bands and @window.starts == old @window.starts
  claim if succeeds and scene.is_valid() {
    are_own_stars(@lister.listed.ranks, scene, tile, scene.size())
  }

  @lister.listed = proof_only(Listed {})
  proof if scene.is_valid() { none_are_own_yet(scene, tile) }

  var search = Search.new(sorter, sizes)
  for band in tile.south - 2..tile.north + 3 {
    invariant if scene.is_valid() { is_ready_for(@window, @screener, scene, band) }
    invariant if scene.is_valid() { search.is_for(scene) }
    invariant if scene.is_valid() {
      are_own_stars(@lister.listed.ranks, scene, tile, scene.start(max(band - 2, tile.south)))
    }

    @advance(sorter, band, scene)
    if band - 2 >= tile.south {
      view = View {
        sorter,
        bands: @bands,
        window: @window,
        screener: @screener,
        band: band - 2,
        scene,
      }

      @lister.list_band(view, tile, edit search, visit)
    }
  }

  proof if scene.is_valid() { no_more_are_own(@lister.listed.ranks, scene, tile) }
}

// Adds a band to the window, and screens the one before it.
fn Walker.advance(edit self, sorter: Sorter, band: Int, scene: ProofOnly<Scene>) {
  proved require identical(scene, Scene { sorter, slots: @window.starts })
    and sorter.bands() == @bands
  proved require @screener.first_band - 2 <= band < 1 << 30
  claim @bands == old @bands
    and @window.starts == old @window.starts
    and @screener.first_band == old @screener.first_band
  claim @lister.listed.ranks == old @lister.listed.ranks
  claim if scene.is_valid() and is_ready_for(old @window, old @screener, scene, band) {
    is_ready_for(@window, @screener, scene, band + 1)
      and (band - 2 < @screener.first_band or can_settle(@window, @screener, scene, band - 2))
  }

  @window.add_band(sorter, band)
  @screener.add_row(@window, band, scene)
  if band < @screener.first_band { return }
  if sorter.band_size(band - 1) > 0 {
    @screener.screen(@window, @bands, band - 1, scene)
  } else {
    proof if scene.is_valid() { empty_band_is_screened(@screener, scene, band - 1) }
  }
}

// A band that has been screened, as have the two beside it.
data View {
  sorter: read Sorter,
  bands: Bands,
  window: read Window,
  screener: read Screener,
  band: Band,
  scene: ProofOnly<Scene>,
}

fn Lister.list_band<E>(
  edit self,
  view: View,
  tile: Tile,
  edit search: Search,
  visit: fn(Pairings) fails E,
) {
  spec scene = view.scene
  spec start = view.scene.start(view.band)
  proved require view.is_ready() and tile.south <= view.band <= tile.north
  proved require scene.is_valid() == is_as_assumed(scene.sorter)
  proved require if scene.is_valid() { are_own_stars(@listed.ranks, scene, tile, start) }
  proved require if scene.is_valid() { search.is_for(scene) }
  claim if scene.is_valid() { search.is_for(scene) }
  claim if succeeds and scene.is_valid() {
    are_own_stars(@listed.ranks, scene, tile, scene.start(view.band + 1))
  }

  west = view.window.count_west_of(view.band, tile.west, view.scene)
  end = view.window.count_west_of(view.band, tile.east, view.scene)
  proof if scene.is_valid() {
    own_part_of_band(scene, tile, view.band, west, end)
    skip_others(@listed.ranks, scene, tile, start, start + west)
  }

  var first = west
  while first < end {
    invariant west <= first <= max(west, end)
    invariant if scene.is_valid() { are_own_stars(@listed.ranks, scene, tile, start + first) }

    count = min(max_pairings, end - first)
    view.fill(first, count, edit search, edit @pairings)
    proof if scene.is_valid() {
      add_own(@listed.ranks, scene, tile, start + first, start + first + count)
    }

    @hand_over(view.scene, proof_only(start + first), visit)
    first += count
  }
}

// Sets the pairings of `count` stars, from position `first` in the band on.
fn View.fill(self, first: Size, count: Size, edit search: Search, edit pairings: Pairings) {
  spec rank = @scene.start(@band) + first
  require count <= max_pairings
  proved require @is_ready()
    and if @scene.is_valid() {
      first + count <= @scene.band_size(@band) and search.is_for(@scene)
    }

  claim pairings.count == count
  claim if @scene.is_valid() {
    search.is_for(@scene) and every i in 0..count { is_right_at(pairings, i, @scene, rank + i) }
  }

  if @fill_from_findings(first, count, edit pairings) { return }
  for i in 0..count {
    invariant if @scene.is_valid() {
      search.is_for(@scene) and are_right_up_to(pairings, i, @scene, rank)
    }

    if pairings.statuses[i] != unsettled { continue }
    verdict = @search_for(first + i, edit search)
    spec before = pairings
    pairings.set_verdict(i, verdict)
    proof if @scene.is_valid() {
      one_more_is_right(before, pairings, i, verdict.status, @scene, rank)
    }
  }
}

// Returns the verdict on the star at a position in the band.
fn View.search_for(self, at: Size, edit search: Search) -> Verdict {
  proved require @is_ready()
    and if @scene.is_valid() { at < @scene.band_size(@band) and search.is_for(@scene) }

  claim if @scene.is_valid() {
    search.is_for(@scene)
      and is_right(@scene, @scene.star(@scene.start(@band) + at), result.counterpart, result.status)
  }

  proof if @scene.is_valid() { position_facts(self, at) }
  place = @window.places(@band).0 + at
  record = @window.record(place)
  verdict = search.settle(@sorter, @window, @bands, record, @scene)
  proof if @scene.is_valid() {
    equal_lines_are_as_right(
      @scene,
      record.decoded(),
      @scene.star(@scene.start(@band) + at),
      verdict,
      verdict,
    )
  }

  verdict
}

// Returns whether the findings settled every star.
fn View.fill_from_findings(self, first: Size, count: Size, edit pairings: Pairings) -> Bool {
  require count <= max_pairings
  proved require @is_ready() and if @scene.is_valid() { first + count <= @scene.band_size(@band) }
  claim pairings.count == count
  claim if result {
    every i in 0..count { pairings.statuses[i] != unsettled }
  }

  claim if @scene.is_valid() {
    every i in 0..count {
      is_right_if_settled(pairings, i, @scene, @scene.start(@band) + first + i)
    }
  }

  place = @window.places(@band).0 + first
  findings = @screener.findings[..]
  nearest = @screener.nearest[(@band - @screener.first_band).floor_mod(2)][first..][..count]
  pairings.count = count
  copy_stars(@window, place, count, edit pairings.stars)
  is_settled = pair_up(@window, findings, place, nearest, edit pairings)
  prove if @scene.is_valid() {
    every i in 0..count {
      is_right_if_settled(pairings, i, @scene, @scene.start(@band) + first + i)
    }
  } by {
    prove every n in 0..count {
      is_right_if_settled(pairings, n, @scene, @scene.start(@band) + first + n)
    } by {
      position_facts(self, first + n)
      findings_settle_it(self, pairings, n, @scene.start(@band) + first + n)
    }
  }

  is_settled
}

fn copy_stars(window: Window, first: Size, count: Size, edit stars: Column) {
  claim count <= max_pairings
    and every i in 0..count { stars.get(i) == window.record_at(first + i) }

  stars.lows[..count].copy_from(window.lows[first..][..count])
  stars.middles[..count].copy_from(window.middles[first..][..count])
  stars.highs[..count].copy_from(window.highs[first..][..count])
}

// Sets the counterparts and statuses of the stars from place `first` on. Returns false if any is
// unsettled.
simd fn pair_up(
  window: Window,
  findings: [u8],
  first: Size,
  nearest: [u32],
  edit pairings: Pairings,
) -> Bool {
  require nearest.size <= max_pairings
  claim pairings.count == old pairings.count and pairings.stars == old pairings.stars
  claim every i in 0..nearest.size {
    is_paired(pairings, i, window, findings, first + i, nearest[i])
  }

  claim if result {
    every i in 0..nearest.size { pairings.statuses[i] != unsettled }
  }

  size = window.starts[4]
  (lows, middles, highs) = (window.lows[..size], window.middles[..size], window.highs[..size])
  (own_findings, all_findings) = (findings[first..][..nearest.size], findings[..size])
  var all_statuses: u8 = 0
  for i, place in nearest {
    status = status_of(own_findings[i], all_findings[place])

    pairings.statuses[i] = status
    all_statuses |= status
    pairings.counterparts.set(i, Record {
      low: lows[place],
      middle: middles[place],
      high: highs[place],
    })
  }

  all_statuses & unsettled == 0
}
