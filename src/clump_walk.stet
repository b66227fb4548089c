// Walks a clump's stand-ins in place of its rows.
part of walk

// Returns the verdict for each of the tile's own positions.
pub fn Walker.find_verdicts(edit self, stand_ins: Sorter, tile: Tile, sizes: Sizes) -> Verdicts {
  proved require stand_ins.is_sorted() and stand_ins.bands() == @bands
  claim @bands == old @bands
  claim if is_as_assumed(stand_ins) {
    result.are_right(Scene { sorter: stand_ins, slots: @window.starts })
  }

  @window.reset(stand_ins)
  @screener.reset(@window, tile.south)
  scene: ProofOnly<Scene> = proof_only(Scene { sorter: stand_ins, slots: @window.starts })
  var verdicts = Verdicts.new(@bands, sizes)
  for band in tile.south - 2..tile.north + 3 {
    invariant if scene.is_valid() { is_ready_for(@window, @screener, scene, band) }
    invariant if scene.is_valid() { verdicts.are_right(scene) }

    @advance(stand_ins, band, scene)
    if band - 2 >= tile.south {
      view = View { bands: @bands, window: @window, screener: @screener, band: band - 2, scene }
      view.keep_verdicts(tile, edit @lister.pairings, edit verdicts)
    }
  }

  verdicts
}

fn View.keep_verdicts(self, tile: Tile, edit pairings: Pairings, edit verdicts: Verdicts) {
  proved require @is_ready() and if @scene.is_valid() { verdicts.are_right(@scene) }
  claim if @scene.is_valid() { verdicts.are_right(@scene) }

  var search = Search.new(), first = @window.count_west_of(@band, tile.west, @scene)
  end = @window.count_west_of(@band, tile.east, @scene)
  while first < end {
    invariant if @scene.is_valid() {
      search.is_for(@window, @scene) and verdicts.are_right(@scene)
    }

    count = min(max_pairings, end - first)
    @fill(first, count, edit search, edit pairings)
    proof if @scene.is_valid() { band_facts(@scene, @band) }
    keep_all(edit verdicts, pairings, @scene, proof_only(@scene.start(@band) + first))
    first += count
  }
}

fn keep_all(
  edit verdicts: Verdicts,
  pairings: Pairings,
  scene: ProofOnly<Scene>,
  _first: ProofOnly<Int>,
) {
  proved require if scene.is_valid() {
    0 <= _first <= scene.size() - pairings.count
      and verdicts.are_right(scene)
      and every i in 0..pairings.count { is_right_at(pairings, i, scene, _first + i) }
  }

  claim if scene.is_valid() { verdicts.are_right(scene) }

  for i in 0..pairings.count {
    invariant if scene.is_valid() { verdicts.are_right(scene) }

    proof if scene.is_valid() {
      scenes.rank_facts(scene, _first + i)
      pairing_is_right_for_its_row(pairings, i, scene, _first + i)
    }

    verdicts.keep(pairings.stars.get(i), pairings.counterparts.get(i), pairings.statuses[i], scene)
  }
}
