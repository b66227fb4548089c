// Walks a clump's stand-ins in place of its rows.
part of walk

// Does what `walk` does, in a time that doesn't grow with the square of the repeats.
pub fn Walker.walk_clump(
  edit self,
  rows: Sorter,
  tile: Tile,
  sizes: Sizes,
  visit: fn(Pairings) fails io.Error,
) {
  proved require rows.bands() == @bands
  claim @bands == old @bands
  claim if succeeds and is_as_assumed(rows) { @has_listed(rows, tile) }

  stand_ins = sort_stand_ins(rows, tile, @bands, sizes)
  verdicts = @find_verdicts(stand_ins, tile, sizes)
  whole: ProofOnly<Scene> = proof_only(Scene { sorter: rows, slots: @window.starts })
  proof if is_as_assumed(rows) {
    few = Scene { sorter: stand_ins, slots: @window.starts }
    clumps.stand_ins_are_stars(few, whole)
    clumps.verdicts_carry_over(verdicts, few, whole)
  }

  @lister.list_rows(rows, verdicts, @bands, tile, whole, visit)
}

fn sort_stand_ins(rows: Sorter, tile: Tile, bands: Bands, sizes: Sizes) -> Sorter {
  claim result.is_sorted() and result.bands() == bands
  claim clumps.stand_for(result.sorted(), rows.sorted())

  unsorted = Clump.of(rows).stand_ins()
  var sorter = Sorter.new(bands, sizes, unsorted.size)
  sorter.load_records(tile, unsorted)
  sorter
}

// Returns the verdict for each of the tile's own positions.
pub fn Walker.find_verdicts(
  edit self,
  stand_ins: Sorter,
  tile: Tile,
  sizes: Sizes,
) -> ClumpVerdicts {
  proved require stand_ins.is_sorted() and stand_ins.bands() == @bands
  claim @bands == old @bands
  claim if is_as_assumed(stand_ins) {
    result.are_right(Scene { sorter: stand_ins, slots: @window.starts })
  }

  @start(stand_ins, tile)
  scene: ProofOnly<Scene> = proof_only(Scene { sorter: stand_ins, slots: @window.starts })
  var verdicts = ClumpVerdicts.new()
  @walk_bands(stand_ins, tile, sizes, scene, pairings => {
    invariant if scene.is_valid() { verdicts.are_right(scene) }

    // `Lister.hand_over` shows this of every batch, just before it calls the closure.
    prove if scene.is_valid() { clumps.are_all_right(pairings, scene) }
    verdicts.keep_all(pairings, scene)
  })

  verdicts
}

// Hands over each of the tile's own rows, with the verdict for its position.
fn Lister.list_rows(
  edit self,
  rows: Sorter,
  verdicts: ClumpVerdicts,
  bands: Bands,
  tile: Tile,
  scene: ProofOnly<Scene>,
  visit: fn(Pairings) fails io.Error,
) {
  proved require identical(scene.sorter, rows) and rows.bands() == bands
  proved require if is_as_assumed(rows) { verdicts.are_right(scene) }
  claim if succeeds and is_as_assumed(rows) {
    are_own_stars(@listed.ranks, scene, tile, scene.size())
  }

  @listed = proof_only(Listed {})
  var first: Size = 0
  while first < rows.count() {
    // The tile's own rows below rank `first` have been handed over.
    invariant if is_as_assumed(rows) { are_own_stars(@listed.ranks, scene, tile, first) }

    pair_own_rows(rows, first, verdicts, bands, tile, scene, edit @pairings)
    count = @pairings.count
    if count == 0 {
      first += 1
      continue
    }

    proof if is_as_assumed(rows) {
      add_own(@listed.ranks, scene, tile, first, first + count)
      given_pairings_are_right(@pairings, verdicts, scene, first)
    }

    @hand_over(scene, proof_only(first), visit)
    first += count
  }
}

// Makes a batch of the rows from rank `first` on, as far as one that isn't the tile's own.
fn pair_own_rows(
  rows: Sorter,
  first: Size,
  verdicts: ClumpVerdicts,
  bands: Bands,
  tile: Tile,
  _scene: ProofOnly<Scene>,
  edit pairings: Pairings,
) {
  proved require identical(_scene.sorter, rows) and rows.bands() == bands and first < _scene.size()
  claim are_given(pairings, verdicts, _scene, first)
  claim if is_as_assumed(rows) {
    (pairings.count > 0) == is_own(_scene, tile, first)
      and every rank in first..first + pairings.count { is_own(_scene, tile, rank) }
  }

  pairings.count = 0
  for rank in first..min(first + max_pairings, rows.count()) {
    invariant rank == first + pairings.count and are_given(pairings, verdicts, _scene, first)

    row = rows.record(rank)
    prove row == _scene.record(rank)
    if not tile.owns(bands.band_of(row.dec()), Int(row.ra())) { return }
    verdicts.pair(row, edit pairings)
  }
}
