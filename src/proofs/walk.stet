// Why a walk lists each of a tile's own stars once, and why the findings give it the right line.
part of walk

// What the window and the screener have, just before this band is added.
spec fn is_ready_for(window: Window, screener: Screener, scene: Scene, band: Int) -> Bool {
  added = band - screener.first_band + 2
  (added < 1 or (window.holds(scene, band - 1) and screener.has_row(scene, band - 1)))
    and (added < 2 or (window.holds(scene, band - 2) and screener.has_row(scene, band - 2)))
    and (added < 3
      or (window.holds(scene, band - 3)
        and screener.has_findings(scene, band - 2)
        and screener.has_nearest(scene, band - 2)))
    and (added < 4 or screener.has_findings(scene, band - 3))
}

spec fn can_settle(window: Window, screener: Screener, scene: Scene, band: Int) -> Bool {
  window.holds_around(scene, band)
    and screener.has_nearest(scene, band)
    and screener.has_findings(scene, band - 1)
    and screener.has_findings(scene, band)
    and screener.has_findings(scene, band + 1)
}

spec fn View.is_ready(self) -> Bool {
  @bands == @scene.bands()
    and identical(@sorter, @scene.sorter)
    and (can_settle(@window, @screener, @scene, @band) or not @scene.is_valid())
}

spec fn is_right_if_settled(pairings: Pairings, i: Int, scene: Scene, rank: Int) -> Bool {
  opaque

  0 <= i < max_pairings
    and pairings.stars.get(i) == scene.record(rank)
    and (pairings.statuses[i] == unsettled or is_right_at(pairings, i, scene, rank))
}

spec fn is_paired(
  pairings: Pairings,
  i: Int,
  window: Window,
  findings: [u8],
  place: Int,
  nearest: Int,
) -> Bool {
  0 <= i < max_pairings
    and pairings.statuses[i] == status_of(findings.get(place) else 0, findings.get(nearest) else 0)
    and pairings.counterparts.get(i) == window.record_at(nearest)
}

spec fn are_right_up_to(pairings: Pairings, done: Int, scene: Scene, first: Int) -> Bool {
  (every i in 0..pairings.count { is_right_if_settled(pairings, i, scene, first + i) })
    and every i in 0..min(done, max_pairings) { pairings.statuses[i] != unsettled }
}

proof fn one_more_is_right(
  before: Pairings,
  pairings: Pairings,
  i: Int,
  status: Status,
  scene: Scene,
  first: Int,
) {
  require 0 <= i < pairings.count, pairings.count == before.count, pairings.stars == before.stars
  require are_right_up_to(before, i, scene, first), pairings.statuses[i] == Int(status)
  require is_right(scene, scene.star(first + i), pairings.counterparts.get(i), status)
  require every other in 0..max_pairings {
    if other != i {
      pairings.counterparts.get(other) == before.counterparts.get(other)
        and pairings.statuses[other] == before.statuses[other]
    }
  }

  claim are_right_up_to(pairings, i + 1, scene, first)

  unfold is_right_if_settled(before, i, scene, first + i)
  unfold is_right_if_settled(pairings, i, scene, first + i)
  prove Status.all[pairings.statuses[i]] == status
  prove is_right_at(pairings, i, scene, first + i)
  prove is_right_if_settled(pairings, i, scene, first + i)
  prove every other in 0..pairings.count {
    if other != i { is_right_if_settled(pairings, other, scene, first + other) }
  } by {
    stays_right(before, pairings, other, scene, first + other)
  }

  prove every other in 0..i + 1 { pairings.statuses[other] != unsettled }
  prove every other in 0..pairings.count {
    is_right_if_settled(pairings, other, scene, first + other)
  } by {
    if other == i { prove first + other == first + i }
  }
}

proof fn stays_right(before: Pairings, pairings: Pairings, i: Int, scene: Scene, rank: Int) {
  require is_right_if_settled(before, i, scene, rank), pairings.statuses[i] == before.statuses[i]
  require pairings.stars.get(i) == before.stars.get(i)
  require pairings.counterparts.get(i) == before.counterparts.get(i)

  claim is_right_if_settled(pairings, i, scene, rank)
}

proof fn empty_band_is_screened(screener: Screener, scene: Scene, band: Int) {
  require scene.is_valid(), band.abs() < 1 << 31, scene.band_size(band) == 0

  claim screener.has_findings(scene, band) and screener.has_nearest(scene, band)

  band_facts(scene, band)
}

proof fn position_facts(view: View, at: Int) {
  spec scene = view.scene

  require view.is_ready(), scene.is_valid(), 0 <= at < scene.band_size(view.band)

  spec rank = scene.start(view.band) + at
  claim 0 <= rank < scene.size()
    and scene.band(rank) == view.band
    and scene.place(rank) == scene.slot_start(view.band) + at
  claim view.window.record_at(scene.place(rank)) == scene.record(rank)
    and scene.record(rank).is_star()
  claim view.bands.band_of(scene.star(rank).dec) == view.band

  band_facts(scene, view.band)
}

proof fn findings_settle_it(view: View, pairings: Pairings, i: Int, rank: Int) {
  spec scene = view.scene

  require view.is_ready(), scene.is_valid(), 0 <= rank < scene.size(), scene.band(rank) == view.band
  require is_paired(
    pairings,
    i,
    view.window,
    view.screener.findings,
    scene.place(rank),
    view.screener.nearest_for(scene, rank),
  )
  require pairings.stars.get(i) == scene.record(rank)

  claim is_right_if_settled(pairings, i, scene, rank)

  status = pairings.statuses[i]
  if status == unsettled { return }
  (star, place) = (scene.star(rank), Int(view.screener.nearest_for(scene, rank)))
  (own, theirs) =
    (view.screener.findings_for(scene, rank), view.screener.findings.get(place) else 0)
  status_is_true(scene, star, star, own, theirs)
  if status == Int(Status.unmatched) { return }

  unfold screeners.is_place_of_nearest(scene, rank, place)
  prove every other in 0..scene.size() {
    if scene.place(other) == place
        and (scene.band(other) - view.band).abs() <= 1
        and rules.is_nearest(scene, star, other) {
      is_right_at(pairings, i, scene, rank)
    }
  } by {
    windows.is_in_its_place(view.window, scene, other)
    prove screeners.are_true_of(scene, scene.star(other), view.screener.findings_for(scene, other))
    status_is_true(scene, star, scene.star(other), own, theirs)
  }
}

proof fn status_is_true(scene: Scene, star: Star, other: Star, own: u8, theirs: u8) {
  require screeners.are_true_of(scene, star, own), status_of(own, theirs) != unsettled

  spec status = status_of(own, theirs)
  claim if status == Int(Status.unmatched) {
    not rules.has_one(scene, star, opposite(star))
  } else {
    findings.is_sure(own)
  }

  claim if status != Int(Status.unmatched)
      and other.catalog != star.catalog
      and screeners.are_true_of(scene, other, theirs) {
    status == Int(rules.status_for(scene, star, other))
  }

  findings.settled_status_is_true(
    own,
    theirs,
    [rules.has_one(scene, star, opposite(star)), rules.has_one(scene, other, opposite(other))],
    [has_two(scene, star, opposite(star)), has_two(scene, other, opposite(other))],
    [has_two(scene, star, star.catalog), has_two(scene, other, other.catalog)],
  )
}

proof fn own_facts(scene: Scene, tile: Tile) {
  require scene.is_valid()

  claim every rank in 0..scene.size() {
    is_own(scene, tile, rank)
      == (tile.south <= scene.band(rank) <= tile.north
        and tile.west <= scene.star(rank).ra < tile.east)
  }
}

proof fn own_part_of_band(scene: Scene, tile: Tile, band: Band, first: Int, end: Int) {
  spec start = scene.start(band)

  require scene.is_valid(), tile.south <= band <= tile.north
  require every rank in start..scene.start(band + 1) {
    (rank < start + first) == (scene.star(rank).ra < tile.west)
      and (rank < start + end) == (scene.star(rank).ra < tile.east)
  }

  claim 0 <= start < 1 << 57
  claim every rank in start..scene.start(band + 1) {
    is_own(scene, tile, rank) == (start + first <= rank < start + end)
  }

  band_facts(scene, band)
}

proof fn skip_others(ranks: [Int], scene: Scene, tile: Tile, from: Int, to: Int) {
  require are_own_stars(ranks, scene, tile, from),
    from <= to,
    every rank in from..to { not is_own(scene, tile, rank) }

  claim are_own_stars(ranks, scene, tile, to)
}

proof fn add_own(ranks: [Int], scene: Scene, tile: Tile, from: Int, to: Int) {
  require are_own_stars(ranks, scene, tile, from),
    0 <= from <= to,
    every rank in from..to { is_own(scene, tile, rank) }

  claim are_own_stars(ranks + range_list(from, to), scene, tile, to)
}

proof fn none_are_own_yet(scene: Scene, tile: Tile) {
  require scene.is_valid()

  claim are_own_stars([], scene, tile, scene.start(tile.south))

  own_facts(scene, tile)
}

proof fn no_more_are_own(ranks: [Int], scene: Scene, tile: Tile) {
  require scene.is_valid(), are_own_stars(ranks, scene, tile, scene.start(tile.north + 1))

  claim are_own_stars(ranks, scene, tile, scene.size())

  own_facts(scene, tile)
}

proof fn pairings_are_right_for_their_rows(pairings: Pairings, scene: Scene, first: Int) {
  require is_as_assumed(scene.sorter), 0 <= first <= scene.size() - pairings.count
  require every i in 0..pairings.count { is_right_at(pairings, i, scene, first + i) }

  claim clumps.are_all_right(pairings, scene)

  prove every i in 0..pairings.count {
    every verdict: Verdict {
      if pairings.has_verdict(i, verdict) {
        clumps.is_right_for(pairings.stars.get(i), verdict, scene)
      }
    }
  } by {
    pairing_is_right_for_its_row(pairings, i, verdict, scene, first + i)
  }
}

proof fn pairing_is_right_for_its_row(
  pairings: Pairings,
  i: Int,
  verdict: Verdict,
  scene: Scene,
  rank: Int,
) {
  require pairings.has_verdict(i, verdict), pairings.stars.get(i) == scene.record(rank)

  claim is_right_at(pairings, i, scene, rank)
    == clumps.is_right_for(pairings.stars.get(i), verdict, scene)

  listed = Verdict {
    counterpart: pairings.counterparts.get(i),
    status: Status.all[pairings.statuses[i]],
  }

  equal_lines_are_as_right(
    scene,
    scene.star(rank),
    pairings.stars.get(i).decoded(),
    listed,
    verdict,
  )
}

// This is obvious, but a larger proof is slow to see it, since `is_right` is opaque.
proof fn equal_lines_are_as_right(
  scene: Scene,
  star: Star,
  same_star: Star,
  verdict: Verdict,
  same: Verdict,
) {
  require star == same_star, verdict == same

  claim is_right(scene, star, verdict.counterpart, verdict.status)
    == is_right(scene, same_star, same.counterpart, same.status)
}

// The pairings are the rows from rank `first` on, each with the verdict for its position.
spec fn are_given(pairings: Pairings, verdicts: ClumpVerdicts, scene: Scene, first: Int) -> Bool {
  0 <= first <= scene.size() - pairings.count
    and every i in 0..pairings.count { is_given(pairings, i, verdicts, scene.record(first + i)) }
}

spec fn is_given(pairings: Pairings, i: Int, verdicts: ClumpVerdicts, row: Record) -> Bool {
  0 <= i < max_pairings and pairings.stars.get(i) == row and verdicts.gives(row, pairings, i)
}

proof fn given_pairings_are_right(
  pairings: Pairings,
  verdicts: ClumpVerdicts,
  scene: Scene,
  first: Int,
) {
  require is_as_assumed(scene.sorter),
    verdicts.are_right(scene),
    are_given(pairings, verdicts, scene, first)

  claim every i in 0..pairings.count { is_right_at(pairings, i, scene, first + i) }

  prove every i in 0..pairings.count { is_right_at(pairings, i, scene, first + i) } by {
    given_pairing_is_right(pairings, i, verdicts, scene, first + i)
  }
}

proof fn given_pairing_is_right(
  pairings: Pairings,
  i: Int,
  verdicts: ClumpVerdicts,
  scene: Scene,
  rank: Int,
) {
  require is_as_assumed(scene.sorter), verdicts.are_right(scene), 0 <= rank < scene.size()
  require is_given(pairings, i, verdicts, scene.record(rank))

  claim is_right_at(pairings, i, scene, rank)

  scenes.record_facts(scene, rank)
  (counterpart, status) = (pairings.counterparts.get(i), pairings.statuses[i])
  clumps.given_verdict_is_right(verdicts, scene, scene.record(rank), pairings, i)
  prove status < 4
  prove is_right(scene, scene.record(rank).decoded(), counterpart, Status.all[status])
  prove is_right(scene, scene.star(rank), counterpart, Status.all[status])
  prove is_right(scene, scene.star(rank), counterpart, Status.all[pairings.statuses[i]])
  prove is_right(
    scene,
    scene.star(rank),
    pairings.counterparts.get(i),
    Status.all[pairings.statuses[i]],
  )
}
