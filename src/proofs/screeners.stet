// Why what the screening finds by rough measures is what the distance test would find.
part of screeners

spec fn entry_of(scene: Scene, rank: Int) -> Entry {
  rows.entry_for(scene.record(rank).middle, scene.record(rank).high, scene.place(rank))
}

spec fn is_row_of(row: Row, scene: Scene, band: Int) -> Bool {
  opaque

  row.is_valid() and has_entries_of(row, scene, band)
}

spec fn has_entries_of(row: Row, scene: Scene, band: Int) -> Bool {
  row.end == lanes + scene.band_size(band) and every index in lanes..row.end {
    identical(row.entry(index), entry_of(scene, scene.start(band) + index - lanes))
  }
}

// Every star that's inside the radius of one in the band has a y from `low` to `high`.
spec fn has_all_inside(bands: Bands, band: Int, low: u32, high: u32) -> Bool {
  opaque

  every star: Star {
    every other: Star {
      if bands.band_of(star.dec) == band and (star.dec - other.dec).abs() <= bands.radius {
        low <= Point.of(other).y <= high
      }
    }
  }
}

// The rows have stars of just three bands, and all those inside the radius of one in the middle.
spec fn are_rows_around(three_rows: ThreeRows, scene: Scene, band: Int) -> Bool {
  (every entry: Entry {
    if three_rows.has(entry) { is_from(scene, band - 1, band + 1, entry) }
  })
    and every rank in 0..scene.size() {
      every other in 0..scene.size() {
        if scene.band(rank) == band and arc_to(scene, scene.star(rank), other) is not none {
          three_rows.has(entry_of(scene, other)) and (scene.band(other) - band).abs() <= 1
        }
      }
    }
}

spec fn is_from(scene: Scene, south: Int, north: Int, entry: Entry) -> Bool {
  any rank in 0..scene.size() {
    south <= scene.band(rank) <= north and identical(entry, entry_of(scene, rank))
  }
}

pub spec fn Screener.keeps_earlier_bands(self, before: Screener, scene: Scene, band: Int) -> Bool {
  (@has_findings(scene, band - 2) or not before.has_findings(scene, band - 2))
    and (@has_findings(scene, band - 1) or not before.has_findings(scene, band - 1))
    and (@has_nearest(scene, band - 1) or not before.has_nearest(scene, band - 1))
}

proof fn entry_facts(scene: Scene, rank: Int) {
  require scene.is_valid(), 0 <= rank < scene.size()

  spec entry = entry_of(scene, rank)
  claim identical(entry.point, Point.of(scene.star(rank)))
  claim entry.tag == scene.place(rank) + Int(scene.star(rank).catalog) * catalog_b_tag
  claim 0 <= scene.place(rank) < catalog_b_tag

  record = scene.record(rank)
  rank_facts(scene, rank)
  unfold rows.entry_for(record.middle, record.high, scene.place(rank))
}

proof fn tags_differ(scene: Scene, rank: Int, other: Int) {
  require scene.is_valid(), 0 <= rank < scene.size(), 0 <= other < scene.size()
  require (scene.band(rank) - scene.band(other)).abs() <= 3

  claim rank == other or entry_of(scene, rank).tag != entry_of(scene, other).tag

  entry_facts(scene, rank)
  entry_facts(scene, other)
  scenes.places_differ(scene, rank, other)
}

proof fn entries_make_a_row(row: Row, scene: Scene, band: Int) {
  require scene.is_valid(), band.abs() < 1 << 31, row.is_padded(), has_entries_of(row, scene, band)

  claim is_row_of(row, scene, band)

  prove every j in lanes..row.end {
    every i in lanes..j {
      row.entry(i).point.x <= row.entry(j).point.x and row.entry(i).tag != row.entry(j).tag
    }
  } by {
    (rank, later) = (scene.start(band) + i - lanes, scene.start(band) + j - lanes)
    band_facts(scene, band)
    bounds.ticks_are_in_order(scene.bands(), scene.star(rank).ra, scene.star(later).ra)
  }
}

proof fn edges_are_enough(bands: Bands, band: Band, low: Size, high: Size) {
  require bounds.bounds_hold(bands)
  require low <= max(band * bands.height() - bands.radius, 0)
  require min((band + 1) * bands.height() + bands.radius, half_turn) <= high <= half_turn

  claim has_all_inside(bands, band, to_ticks(u64(low)), to_ticks(u64(high)))

  prove every star: Star {
    every other: Star {
      if bands.band_of(star.dec) == band and (star.dec - other.dec).abs() <= bands.radius {
        to_ticks(u64(low)) <= Point.of(other).y <= to_ticks(u64(high))
      }
    }
  } by {
    bounds.ticks_are_in_order(bands, low, other.dec + quarter_turn)
    bounds.ticks_are_in_order(bands, other.dec + quarter_turn, high)
  }
}

proof fn row_facts(row: Row, scene: Scene, band: Int) {
  require scene.is_valid(), band.abs() < 1 << 31, is_row_of(row, scene, band)

  claim row.is_valid()
  claim every entry: Entry {
    if row.has(entry) { is_from(scene, band, band, entry) }
  }

  claim every rank in 0..scene.size() {
    if scene.band(rank) == band { row.has(entry_of(scene, rank)) }
  }

  band_facts(scene, band)
}

proof fn bands_share_no_tag(scene: Scene, row: Row, band: Int, other: Row, other_band: Int) {
  require scene.is_valid(), 1 <= (band - other_band).abs() <= 3
  require every entry: Entry {
    if row.has(entry) { is_from(scene, band, band, entry) }
  }

  require every entry: Entry {
    if other.has(entry) { is_from(scene, other_band, other_band, entry) }
  }

  claim screening.share_no_tag(row, other)

  prove every one in 0..scene.size() {
    every two in 0..scene.size() {
      if scene.band(one) == band and scene.band(two) == other_band {
        entry_of(scene, one).tag != entry_of(scene, two).tag
      }
    }
  } by {
    tags_differ(scene, one, two)
  }
}

proof fn inside_is_in_a_strip(scene: Scene, rank: Int, other: Int, low: u32, high: u32) {
  require scene.is_valid(), 0 <= rank < scene.size(), 0 <= other < scene.size()
  require has_all_inside(scene.bands(), scene.band(rank), low, high),
    arc_to(scene, scene.star(rank), other) is not none

  claim (scene.band(other) - scene.band(rank)).abs() <= 1
    and low <= entry_of(scene, other).point.y <= high

  rank_facts(scene, rank)
  rank_facts(scene, other)
  entry_facts(scene, other)
  prove (scene.star(rank).dec - scene.star(other).dec).abs() <= scene.bands().radius
}

proof fn strips_are_enough(
  three_rows: ThreeRows,
  scene: Scene,
  band: Band,
  south: Row,
  north: Row,
  low: u32,
  high: u32,
) {
  require scene.is_valid(),
    if bounds.bounds_hold(scene.bands()) { has_all_inside(scene.bands(), band, low, high) }
  require is_row_of(south, scene, band - 1),
    is_row_of(three_rows.row, scene, band),
    is_row_of(north, scene, band + 1)
  require three_rows.south.is_strip_of(south, low, high),
    three_rows.north.is_strip_of(north, low, high)

  claim three_rows.is_valid() and are_rows_around(three_rows, scene, band)

  row_facts(south, scene, band - 1)
  row_facts(three_rows.row, scene, band)
  row_facts(north, scene, band + 1)
  bands_share_no_tag(scene, three_rows.row, band, three_rows.south, band - 1)
  bands_share_no_tag(scene, three_rows.row, band, three_rows.north, band + 1)
  bands_share_no_tag(scene, three_rows.south, band - 1, three_rows.north, band + 1)

  prove every rank in 0..scene.size() {
    every other in 0..scene.size() {
      if scene.band(rank) == band and arc_to(scene, scene.star(rank), other) is not none {
        three_rows.has(entry_of(scene, other)) and (scene.band(other) - band).abs() <= 1
      }
    }
  } by {
    inside_is_in_a_strip(scene, rank, other, low, high)
  }
}

// What the bounds say of the measures from one star, and what a tag says of a star.
spec fn are_measures_safe(scene: Scene, limits: Limits, rank: Int) -> Bool {
  (star, entry) = (scene.star(rank), entry_of(scene, rank))
  limits.inside <= limits.outside < measures.far
    and arc_to(scene, star, rank) is not none
    and (every other in 0..scene.size() {
      to = entry_of(scene, other)
      are_opposite(entry, to) == (star.catalog != scene.star(other).catalog)
        and if arc_to(scene, star, other) is none {
          entry.point.measure_to(to.point) >= limits.inside
        } else {
          entry.point.measure_to(to.point) <= limits.outside
            and limits.is_in_window(entry.point, to.point)
        }
    })
    and every one in 0..scene.size() {
      every two in 0..scene.size() {
        if one != two and (scene.band(one) - scene.band(two)).abs() <= 3 {
          entry_of(scene, one).tag != entry_of(scene, two).tag
        }
      }
    }
}

proof fn measures_are_safe(scene: Scene, limits: Limits, band: Band, rank: Int) {
  require scene.is_valid(), 0 <= rank < scene.size(), scene.band(rank) == band
  require identical(limits, Limits.new(scene.bands(), band))

  claim are_measures_safe(scene, limits, rank)

  (star, entry) = (scene.star(rank), entry_of(scene, rank))
  rank_facts(scene, rank)
  entry_facts(scene, rank)
  bounds.measure_is_within_limits(scene.bands(), limits, star, star)
  prove every other in 0..scene.size() {
    to = entry_of(scene, other)
    are_opposite(entry, to) == (star.catalog != scene.star(other).catalog)
      and if arc_to(scene, star, other) is none {
        entry.point.measure_to(to.point) >= limits.inside
      } else {
        entry.point.measure_to(to.point) <= limits.outside
          and limits.is_in_window(entry.point, to.point)
      }
  } by {
    entry_facts(scene, other)
    bounds.measure_is_within_limits(scene.bands(), limits, star, scene.star(other))
  }

  prove every one in 0..scene.size() {
    every two in 0..scene.size() {
      if one != two and (scene.band(one) - scene.band(two)).abs() <= 3 {
        entry_of(scene, one).tag != entry_of(scene, two).tag
      }
    }
  } by {
    tags_differ(scene, one, two)
  }
}

// `least` is the outcome of screening this star, in terms of the tile's own stars.
spec fn is_least_for(scene: Scene, rank: Int, least: Least) -> Bool {
  (entry, band) = (entry_of(scene, rank), scene.band(rank))
  least.is_in_order()
    and (every other in 0..scene.size() {
      if arc_to(scene, scene.star(rank), other) is not none {
        least.covers(entry, entry_of(scene, other)) and (scene.band(other) - band).abs() <= 1
      }
    })
    and (least.nearest == measures.far
      or any other in 0..scene.size() { least.has_nearest(entry, entry_of(scene, other)) })
    and (least.second == measures.far
      or any other in 0..scene.size() { least.has_second(entry, entry_of(scene, other)) })
    and (least.neighbor == measures.far
      or any other in 0..scene.size() { least.has_neighbor(entry, entry_of(scene, other)) })
}

proof fn findings_are_true(scene: Scene, limits: Limits, rank: Int, least: Least) {
  require 0 <= rank < scene.size(),
    are_measures_safe(scene, limits, rank),
    is_least_for(scene, rank, least)

  spec star = scene.star(rank)
  claim are_true_of(scene, star, least.findings(limits))

  prove if has_one(scene, star, opposite(star)) { least.nearest <= limits.outside }
  prove if has_two(scene, star, opposite(star)) { least.second <= limits.outside } by {
    unfold has_two(scene, star, opposite(star))
  }

  prove if has_two(scene, star, star.catalog) { least.neighbor <= limits.outside } by {
    unfold has_two(scene, star, star.catalog)
  }

  findings.comparisons_make_findings(
    least,
    limits,
    has_one(scene, star, opposite(star)),
    has_two(scene, star, opposite(star)),
    has_two(scene, star, star.catalog),
  )
}

proof fn clear_winner_is_nearest(
  scene: Scene,
  limits: Limits,
  band: Band,
  rank: Int,
  least: Least,
  winner: Int,
) {
  require scene.is_valid(),
    0 <= rank < scene.size(),
    0 <= winner < scene.size(),
    scene.band(rank) == band
  require identical(limits, Limits.new(scene.bands(), band))
  require are_measures_safe(scene, limits, rank), is_least_for(scene, rank, least)
  require least.nearest < limits.inside, least.second > limits.clearly_beyond(least.nearest)
  require least.has_nearest(entry_of(scene, rank), entry_of(scene, winner))

  claim is_place_of_nearest(scene, rank, least.nearest_tag % catalog_b_tag)

  star = scene.star(rank)
  prove is_around(scene, star, opposite(star), winner) and (scene.band(winner) - band).abs() <= 1
  entry_facts(scene, winner)
  prove every other in 0..scene.size() {
    if other != winner and is_around(scene, star, opposite(star), other) {
      (arc_to(scene, star, winner) else 0) < (arc_to(scene, star, other) else 0)
    }
  } by {
    prove entry_of(scene, rank).point.measure_to(entry_of(scene, other).point) >= least.second
    unfold scenes.is_as_assumed(scene.sorter)
    rank_facts(scene, rank)
    entry_facts(scene, rank)
    entry_facts(scene, other)
    bounds.clearly_beyond_is_further(
      scene.bands(),
      limits,
      star,
      scene.star(winner),
      scene.star(other),
    )
  }
}

proof fn star_is_screened(
  three_rows: ThreeRows,
  scene: Scene,
  band: Band,
  rank: Int,
  least: Least,
) {
  require scene.is_valid(),
    0 <= rank < scene.size(),
    scene.band(rank) == band,
    are_rows_around(three_rows, scene, band)
  require identical(three_rows.limits, Limits.new(scene.bands(), band)),
    three_rows.has_least(entry_of(scene, rank), least)

  claim is_outcome_true(
    scene,
    rank,
    least.place(entry_of(scene, rank), three_rows.limits),
    least.findings(three_rows.limits),
  )

  limits = three_rows.limits
  measures_are_safe(scene, limits, band, rank)
  prove is_least_for(scene, rank, least)
  findings_are_true(scene, limits, rank, least)
  if is_sure(least.findings(limits)) {
    prove every winner in 0..scene.size() {
      if least.has_nearest(entry_of(scene, rank), entry_of(scene, winner)) {
        is_place_of_nearest(scene, rank, least.nearest_tag % catalog_b_tag)
      }
    } by {
      clear_winner_is_nearest(scene, limits, band, rank, least, winner)
    }
  }
}

spec fn is_outcome_true(scene: Scene, rank: Int, nearest: u32, found: u8) -> Bool {
  are_true_of(scene, scene.star(rank), found)
    and (is_place_of_nearest(scene, rank, nearest) or not is_sure(found))
}

proof fn band_is_screened(screener: Screener, three_rows: ThreeRows, scene: Scene, band: Band) {
  require scene.is_valid(),
    are_rows_around(three_rows, scene, band),
    identical(three_rows.limits, Limits.new(scene.bands(), band))
  require every rank in 0..scene.size() {
    if scene.band(rank) == band {
      three_rows.is_screened(
        entry_of(scene, rank),
        screener.nearest_for(scene, rank),
        screener.findings_for(scene, rank),
      )
    }
  }

  claim screener.has_findings(scene, band) and screener.has_nearest(scene, band)

  prove every rank in 0..scene.size() {
    if scene.band(rank) == band {
      is_outcome_true(
        scene,
        rank,
        screener.nearest_for(scene, rank),
        screener.findings_for(scene, rank),
      )
    }
  } by {
    entry = entry_of(scene, rank)
    unfold three_rows.is_screened(
      entry,
      screener.nearest_for(scene, rank),
      screener.findings_for(scene, rank),
    )
    prove every least: Least {
      if three_rows.has_least(entry, least) {
        is_outcome_true(
          scene,
          rank,
          least.place(entry, three_rows.limits),
          least.findings(three_rows.limits),
        )
      }
    } by {
      star_is_screened(three_rows, scene, band, rank, least)
    }
  }
}

proof fn one_slot_is_written(before: Screener, screener: Screener, scene: Scene, band: Int) {
  spec other = (band - 1 - screener.first_band).floor_mod(2)

  require scene.is_valid(),
    screener.first_band == before.first_band,
    screener.nearest[other] == before.nearest[other]
  require every place: Int {
    scene.slot_start(band) <= place < scene.slot_end(band)
      or screener.findings.get(place) == before.findings.get(place)
  }

  claim screener.keeps_earlier_bands(before, scene, band)

  prove every rank in 0..scene.size() {
    if band - 2 <= scene.band(rank) < band {
      screener.findings_for(scene, rank) == before.findings_for(scene, rank)
    }
  } by {
    scenes.slots_are_apart(scene, rank, band)
  }
}
