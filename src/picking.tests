import io
import random
import system { FakeDisk, FakeEnv, FakeStdout }
import ./all_pairs { pick_all_pairs, plain_picks }
import ./fixtures { Few, open_catalogs, save_sources, sizes_of }
import ./hard_skies { any_criteria, pairs_at_hard_places }
import ./matching
import ./sizes { Sizes }
import ./sky { Catalog, arcsecond, half_turn, quarter_turn }

with Fs, Disk, FileInfo, FileControl = FakeDisk.new(), Env = FakeEnv.new()
with Stdout, Console = FakeStdout.new()

fn expect_same_as_all_pairs(sources: [Source], criteria: Criteria, sizes: Sizes) {
  save_sources(sources)
  before = Stdout.out.size
  matching.print_picks(open_catalogs(), criteria, sizes)
  expect Stdout.out[before..].utf8() == plain_picks(sources, criteria)
}

test "any stars are picked as all pairs are" (sources: List<Source>, criteria: Criteria, few: Few) {
  expect_same_as_all_pairs(sources, criteria, sizes_of(few))
}

test "pairs at the poles, across zero and across bands are picked as all pairs are" (
  seed: Int,
  few: Few,
) {
  var rng = random.new(seed)
  criteria = any_criteria(edit rng)
  sources = pairs_at_hard_places(edit rng, criteria)
  for sizes in [Sizes {}, sizes_of(few)] { expect_same_as_all_pairs(sources, criteria, sizes) }
}

// Every tile is split. The A star is just inside an edge, and the neighbor is beyond the B star.
test "a neighbor counts to the microarcsecond, across a band, a column, zero or a pole" (
  seed: Int,
) {
  var rng = random.new(seed)
  radius = rng.below(40 * arcsecond) >> rng.below(12)
  criteria = Criteria { radius, clear: radius + (rng.below(90 * arcsecond) >> rng.below(40)) }
  bands = criteria.bands()
  band_edge = bands.south_edge(rng.between(2, bands.count() - 3))
  column_edge = rng.choice([0, rng.below(4096) * (full_turn / 4096)]) else never
  (start, direction) = rng.choice([(-1, 1), (0, -1)]) else never
  catalogs: [Catalog; 3] = [:a, :b, rng.choice(Catalog.all) else never]
  way = rng.below(3)
  for beyond in 0..=1 {
    sources = List.filled_by(3, id => {
      offset = start + direction * [0, radius, radius + criteria.clear + beyond][id]
      (ra, dec) = match way {
        0 => ((column_edge + offset).floor_mod(full_turn), 0)
        1 => (column_edge, band_edge + offset)
        else => (if offset < 0 { half_turn } else { 0 }, direction * (quarter_turn - offset.abs()))
      }

      Source { star: Star { catalog: catalogs[id], id, ra, dec }, magnitude: none }
    })

    expect pick_all_pairs(sources, criteria).size == beyond
    expect_same_as_all_pairs(sources, criteria, sizes_of(1))
  }
}

test "one confusing row among harmless repeats spoils a pair, wherever its line is" {
  (dec, catalog) = (each(0, quarter_turn), each(Catalog.all))
  criteria = Criteria { radius: arcsecond, clear: 30 * arcsecond, contrast: 5000 }
  pair = Catalog.all.map(own => Source {
    star: Star { catalog: own, id: 9, ra: 0, dec: dec - 10 * arcsecond },
    magnitude: 8000,
  })

  var repeats = List.filled_by(6, id => Source {
    star: Star { catalog, id, ra: if dec == 0 { 0 } else { id * half_turn / 3 }, dec },
    magnitude: 13_005 - id,
  })

  expect pick_all_pairs(pair + repeats, criteria).size == 1
  expect_same_as_all_pairs(pair + repeats, criteria, Sizes {})

  repeats[each(0..6)].magnitude = if each(true, false) { 12_999 } else { none }
  expect pick_all_pairs(pair + repeats, criteria).is_empty()
  expect_same_as_all_pairs(pair + repeats, criteria, Sizes {})
}

test "pairs of a band at one right ascension are in the order of A's lines" (seed: Int, few: Few) {
  var sources = List.filled_by(60, id => Source {
    star: Star { catalog: Catalog.all[id % 2], id, ra: half_turn, dec: min(id / 2, 25) * 9 },
    magnitude: id,
  })

  var rng = random.new(seed)
  rng.shuffle(edit sources)
  criteria = Criteria { radius: 1, clear: 8 }
  expect pick_all_pairs(sources, criteria).size == 25
  expect_same_as_all_pairs(sources, criteria, sizes_of(few))
}

type Step = Int where 0 <= it <= 3

// With so few positions, ids and magnitudes, many lines are the same in every field.
test "stars at the same position are picked as all pairs are" (
  rows: List<(Catalog, Step, Step, Step?)>,
  contrast: Step,
  few: Few,
) {
  sources = rows.map(((catalog, east, north, magnitude)) => Source {
    star: Star { catalog, id: 0, ra: 2 * east, dec: north },
    magnitude: if magnitude is some(known) { known } else { none },
  })

  expect_same_as_all_pairs(sources, Criteria { radius: 1, clear: 3, contrast }, sizes_of(few))
}

test "whatever the cores' order and the disk's faults, picks that pass for complete are" {
  set_time_limit(120s)
  var rng = random.new(1)
  criteria = Criteria { radius: 600 * arcsecond, clear: 3600 * arcsecond, contrast: 0 }
  sources = pairs_at_hard_places(edit rng, criteria)
  expected = plain_picks(sources, criteria)
  expect expected.lines().size > 4
  save_sources(sources)

  sizes = Sizes { min_part_bytes: 700, max_tile_stars: 24, chunk_bytes: 100, waiting_chunks: 0 }
  is_complete = simulate(except: [:crash, :power_loss], () => {
    matching.print_picks(open_catalogs(), criteria, sizes) catch io.Error(_) { return false }
    true
  })

  expect if is_complete {
    Stdout.out == expected.bytes
  } else {
    expected.bytes.starts_with(Stdout.out)
  }
}
