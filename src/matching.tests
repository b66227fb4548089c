import file_details
import io
import random
import system { FakeDisk, FakeEnv, FakeStdout, FileTime }
import ./all_pairs { plain_listing, plain_picks }
import ./fixtures { Few, open_catalogs, save_catalogs, save_sources, save_stars, sizes_of }
import ./hard_skies { any_criteria, pairs_at_hard_places }
import ./made_up { scatter }
import ./magnitudes { Source }
import ./sky { Catalog, Star, arcsecond, degree, full_turn, half_turn, quarter_turn, separation }

with Fs, Disk, FileInfo, FileControl = FakeDisk.new(), Env = FakeEnv.new()
with Stdout, Console = FakeStdout.new()

const radius = 20 * arcsecond

// Several parts for each catalog, and several tiles. The first has more than one batch of lines.
const small = Sizes {
  min_part_bytes: 1500,
  block_stars: 64,
  max_tile_stars: 140,
  chunk_bytes: 1000,
  waiting_chunks: 0,
}

// Saves two catalogs, and returns the list for them.
fn save_small_sky() -> Text {
  var rng = random.new(1)
  stars = List.filled_by(200, id => Star {
    catalog: if id < 100 { :a } else { :b },
    id,
    ra: rng.below(60) * 30 * arcsecond,
    dec: max(rng.below(12) - 8, 0) * degree + rng.below(40 * arcsecond),
  })

  save_stars(stars)
  plain_listing(stars, radius)
}

test "the list is the same in whatever order the cores run" {
  set_time_limit(120s)
  expected = save_small_sky()
  sizes = Sizes { ..small, waiting_chunks: each(0, 1) }
  simulate(only: [], () => print_matches(open_catalogs(), Bands { radius }, sizes))
  expect Stdout.out == expected.bytes
}

test "if one core fails, the others stop, and the list isn't passed off as complete" {
  set_time_limit(120s)
  expected = save_small_sky()
  is_complete = simulate(except: [:crash, :power_loss], () => {
    print_matches(open_catalogs(), Bands { radius }, small) catch io.Error(_) { return false }
    true
  })

  expect if is_complete {
    Stdout.out == expected.bytes
  } else {
    expected.bytes.starts_with(Stdout.out)
  }
}

const two_stars = "id,ra,dec\n7,10,20\n8,10,20.0001\n"

fn write_in_place(path: Path, text: Str, nanos_later: Int) {
  file = io.open_to_write(path)
  file.resize(0)
  file.add(text)
  time = FileTime.from_nanos(1_700_000_000_500_000_500 + nanos_later)
  file_details.set_times(path, time, time)
}

test "there's no list if either catalog changes just its size, or just its time, up or down" {
  io.make_folders(io.temp_folder())
  write_in_place("a", two_stars, 0)
  write_in_place("b", two_stars, 0)
  inputs = open_catalogs()

  // The third change leaves a bad line, which mustn't be what's reported.
  moved = two_stars.replace("20.0001", "21.0001")
  changes: List<(Text, Int)> = [
    ("id,ra,dec\n7,10,20\n", 0),
    (two_stars + "\n", 0),
    ("id,ra,dec\n7,10,20\n8,1", 0),
    (two_stars.trim(), 0),
    (moved, -1),
    (moved, 1),
    (moved, -1_000_000_000),
    (moved, 1_000_000_000),
  ]

  (text, nanos_later) = changes[each(0..changes.size)]
  write_in_place(if each(true, false) { "a" } else { "b" }, text, nanos_later)
  sizes = Sizes { min_part_bytes: each(10, 100) }
  expect print_matches(inputs, Bands { radius }, sizes) fails io.Error { reason: :changed, .. }
  criteria = Criteria { radius, clear: radius }
  expect print_picks(inputs, criteria, sizes) fails io.Error { reason: :changed, .. }
  expect Stdout.out.is_empty()
}

test "wherever inside a line either catalog is cut, that line is refused" (seed: Int, few: Few) {
  var rng = random.new(seed)
  (column, magnitude) = rng.choice([("", ""), (",mag", ",12.25"), (",mag", ",")]) else never
  forms: List<Text> = ["", "  ", "8, 10, 2e1{magnitude}", "7,120.500000,-20.250000{magnitude}"]
  ending = rng.choice(["\n", "\r\n"]) else never
  var whole = "{rng.choice(["", "\u{feff}"]) else never}id,ra,dec{column}{ending}"
  for _ in 0..rng.below(300) >> rng.below(9) { whole.add("{rng.choice(forms) else never}{ending}") }

  var cut = whole.bytes[..rng.between(1, whole.size)]
  while cut.ends_with("\n") { cut = cut[..cut.size - 1] }
  catalog = rng.choice(Catalog.all) else never
  if catalog is :a { save_catalogs(cut, whole) } else { save_catalogs(whole, cut) }

  inputs = open_catalogs()
  field = rng.choice([fields.whole_sky, Field { ra: 0, dec: 0, radius }]) else never
  (if rng.chance(0.5) {
    print_matches(inputs, Bands { radius }, sizes_of(few), field)
  } else {
    print_picks(inputs, Criteria { radius, clear: radius }, sizes_of(few), field)
  }) catch catalogs.BadLine(bad) {
    expect (bad.catalog, bad.number) == (catalog, cut.count(byte => byte == '\n') + 1)
    expect "{bad.problem.message}".contains("cut short") and Stdout.out.is_empty()
    return
  }

  panic("the cut catalog was accepted")
}

// Tries both commands. The plain version matches the whole sky, and then keeps the field's lines.
fn expect_field_of_all_pairs(sources: [Source], criteria: Criteria, field: Field, sizes: Sizes) {
  save_sources(sources)
  inputs = open_catalogs()
  before = Stdout.out.size
  print_matches(inputs, Bands { radius: criteria.radius }, sizes, field)
  print_picks(inputs, criteria, sizes, field)

  stars = sources.map(source => source.star).sorted_by(star => Int(star.catalog))
  expect Stdout.out[before..].utf8()
    == plain_listing(stars, criteria.radius, field) + plain_picks(sources, criteria, field)
}

test "any field has the lines that all pairs give" (
  sources: List<Source>,
  criteria: Criteria,
  field: Field,
  few: Few,
) {
  expect_field_of_all_pairs(sources, criteria, field, sizes_of(few))
}

test "so does one whose edge is at a star, by a pole, by zero or far away" (seed: Int, few: Few) {
  var rng = random.new(seed)
  criteria = any_criteria(edit rng)
  sources = pairs_at_hard_places(edit rng, criteria)
  star = (rng.choice(sources) else never).star
  spread = rng.choice([0, criteria.radius, criteria.clear, degree, quarter_turn]) else never
  (ra, dec) = scatter(edit rng, star.ra, star.dec, spread)
  within = max(separation(star, Star { ..star, ra, dec }) - rng.below(2), 0)
  expect_field_of_all_pairs(sources, criteria, Field { ra, dec, radius: within }, sizes_of(few))
}

// The first star is on the field's edge. Its counterpart is outside, and the third is beyond that.
test "a star outside the field counts to the microarcsecond, across zero or a pole" (seed: Int) {
  var rng = random.new(seed)
  arc = 1 + (rng.below(40 * arcsecond) >> rng.below(12))
  criteria = Criteria { radius: arc, clear: arc * rng.between(1, 2) }
  within = rng.below(degree) >> rng.below(40)
  (start, way) = (-rng.below(within + 3 * arc), rng.below(3))
  catalogs: [Catalog; 3] = [:a, :b, rng.choice(Catalog.all) else never]
  for beyond in 0..=1 {
    places = [0, within, within + arc, within + arc + criteria.clear + beyond].map(step => {
      offset = start + step
      match way {
        0 => (offset.floor_mod(full_turn), 0)
        1 => (degree, offset)
        else => (if offset < 0 { half_turn } else { 0 }, quarter_turn - offset.abs())
      }
    })

    field = Field { ra: places[0].0, dec: places[0].1, radius: within }
    sources = List.filled_by(3, id => Source {
      star: Star { catalog: catalogs[id], id, ra: places[id + 1].0, dec: places[id + 1].1 },
      magnitude: none,
    })

    expect plain_picks(sources, criteria, field).lines().size == 1 + beyond
    expect_field_of_all_pairs(sources, criteria, field, sizes_of(1))
  }
}

// The tile is walked as it is, or as a clump in memory or on the disk.
test "a field's edge may run through a clump, even at a pole" (seed: Int) {
  var rng = random.new(seed)
  dec = rng.choice([0, quarter_turn - 4]) else never
  sources = List.filled_by(40, id => Source {
    star: Star {
      catalog: Catalog.all[id % 2],
      id,
      ra: rng.choice([0, full_turn - 2]) else never,
      dec: dec + 2 * rng.below(3),
    },
    magnitude: none,
  })

  field = Field { ra: 0, dec, radius: rng.below(5) }
  for sizes in [Sizes {}, Sizes { max_repeats: 0 }, Sizes { max_tile_stars: 24 }] {
    expect_field_of_all_pairs(sources, Criteria { radius: 2, clear: 2 }, field, sizes)
  }
}

test "rows at a few placeholders need at most five times their records on disk" (seed: Int) {
  var rng = random.new(seed)
  criteria = any_criteria(edit rng)
  var sources = pairs_at_hard_places(edit rng, criteria)
  sources.truncate(16)
  first = sources[0].star
  placeholders = List.filled_by(rng.between(1, 3), turns => {
    Star { ..first, ra: (first.ra + turns * quarter_turn) % full_turn }
  })

  for id in 0..120 {
    star = Star { ..rng.choice(placeholders) else never, id }
    sources.push(Source { star, magnitude: rng.between(8000, 30_000) })
  }

  rng.shuffle(edit sources)
  save_sources(sources)
  inputs = open_catalogs()
  sizes = Sizes { block_stars: 7, max_tile_stars: rng.between(4, 100) }

  Fs.free_bytes = 5 * 20 * sources.size
  print_matches(inputs, criteria.bands(), sizes)
  Fs.free_bytes = 5 * 22 * sources.size
  print_picks(inputs, criteria, sizes)

  stars = sources.map(source => source.star).sorted_by(star => Int(star.catalog))
  expect Stdout.out.utf8() == plain_listing(stars, criteria.clear) + plain_picks(sources, criteria)
}
