import random
import system { FakeDisk, FakeEnv }
import tasks
import ./bands { Bands }
import ./fixtures { Few, one_tile, stars_in }
import ./sky { arcsecond }
import ./spills { Pile }
import ./tiles { Slices }

with Fs, Disk, FileInfo, FileControl = FakeDisk.new(), Env = FakeEnv.new()

fn star(id: Int, ra: Int, dec: Int) -> Star { Star { catalog: :b, id, ra, dec } }

test "angles are rounded to a microarcsecond, and 360 degrees is 0" {
  expect parse_star("7,10.5,-0.25", :b) == star(7, 37_800 * arcsecond, -900 * arcsecond)
  expect parse_star(" 7 , 1e-8 , +90\r", :b) == star(7, 36, quarter_turn)
  expect parse_star("0,0.0000000002,-0.0000000001", :b) == star(0, 1, 0)
  expect parse_star("0,360,-90", :b) == star(0, 0, -quarter_turn)
  expect parse_star("9223372036854775807,359.99999999999999,0", :b) == star(Int.max_value(), 0, 0)
}

test "a line that isn't a star is refused" {
  expect parse_star(each("1", "1,2", "1,2,3,", "1,2,5,3,5"), :a) fails :bad_field_count
  expect parse_star(each(",2,3", "-1,2,3", "Vega,2,3", "9223372036854775808,2,3"), :a) fails :bad_id
  expect parse_star(
    each("1,,3", "1,-0.1,3", "1,360.001,3", "1,NaN,3", "1,1e999,3"),
    :a,
  ) fails :bad_ra
  expect parse_star(each("1,2,", "1,2,90.001", "1,2,-91", "1,2,inf", "1,2,3x"), :a) fails :bad_dec
}

// Returns the catalog's ids, in order.
fn ids_in(text: Str, batch_bytes: Int = 100, part_bytes: Int = 100) -> List<Int> {
  io.make_folders(io.temp_folder())
  io.save("catalog", text)
  spilled_ids(open(:a, "catalog"), Sizes { batch_bytes, min_part_bytes: part_bytes })
}

fn spilled_ids(input: Input, sizes: Sizes) -> List<Int> {
  layout = one_tile(Bands { radius: half_turn })
  var spill = Spill.new(sizes)
  runs = spill_stars(edit spill, input, layout, sizes)
  stars_in(spill, spills.gather(layout.tiles, runs)[0]).map(found => found.id)
}

test "every star is read once, wherever the batches and the parts end" {
  text = "\u{feff}ID, RA, Dec\r\n1,1,0\r\n\r\n2,2.000000000000,0\n  \n3,3,0\n"
  size = each(1..60)
  expect ids_in(text, batch_bytes: size) == [1, 2, 3]
  expect ids_in(text, part_bytes: size) == [1, 2, 3]
}

// Returns stars at the edge south of a band, and at one and two radii from it on both sides. Each
// has others a microarcsecond away, so that no rounding can leave them all on the right side.
fn around_edge(bands: Bands, band: Int) -> List<Star> {
  var stars = List<Star>()
  for steps in -2..=2 {
    for nudge in -2..=1 {
      dec = bands.south_edge(band) + steps * bands.radius + nudge
      if dec.abs() <= quarter_turn {
        stars.push(Star { catalog: :a, id: stars.size + 1, ra: 0, dec })
      }
    }
  }

  stars
}

// A pile of whole bands has each star that's within two separations of them, and none twice.
fn expect_all_in_reach(spill: Spill, pile: Pile, bands: Bands, stars: [Star]) {
  held = stars_in(spill, pile)
  south = bands.south_edge(pile.tile.south)
  north = bands.south_edge(pile.tile.north) + bands.height() - 1
  for found in stars {
    copies = held.count(other => other == found)
    gap = max(south - found.dec, found.dec - north)
    expect copies == 1 or (copies == 0 and gap > 2 * bands.radius + 1)
  }
}

// The quick reader takes the first two forms, except near the end of a batch.
fn line_for(found: Star, form: Few) -> Text {
  dec = (F64(found.dec) / F64(degree)).to_fixed(12)
  match form {
    1 => "{found.id},0.0,{dec}\n"
    2 => "{found.id},0.0,{dec}\r\n"
    3 => "{found.id}, 0.0, {dec}\n"
    4 => "0{found.id},0.0,{dec}\n"
    else => "{found.id},360,{dec}e0\n"
  }
}

test "a star is spilled to each tile in its reach, however its line is written" (
  seed: Int,
  form: Few,
) {
  var rng = random.new(seed)
  bands = Bands { radius: rng.below(degree) >> rng.below(20) }
  edge = rng.between(1, bands.count() - 1)
  slices = Slices.new(tiles.whole_sky(bands), bands)
  layout =
    Layout.new(slices, List.filled_by(slices.count, band => Int(band == 0 or band == edge)), 1)
  expect layout.tiles.map(tile => tile.south) == [0, edge]

  stars = around_edge(bands, edge)
  io.make_folders(io.temp_folder())
  var lines = stars.map(found => line_for(found, form)), spill = Spill.new(Sizes {})
  rng.shuffle(edit lines)
  io.save("catalog", "id,ra,dec\n" + lines.join(""))
  runs = spill_stars(edit spill, open(:a, "catalog"), layout, Sizes {})
  for pile in spills.gather(layout.tiles, runs) { expect_all_in_reach(spill, pile, bands, stars) }
}

test "just the wanted stars are spilled, however their lines are written" (form: Few) {
  bands = Bands { radius: arcsecond }
  stars = around_edge(bands, bands.count() / 2)
  io.make_folders(io.temp_folder())
  io.save("catalog", "id,ra,dec\n" + stars.map(found => line_for(found, form)).join(""))
  var spill = Spill.new(Sizes {})
  wanted = Field { ra: 0, dec: 0, radius: arcsecond }
  runs = spill_stars(edit spill, open(:a, "catalog"), one_tile(bands), Sizes {}, wanted)
  expect stars_in(spill, spills.gather(one_tile(bands).tiles, runs)[0])
    == stars.filter(found => found.dec.abs() <= arcsecond)
}

test "the first bad line is the one that's reported" {
  text = "id,ra,dec\n1,1,0\n\n2,2,0\n3,3,99\n4,4,0\nx,5,0\n"
  size = each(1..45)
  expect ids_in(text, batch_bytes: size) fails BadLine { number: 5, problem: :bad_dec, .. }
  expect ids_in(text, part_bytes: size) fails BadLine { number: 5, problem: :bad_dec, .. }
}

// These lines are long and many enough for the quick reader, which takes a batch at a time.
test "a bad number in a line of the usual shape is reported, wherever it is in a batch" {
  (good, before) = ("7,120.500000,-20.250000\n", each(0, 1, 127, 128, 129))
  (line, problem) = each(
    ("1,360.5,3.0", Problem.bad_ra),
    ("1,2.0,-90.5", Problem.bad_dec),
    ("9223372036854775808,2.0,3.0", Problem.bad_id),
  )

  text = "id,ra,dec\n{good.repeat(before)}{line}\n{good.repeat(10)}"
  _ = ids_in(text, batch_bytes: 1 << 16, part_bytes: 1 << 16) catch BadLine(bad) {
    expect bad == BadLine { catalog: :a, number: before + 2, problem }
    return
  }

  panic("the bad line was accepted")
}

test "a line may have 65536 bytes before its line feed, wherever the batches and the parts end" {
  (size, rest) = (each(1000, max_line_bytes, 4 * max_line_bytes), each("", "\n3,3,0\n"))
  longest = "id,ra,dec\n1,1,0\n{"2,2,0.".pad_end(65_536, '0')}"
  if rest == "" {
    expect ids_in(longest + "\n", size, 10 * size) == [1, 2]
    expect ids_in(longest, size, 10 * size) fails BadLine { number: 3, problem: :cut_short, .. }
  } else {
    expect ids_in(longest + rest, size, 10 * size) == [1, 2, 3]
  }

  text = "{longest}{"0".repeat(each(1, 200_000))}{rest}"
  expect ids_in(text, size, 10 * size) fails BadLine { number: 3, problem: :too_long, .. }
}

test "a catalog that grows or shrinks is refused, however many parts it's read in" {
  text = "id,ra,dec\n1,1,0\n2,2,0\n3,3,0\n"
  sizes = Sizes { min_part_bytes: each(1..text.size) }
  io.make_folders(io.temp_folder())
  io.save("catalog", text)
  input = open(:a, "catalog")
  writer = io.open_to_write("catalog")

  writer.add("4,4,0\n")
  expect spilled_ids(input, sizes) fails io.Error { reason: :changed, .. }
  writer.resize(text.size - 6)
  expect spilled_ids(input, sizes) fails io.Error { reason: :changed, .. }
}

// The second catalog is open for as long as it takes to read the first.
test "a catalog that's cut short or written again after it's opened is refused" {
  io.make_folders(io.temp_folder())
  io.save("catalog", "id,ra,dec\n1,1,0\n2,2,0.25\n")
  input = open(:a, "catalog")
  writer = io.open_to_write("catalog")

  writer.resize(0)
  writer.add(each("id,ra,dec\n1,1,0\n2,2,0.2", "id,ra,dec\n3,3,0\n4,4,0.255\n5,5,0\n"))
  expect spilled_ids(input, Sizes { min_part_bytes: each(100, 10) }) fails io.Error {
    reason: :changed,
    ..,
  }
}

test "a file that was empty when it was opened isn't taken for a pipe" {
  io.make_folders(io.temp_folder())
  io.save("catalog", "")
  input = open(:b, "catalog")
  io.open_to_write("catalog").add("id,ra,dec\n1,1,0\n")
  expect spilled_ids(input, Sizes {}) fails io.Error { reason: :changed, .. }
}

fn catalog_of(ids: [u8]) -> Text { "id,ra,dec\n" + ids.map(id => "{id},1,0\n").join("") }

// The writer takes its turns at any point of the reading.
test "however a catalog is written over, it's read as it was opened or not at all" (
  ids: List<u8>,
  new_ids: List<u8>,
  few: Few,
) {
  io.make_folders(io.temp_folder())
  io.save("catalog", catalog_of(ids))
  (input, writer) = (open(:a, "catalog"), io.open_to_write("catalog"))
  sizes = Sizes { min_part_bytes: 10 * few * few, batch_bytes: 20 }
  text = catalog_of(each(new_ids, ids.reversed()))
  Fs.time += 1_000_000_000

  (found, _) = simulate(
    only: [],
    () => tasks.all(
      () => some(spilled_ids(input, sizes)) catch io.Error(_) { none },
      () => {
        writer.write_at(0, text)
        writer.resize(text.size)
      },
    ),
  )

  expect found is none or found == ids.map(id => Int(id))
}

test "a catalog needs its header, but no stars" {
  expect ids_in("id,ra,dec\n").is_empty()
  expect ids_in(each("", "1,2,3\n", "id,dec,ra\n1,2,3\n")) fails BadLine {
    number: 1,
    problem: :bad_header,
    ..,
  }
}

test "a magnitude is rounded to a thousandth, or is empty" {
  expect parse_line("7,0,0, -1.4605\r", :b, true) == (star(7, 0, 0), some(-1461))
  expect parse_line(each("7,0,0,", "7,0,0, \r"), :b, true).1 is none
}

test "a catalog may have magnitudes, wherever the batches and the parts end" {
  text = "\u{feff}ID, RA, Dec, Mag\r\n1,1,0,8\r\n\r\n2,2.000000000000,0,\n  \n3,3,0,-1.5\n"
  size = each(1..70)
  expect ids_in(text, batch_bytes: size) == [1, 2, 3]
  expect ids_in(text, part_bytes: size) == [1, 2, 3]
}

test "a bad or missing magnitude is reported, in any part and by either reader" {
  (good, before) = ("7,120.500000,-20.250000,8.5\n", each(0, 1, 127, 128, 129))
  (line, problem) = each(
    ("1,2.0,3.0,99.99", Problem.bad_magnitude),
    ("1,2,3,NaN", Problem.bad_magnitude),
    ("1,2.0,3.0", Problem.not_four_fields),
    ("1,2.0,3.0,8,", Problem.not_four_fields),
  )

  text = "id,ra,dec,mag\n{good.repeat(before)}{line}\n{good.repeat(10)}"
  _ = ids_in(text, batch_bytes: 1 << 16, part_bytes: each(500, 1 << 16)) catch BadLine(bad) {
    expect bad == BadLine { catalog: :a, number: before + 2, problem }
    return
  }

  panic("the bad line was accepted")
}
