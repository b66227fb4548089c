import file_details
import io
import random
import system { FakeDisk, FakeEnv, FakeStdout, FileTime }
import ./all_pairs { catalog_text, plain_listing }
import ./sky { Star, arcsecond, degree }

with Fs, Disk, FileInfo, FileControl = FakeDisk.new(), Env = FakeEnv.new()
with Stdout, Console = FakeStdout.new()

const radius = 20 * arcsecond

// Several parts for each catalog, and several tiles. The first has more than one batch of lines.
const small = Sizes {
  min_part_bytes: 1500,
  block_stars: 64,
  max_tile_stars: 140,
  chunk_bytes: 1000,
  waiting_chunks: 0,
}

// Saves two catalogs, and returns the list for them.
fn save_catalogs() -> Text {
  var rng = random.new(1)
  stars = List.filled_by(200, id => Star {
    catalog: if id < 100 { :a } else { :b },
    id,
    ra: rng.below(60) * 30 * arcsecond,
    dec: max(rng.below(12) - 8, 0) * degree + rng.below(40 * arcsecond),
  })

  io.make_folders(io.temp_folder())
  io.save("a", catalog_text(stars, :a))
  io.save("b", catalog_text(stars, :b))
  plain_listing(stars, radius)
}

fn print_saved(sizes: Sizes) {
  print_matches([catalogs.open(:a, "a"), catalogs.open(:b, "b")], Bands { radius }, sizes)
}

test "the list is the same in whatever order the cores run" {
  set_time_limit(120s)
  expected = save_catalogs()
  sizes = Sizes { ..small, waiting_chunks: each(0, 1) }
  simulate(only: [], () => print_saved(sizes))
  expect Stdout.out == expected.bytes
}

test "if one core fails, the others stop, and the list isn't passed off as complete" {
  set_time_limit(120s)
  expected = save_catalogs()
  is_complete = simulate(except: [:crash, :power_loss], () => {
    print_saved(small) catch io.Error(_) { return false }
    true
  })

  expect if is_complete {
    Stdout.out == expected.bytes
  } else {
    expected.bytes.starts_with(Stdout.out)
  }
}

const two_stars = "id,ra,dec\n7,10,20\n8,10,20.0001\n"

fn write_in_place(path: Path, text: Str, nanos_later: Int) {
  file = io.open_to_write(path)
  file.resize(0)
  file.add(text)
  time = FileTime.from_nanos(1_700_000_000_500_000_500 + nanos_later)
  file_details.set_times(path, time, time)
}

test "there's no list if either catalog changes just its size, or just its time, up or down" {
  io.make_folders(io.temp_folder())
  write_in_place("a", two_stars, 0)
  write_in_place("b", two_stars, 0)
  inputs = [catalogs.open(:a, "a"), catalogs.open(:b, "b")]

  // The third change leaves a bad line, which mustn't be what's reported.
  moved = two_stars.replace("20.0001", "21.0001")
  changes: List<(Text, Int)> = [
    ("id,ra,dec\n7,10,20\n", 0),
    (two_stars + "\n", 0),
    ("id,ra,dec\n7,10,20\n8,1", 0),
    (two_stars.trim(), 0),
    (moved, -1),
    (moved, 1),
    (moved, -1_000_000_000),
    (moved, 1_000_000_000),
  ]

  (text, nanos_later) = changes[each(0..changes.size)]
  write_in_place(if each(true, false) { "a" } else { "b" }, text, nanos_later)
  sizes = Sizes { min_part_bytes: each(10, 100) }
  expect print_matches(inputs, Bands { radius }, sizes) fails io.Error { reason: :changed, .. }
  criteria = Criteria { radius, clear: radius }
  expect print_picks(inputs, criteria, sizes) fails io.Error { reason: :changed, .. }
  expect Stdout.out.is_empty()
}
