import io
import random
import system { FakeDisk, FakeEnv, FakeStdout }
import ./all_pairs { catalog_text, plain_listing }
import ./sky { Star, arcsecond, degree }

with Fs, Disk, FileInfo, FileControl = FakeDisk.new(), Env = FakeEnv.new()
with Stdout, Console = FakeStdout.new()

const radius = 20 * arcsecond

// Several parts for each catalog, and several tiles. The first has more than one batch of lines.
const small = Sizes {
  min_part_bytes: 1500,
  block_stars: 64,
  max_tile_stars: 140,
  chunk_bytes: 1000,
  waiting_chunks: 0,
}

// Saves two catalogs, and returns the list for them.
fn save_catalogs() -> Text {
  var rng = random.new(1)
  stars = List.filled_by(200, id => Star {
    catalog: if id < 100 { :a } else { :b },
    id,
    ra: rng.below(60) * 30 * arcsecond,
    dec: max(rng.below(12) - 8, 0) * degree + rng.below(40 * arcsecond),
  })

  io.make_folders(io.temp_folder())
  io.save("a", catalog_text(stars, :a))
  io.save("b", catalog_text(stars, :b))
  plain_listing(stars, radius)
}

fn print_saved(sizes: Sizes) {
  print_matches([catalogs.open(:a, "a"), catalogs.open(:b, "b")], Bands { radius }, sizes)
}

test "the list is the same in whatever order the cores run" {
  set_time_limit(120s)
  expected = save_catalogs()
  sizes = Sizes { ..small, waiting_chunks: each(0, 1) }
  simulate(only: [], () => print_saved(sizes))
  expect Stdout.out == expected.bytes
}

test "if one core fails, the others stop, and the list isn't passed off as complete" {
  set_time_limit(120s)
  expected = save_catalogs()
  is_complete = simulate(except: [:crash, :power_loss], () => {
    print_saved(small) catch io.Error(_) { return false }
    true
  })

  expect if is_complete {
    Stdout.out == expected.bytes
  } else {
    expected.bytes.starts_with(Stdout.out)
  }
}
