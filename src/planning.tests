import io
import system { FakeDisk, FakeEnv }
import ./sky { arcsecond }

with Fs, Disk, FileInfo, FileControl = FakeDisk.new(), Env = FakeEnv.new()

// Returns the tiles' southern edges, in degrees.
fn edges_for(text: Str) -> List<Int> {
  io.save("catalog", text)
  layout = plan_tiles(
    [catalogs.open(:a, "catalog")],
    Bands { radius: arcsecond },
    Sizes { tile_stars: 30_000 },
  )
  layout.tiles.map(tile => tile.south / 60 - 90)
}

test "a small catalog is one tile" { expect edges_for(each("", "id,ra,dec\n1,2,3\n")) == [-90] }

test "tiles are thinner where a sorted catalog has more stars" {
  (decs, ending) = ([-80, 0, 10, 11], each("    ", ",8.5"))
  text =
    decs.map(dec => "1,0.0,{dec.zero_pad(3)}.0{ending}\n".repeat(bytes_per_probe / 16)).join("")
  expect edges_for(text) == [-90, 10, 11]
}
