// Helpers that several modules' tests share.
import io
import ./all_pairs { catalog_text, catalog_with_magnitudes }
import ./bands { Bands }
import ./catalogs { Input }
import ./magnitudes { Source }
import ./sizes { Sizes }
import ./sky { Star }
import ./records { Record, record_size }
import ./spills { Pile, Spill }
import ./tiles { Layout, Slices }

pub type Few = Int where 1 <= it <= 5

// With the smallest of these, every tile is split as far as it can be.
pub fn sizes_of(few: Few) -> Sizes {
  Sizes {
    min_part_bytes: 200 * few,
    batch_bytes: 150 * few,
    piles: 8,
    block_stars: few,
    write_bytes: 64,
    tile_stars: 4 * few,
    max_tile_stars: few * few * few,
    max_rereads: (few - 1) * (few - 1),
    max_keyed_stars: 8 * few,
    chunk_bytes: 100 * few,
    waiting_chunks: few - 1,
  }
}

// Saves the two catalogs that `open_catalogs` opens, and makes a folder to spill them to.
pub fn save_catalogs(a: [u8], b: [u8]) {
  io.make_folders(io.temp_folder())
  io.save("a", a)
  io.save("b", b)
}

pub fn save_stars(stars: [Star]) {
  save_catalogs(catalog_text(stars, :a), catalog_text(stars, :b))
}

pub fn save_sources(sources: [Source]) {
  save_catalogs(catalog_with_magnitudes(sources, :a), catalog_with_magnitudes(sources, :b))
}

pub fn open_catalogs() -> [Input; 2] { [catalogs.open(:a, "a"), catalogs.open(:b, "b")] }

pub fn one_tile(bands: Bands) -> Layout {
  slices = Slices.new(tiles.whole_sky(bands), bands)
  Layout.new(slices, List.filled(slices.count, 0), 0)
}

// Spills the stars in several jobs. The sky starts as one tile, so there's just one pile.
pub fn spill_whole_sky(stars: [Star], bands: Bands, sizes: Sizes) -> (Spill, List<Pile>) {
  io.make_folders(io.temp_folder())
  layout = one_tile(bands)
  batches = stars.chunks(7).map(batch => batch.list())

  var spill = Spill.new(sizes)
  files = spill.add_files(batches.size)
  runs = spill.run_jobs(
    files,
    batches.size,
    _ => false,
    (job, edit spiller, file) => {
      spiller.start(layout.tiles.size)
      for star in batches[job] {
        spiller.add(0, Record.of(star), magnitudes.unknown)
        spiller.write_some(file)
      }

      job
    },
  )

  (spill, spills.gather(layout.tiles, runs.map(((_, run)) => run)))
}

pub fn stars_in(spill: Spill, pile: Pile) -> List<Star> {
  var bytes = List.filled(pile.count * record_size, u8(0))
  spill.read(pile, edit bytes)
  List.filled_by(pile.count, index => records.at(bytes, index).star())
}

pub fn sources_in(spill: Spill, pile: Pile) -> List<Source> {
  var sources = List<Source>()
  spill.each_source(pile, source => sources.push(source))
  sources
}
