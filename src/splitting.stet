// Spills a pile that's too large for memory again, into smaller tiles.
import io
import ./bands { Bands }
import ./records { record_size }
import ./sizes { Sizes }
import ./sky { quarter_turn }
import ./spills { Pile, Spill, Spiller }
import ./tiles { Layout, Slices, Tile }

// Returns piles that cover the same sky in the same order. Each fits in memory, unless its tile is
// only a window or two wide.
pub fn split_large(
  edit spill: Spill,
  take piles: List<Pile>,
  bands: Bands,
  sizes: Sizes,
) -> List<Pile> {
  loop {
    large = List.filled_by(piles.size, index => index).filter(index => {
      piles[index].count > sizes.max_tile_stars and Slices.new(piles[index].tile, bands).count > 1
    })

    if large.is_empty() { return piles }
    files = spill.add_files(large.size)
    splits = spill.run_jobs(
      files,
      large.size,
      _ => false,
      (job, edit spiller, file) => {
        split(spill, piles[large[job]], bands, sizes, edit spiller, file)
      },
    )

    for job, (tiles, run) in reverse splits {
      piles.replace_range(large[job], large[job] + 1, spills.gather(tiles, [run]))
    }
  }
}

fn split(
  spill: Spill,
  pile: Pile,
  bands: Bands,
  sizes: Sizes,
  edit spiller: Spiller,
  file: io.File,
) -> List<Tile> {
  slices = Slices.new(pile.tile, bands)
  var weights = List.filled(slices.count, 0)
  spill.each_block(pile, block => {
    for number in 0..block.size / record_size {
      record = records.at(block, number)
      weights[slices.index_of(Int(record.ra()), Int(record.height()) - quarter_turn)] += 1
    }
  })

  // The limit is less than the whole, so there's always a cut.
  layout = Layout.new(slices, weights, max(sizes.max_tile_stars / 2, pile.count / sizes.piles))
  spiller.start(layout)
  spill.each_block(pile, block => {
    for number in 0..block.size / record_size {
      record = records.at(block, number)
      layout.route(
        Int(record.ra()),
        Int(record.height()) - quarter_turn,
        index => spiller.add(index, record),
      )
    }

    spiller.write_some(file)
  })

  layout.tiles
}
