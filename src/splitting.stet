// Spills a pile that's too large for memory again, into smaller tiles.
import io
import ./bands { Band, Bands }
import ./sizes { Sizes }
import ./sky { Ra, quarter_turn }
import ./spills { Pile, Run, Spill, Spiller, tiles_of }
import ./tiles { Layout, Slices, count_owners }

// Returns piles that cover the same sky in the same order. Each fits in memory, unless its tile is
// only a window or two wide.
pub fn split_large(
  edit spill: Spill,
  take piles: List<Pile>,
  bands: Bands,
  sizes: Sizes,
) -> List<Pile> {
  claim if succeeds { have_same_owners(result, piles) }

  loop {
    large = List.filled_by(piles.size, index => index).filter(index => {
      piles[index].count > sizes.max_tile_stars and Slices.new(piles[index].tile, bands).count > 1
    })

    if large.is_empty() { return piles }
    files = spill.add_files(large.size)
    splits = spill.run_jobs(
      files,
      large.size,
      _ => false,
      (job, edit spiller, file) => {
        split(spill, piles[large[job]], bands, sizes, edit spiller, file)
      },
    )

    for job, (layout, run) in reverse splits {
      replace_by_pieces(edit piles, large[job], layout, run)
    }
  }
}

pub spec fn have_same_owners(piles: [Pile], others: [Pile]) -> Bool {
  every band: Band {
    every ra: Ra {
      count_owners(tiles_of(piles), band, ra) == count_owners(tiles_of(others), band, ra)
    }
  }
}

fn replace_by_pieces(edit piles: List<Pile>, index: Size, layout: Layout, run: Run) {
  // A proof can't follow a layout back from the core that made it, so this is checked as it runs.
  require piles[index].tile == layout.slices.tile
  claim have_same_owners(piles, old piles)

  spec before = tiles_of(piles)
  piles.replace_range(index, index + 1, spills.gather(layout.tiles, [run]))
  prove every band: Band {
    every ra: Ra {
      count_owners(tiles_of(piles), band, ra) == count_owners(before, band, ra)
    }
  } by {
    tiles.one_piece_owns_each_star(layout, band, ra)
  }
}

fn split(
  spill: Spill,
  pile: Pile,
  bands: Bands,
  sizes: Sizes,
  edit spiller: Spiller,
  file: io.File,
) -> Layout {
  slices = Slices.new(pile.tile, bands)
  var weights = List.filled(slices.count, 0)
  spill.each_block(pile, block => {
    spill.each_in_block(block, (record, _) => {
      weights[slices.index_of(Int(record.ra()), Int(record.height()) - quarter_turn)] += 1
    })
  })

  // The limit is less than the whole, so there's always a cut.
  layout = Layout.new(slices, weights, max(sizes.max_tile_stars / 2, pile.count / sizes.piles))
  spiller.start(layout.tiles.size)
  spill.each_block(pile, block => {
    spill.each_in_block(block, (record, magnitude) => {
      layout.route(
        Int(record.ra()),
        Int(record.height()) - quarter_turn,
        index => spiller.add(index, record, magnitude),
      )
    })

    spiller.write_some(file)
  })

  layout
}
