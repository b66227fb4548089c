// Spills a pile that's too large for memory again, into smaller tiles.
//
// No cut parts the rows at a placeholder, so each split would write them all again, for every piece
// in their reach. A piece that has many of them shares the pile's blocks instead.
import io
import random
import ./bands { Band, Bands }
import ./positions { Position }
import ./sizes { Sizes }
import ./sky { Ra }
import ./spills { Pile, Run, Spill, Spiller, tiles_of }
import ./tiles { Layout, Reach, Slices, count_owners }

const sample_size = 1024

// A piece whose stars weren't copied, and how many it has.
data Share { piece: Size, reach: Reach, count: Size = 0 }

data Split { layout: Layout, shares: List<Share> }

// Returns piles that cover the same sky in the same order. Each fits in memory, unless its tile is
// only a window or two wide.
pub fn split_large(
  edit spill: Spill,
  take piles: List<Pile>,
  bands: Bands,
  sizes: Sizes,
) -> List<Pile> {
  claim if succeeds { have_same_owners(result, piles) }

  loop {
    large = List.filled_by(piles.size, index => index).filter(index => {
      piles[index].count > sizes.max_tile_stars and Slices.new(piles[index].tile, bands).count > 1
    })

    if large.is_empty() { return piles }
    files = spill.add_files(large.size)
    splits = spill.run_jobs(
      files,
      large.size,
      _ => false,
      (job, edit spiller, file) => {
        split(spill, piles[large[job]], bands, sizes, edit spiller, file)
      },
    )

    for job, (outcome, run) in reverse splits {
      replace_by_pieces(edit piles, large[job], outcome, run)
    }
  }
}

pub spec fn have_same_owners(piles: [Pile], others: [Pile]) -> Bool {
  every band: Band {
    every ra: Ra {
      count_owners(tiles_of(piles), band, ra) == count_owners(tiles_of(others), band, ra)
    }
  }
}

fn replace_by_pieces(edit piles: List<Pile>, index: Size, outcome: Split, run: Run) {
  // A proof can't follow a layout back from the core that made it, so this is checked as it runs.
  require piles[index].tile == outcome.layout.slices.tile
  claim have_same_owners(piles, old piles)

  spec before = tiles_of(piles)
  piles.replace_range(index, index + 1, piles_for(piles[index], outcome, run))
  prove every band: Band {
    every ra: Ra {
      count_owners(tiles_of(piles), band, ra) == count_owners(before, band, ra)
    }
  } by {
    tiles.one_piece_owns_each_star(outcome.layout, band, ra)
  }
}

fn piles_for(pile: Pile, outcome: Split, run: Run) -> List<Pile> {
  claim tiles_of(result) == outcome.layout.tiles

  var pieces = spills.gather(outcome.layout.tiles, [run])
  for share in outcome.shares {
    pieces[share.piece] = pile.share(pieces[share.piece].tile, share.reach, share.count)
  }

  pieces
}

fn split(
  spill: Spill,
  pile: Pile,
  bands: Bands,
  sizes: Sizes,
  edit spiller: Spiller,
  file: io.File,
) -> Split {
  (layout, sample) = survey(spill, pile, bands, sizes)
  max_copied = pile.max_worth_copying()
  is_copied = guess_repeats(pile, layout, sample).map(repeats => repeats <= max_copied)
  var shares = List<Share>()
  for piece, tile in layout.tiles {
    if not is_copied[piece] { shares.push(Share { piece, reach: tile.reach(bands) }) }
  }

  spiller.start(layout.tiles.size)
  spill.each_block(pile, block => {
    spill.each_in_block(block, (record, magnitude) => {
      (ra, dec) = (Int(record.ra()), record.dec())
      layout.route(ra, dec, piece => if is_copied[piece] { spiller.add(piece, record, magnitude) })
      for edit share in shares { share.count += Int(share.reach.has(ra, dec)) }
    })

    spiller.write_some(file)
  })

  Split { layout, shares }
}

// Returns where to cut a pile, and the positions of a random sample of its stars.
fn survey(spill: Spill, pile: Pile, bands: Bands, sizes: Sizes) -> (Layout, List<Position>) {
  slices = Slices.new(pile.tile, bands)
  var weights = List.filled(slices.count, 0)
  var sample = List<Position>(), rng = random.new(1), to_skip = 0
  spill.each_block(pile, block => {
    spill.each_in_block(block, (record, _) => {
      (ra, dec) = (Int(record.ra()), record.dec())
      weights[slices.index_of(ra, dec)] += 1
      if to_skip == 0 {
        sample.push(Position.new(ra, dec))
        to_skip = rng.between(0, 2 * pile.count / sample_size)
      } else {
        to_skip -= 1
      }
    })
  })

  // The limit is less than the whole, so there's always a cut.
  (Layout.new(slices, weights, max(sizes.max_tile_stars / 2, pile.count / sizes.piles)), sample)
}

// Guesses how many of each piece's rows are at placeholders, which are the positions that a sample
// has more than once. No answer depends on the guess.
fn guess_repeats(pile: Pile, layout: Layout, sample: [Position]) -> List<Int> {
  var times = Map<Position, Int>(), repeats = List.filled(layout.tiles.size, 0)
  for position in sample { times.increment(position) }
  for position, count in times {
    if count > 1 {
      layout.route(position.ra, position.dec, piece => {
        repeats[piece] += count * pile.count / sample.size
      })
    }
  }

  repeats
}
