// The stages of a run: plan the tiles, spill both catalogs into them, and list each in turn.
import ./bands { Bands }
import ./catalogs { Input }
import ./fields { Field }
import ./criteria { Criteria }
import ./listing
import ./planning
import ./sizes { Sizes }
import ./sky { Star }
import ./spills { Pile, Run, Spill, tiles_of }
import ./splitting
import ./tiles { count_owners }

// Nothing is printed until both catalogs have been read to the end.
pub fn print_matches(inputs: [Input], bands: Bands, sizes: Sizes, field: Field = fields.whole_sky) {
  (spill, piles) = spill_both(inputs, bands, sizes, field, keeps_magnitudes: false)
  listing.print_matches(spill, piles, bands, sizes, field)
  spill.close()
}

pub fn print_picks(
  inputs: [Input],
  criteria: Criteria,
  sizes: Sizes,
  field: Field = fields.whole_sky,
) {
  (spill, piles) = spill_both(inputs, criteria.bands(), sizes, field, keeps_magnitudes: true)
  listing.print_picks(spill, piles, criteria, sizes, field)
  spill.close()
}

// The tiles are planned for the whole sky, and those that are far from the field stay empty.
fn spill_both(
  inputs: [Input],
  bands: Bands,
  sizes: Sizes,
  field: Field,
  keeps_magnitudes: Bool,
) -> (Spill, List<Pile>) {
  claim if succeeds {
    every star: Star {
      count_owners(tiles_of(result.1), bands.band_of(star.dec), star.ra) == 1
    }
  }

  layout = planning.plan_tiles(inputs, bands, sizes)
  prove every star: Star {
    count_owners(layout.tiles, bands.band_of(star.dec), star.ra) == 1
  } by {
    tiles.one_piece_owns_each_star(layout, bands.band_of(star.dec), star.ra)
  }

  var spill = Spill.new(sizes, keeps_magnitudes), runs = List<Run>()
  for input in inputs {
    runs.append(catalogs.spill_stars(edit spill, input, layout, sizes, field.with_margin(bands)))
  }

  piles = splitting.split_large(edit spill, spills.gather(layout.tiles, runs), bands, sizes)
  (spill, piles)
}
