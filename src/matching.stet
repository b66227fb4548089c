// The stages of a match: plan the tiles, spill both catalogs into them, and list each in turn.
import ./bands { Bands }
import ./catalogs { Input }
import ./listing
import ./planning
import ./sizes { Sizes }
import ./spills { Pile, Run, Spill }
import ./splitting

// Nothing is printed until both catalogs have been read to the end.
pub fn print_matches(inputs: [Input], bands: Bands, sizes: Sizes) {
  (spill, piles) = spill_both(inputs, bands, sizes)
  listing.print(spill, piles, bands, sizes)
  spill.close()
}

fn spill_both(inputs: [Input], bands: Bands, sizes: Sizes) -> (Spill, List<Pile>) {
  layout = planning.plan_tiles(inputs, bands, sizes)
  var spill = Spill.new(sizes), runs = List<Run>()
  for input in inputs {
    runs.append(catalogs.spill_stars(edit spill, input, layout, sizes))
  }

  piles = splitting.split_large(edit spill, spills.gather(layout.tiles, runs), bands, sizes)
  (spill, piles)
}
