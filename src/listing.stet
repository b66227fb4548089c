// Matches or picks from the tiles on all cores, and prints their lines in order.
import cores
import io
import ./bands { Bands }
import ./clumps { Clump }
import ./disk_sorting { DiskSorter }
import ./fields { Field }
import ./criteria { Criteria }
import ./lines { Formatter }
import ./pairings { Pairings }
import ./picking { Picker }
import ./printing { PrintQueue, Queue, TileOutput }
import ./repeats { Thinner }
import ./scenes { is_as_assumed }
import ./sizes { Sizes }
import ./sky { Star }
import ./sorting { Sorter }
import ./spills { Pile, Spill, tiles_of }
import ./tiles { count_owners }
import ./walk { Walker }

// It keeps its buffers from one tile to the next.
type TileMatcher { sizes: Sizes, sorter: Sorter, walker: Walker }
  claim @walker.bands == @sorter.bands()

fn TileMatcher.new(bands: Bands, sizes: Sizes, usual_count: Size) -> TileMatcher {
  TileMatcher {
    sizes,
    sorter: Sorter.new(bands, sizes, usual_count),
    walker: Walker.new(bands, sizes, usual_count),
  }
}

// Passes `visit` the pairings of a tile's own stars in order, a batch at a time.
fn TileMatcher.match_pile(edit self, spill: Spill, pile: Pile, visit: fn(Pairings) fails io.Error) {
  // All the rows of a tile that fits in memory go through a proved walk, however many are repeats.
  claim if succeeds and pile.count <= old @sizes.max_tile_stars {
    @sorter.is_sorted()
      and @sorter.sorted().size == pile.count
      and if is_as_assumed(@sorter) { @walker.has_listed(@sorter, pile.tile) }
  }

  if take Clump.read_if_needed_to_fit(spill, pile, @sizes) is some(clump) {
    @sorter.load_records(pile.tile, clump.stand_ins())
    verdicts = @walker.find_verdicts(@sorter, pile.tile, @sizes)
    verdicts.list(DiskSorter.new(spill, pile, @walker.bands, @sizes), visit)
    return
  }

  @sorter.load(spill, pile)
  if clumps.has_many_repeats(@sorter.bytes(), @sizes) {
    @walker.walk_clump(@sorter, pile.tile, @sizes, visit)
  } else {
    @walker.walk(@sorter, pile.tile, @sizes, visit)
  }
}

pub fn print_matches(spill: Spill, piles: [Pile], bands: Bands, sizes: Sizes, field: Field) {
  // Exactly one tile lists each star.
  proved require every star: Star {
    count_owners(tiles_of(piles), bands.band_of(star.dec), star.ra) == 1
  }

  io.write_stdout(lines.header)
  usual_count = min(piles.map(pile => pile.count).max() else 0, sizes.max_tile_stars)
  print_tiles(spill, piles, sizes, field, () => {
    :matching(TileMatcher.new(bands, sizes, usual_count), Formatter.new())
  })
}

pub fn print_picks(spill: Spill, piles: [Pile], criteria: Criteria, sizes: Sizes, field: Field) {
  // Exactly one tile lists each pair.
  proved require every star: Star {
    count_owners(tiles_of(piles), criteria.bands().band_of(star.dec), star.ra) == 1
  }

  io.write_stdout(lines.picks_header)
  picker = Picker.new(criteria)
  print_tiles(spill, piles, sizes, field, () => :picking(picker))
}

// What one core keeps from tile to tile.
type Worker = matching(TileMatcher, Formatter) | picking(read Picker)

fn print_tiles(
  spill: Spill,
  piles: [Pile],
  sizes: Sizes,
  field: Field,
  new_worker: concurrent fn() -> Worker,
) {
  workers = min(min(cores.count(), 256), piles.size)
  with Queue = PrintQueue.new(piles.size, max_waiting: workers * sizes.waiting_chunks) {
    cores.each(workers, _ => {
      var worker = new_worker()
      while Queue.start_tile() is some(tile) {
        job = TileJob { spill, pile: piles[tile], index: tile, sizes, field }
        match edit worker {
          :matching(matcher, formatter) => job.print_matches(edit matcher, edit formatter)
          :picking(picker) => job.print_picks(picker)
        }
      }
    })
  }
}

// A tile that a core has taken. Its index says when its lines are due.
data TileJob { spill: read Spill, pile: read Pile, index: Size, sizes: Sizes, field: Field }

fn TileJob.print_matches(self, edit matcher: TileMatcher, edit formatter: Formatter) {
  var out = TileOutput.start(@index)
  matcher.match_pile(@spill, @pile, pairings => {
    if @field.is_whole_sky() {
      formatter.add(pairings, edit out.lines, @sizes.chunk_bytes)
    } else {
      formatter.add(pairings.inside(@field), edit out.lines, @sizes.chunk_bytes)
    }

    out.hand_in_if_full(@sizes)
  })

  out.finish()
}

fn TileJob.print_picks(self, picker: Picker) {
  var thinner = Thinner.new(min(@pile.count, @sizes.max_tile_stars))
  @spill.each_source(@pile, source => thinner.add(source))
  (picks, sources) = picker.pick(thinner, @pile.tile)

  var out = TileOutput.start(@index)
  for pick in picks {
    (a, b) = (sources[pick.a], sources[pick.b])
    if not @field.has(a.star.ra, a.star.dec) { continue }
    out.lines.add_pick(a, b)
    out.hand_in_if_full(@sizes)
  }

  out.finish()
}
