// Sorts more stars than fit in memory, by band and then by right ascension.
//
// Stars are spilled into piles, each of which is for a range of keys, so at first each is a run of
// neighboring bands. A pile that fits in memory is sorted there. A larger one is spilled again,
// over just the range that its stars turned out to have, so even a single band may be of any size.
// Every step keeps stars with equal keys in the order that they came in.
import cores
import file_changes
import io
import ./bands { Bands, Key }
import ./records
import ./sizes { Sizes }
import ./sky { Star }

// Some consecutive records in a spill's file.
data Block { first: Size, count: Size }

type Pile {
  blocks: List<Block> = [],
  unwritten: List<Star> = [],
  count: Size = 0,
  lowest: Int = Int.max_value(),  // These are the least and greatest keys so far.
  highest: Int = Int.min_value(),
}

// The file has no name, so nothing is left behind however the program ends.
type Spill {
  bands: Bands,
  sizes: Sizes,
  file: io.File,
  written: Size = 0,
  lowest: Key,
  keys_per_pile: Int,
  piles: List<Pile>,
}

fn Spill.new(bands: Bands, sizes: Sizes, lowest: Key, highest: Key) -> Spill {
  Spill {
    bands,
    sizes,
    file: file_changes.create_unnamed(io.temp_folder()),
    lowest,
    keys_per_pile: (highest - lowest) / sizes.piles + 1,
    piles: List.filled(sizes.piles, Pile {}),
  }
}

fn Spill.add(edit self, stars: [Star]) {
  for star in stars {
    key = @bands.key(star)
    index = (key - @lowest) / @keys_per_pile
    edit pile = @piles[index]
    pile.unwritten.push(star)
    pile.count += 1
    pile.lowest = min(pile.lowest, key)
    pile.highest = max(pile.highest, key)
    if pile.unwritten.size == @sizes.block_stars { @write_block(index) }
  }
}

fn Spill.write_block(edit self, index: Size) {
  edit pile = @piles[index]
  records.write(@file, @written, pile.unwritten)
  pile.blocks.push(Block { first: @written, count: pile.unwritten.size })
  @written += pile.unwritten.size
  pile.unwritten.clear()
}

// Calls `visit` with a pile's stars, a block at a time.
fn Spill.each_block(self, pile: Pile, visit: fn([Star]) fails io.Error) {
  var stars = List<Star>()
  for block in pile.blocks {
    stars.clear()
    records.read(@file, block.first, block.count, edit stars)
    visit(stars)
  }
}

// Writes all the stars to `out` in order, starting at record number `start`.
fn Spill.sort_into(take self, out: io.File, start: Size) fails io.Error {
  var small = List<(Size, Size)>(), large = List<(Size, Size)>(), next = start
  for index in 0..@piles.size {
    count = @piles[index].count
    if count == 0 { continue }
    @write_block(index)
    @piles[index].unwritten = []
    if count <= @sizes.sort_stars { small.push((index, next)) } else { large.push((index, next)) }
    next += count
  }

  _ = cores.map(small, ((index, at)) => @sort_small(@piles[index], out, at))
  for (index, at) in large { @sort_large(@piles[index], out, at) }
}

fn Spill.sort_small(self, pile: Pile, out: io.File, start: Size) {
  var stars = List<Star>()
  stars.reserve(pile.count)
  for block in pile.blocks { records.read(@file, block.first, block.count, edit stars) }
  stars.sort_by_int(star => @bands.key(star))
  records.write(out, start, stars)
}

// Each level divides the range of keys by the number of piles, so this can't go deep.
fn Spill.sort_large(self, pile: Pile, out: io.File, start: Size) fails io.Error {
  if pile.lowest == pile.highest {
    var next = start
    @each_block(pile, stars => {
      records.write(out, next, stars)
      next += stars.size
    })

    return
  }

  var finer = Spill.new(@bands, @sizes, pile.lowest, pile.highest)
  @each_block(pile, stars => finer.add(stars))
  finer.sort_into(out, start)
}

// Takes in the stars of both catalogs.
pub type Sorter { spill: Spill, band_sizes: List<Size> }

// All the stars in order. Band n is the records from `band_starts[n]` up to `band_starts[n + 1]`.
pub type Sorted {
  pub readonly bands: Bands,
  pub readonly file: io.File,
  pub readonly band_starts: List<Size>,
}

pub fn Sorted.star_count(self) -> Size { @band_starts[@bands.count()] }

pub fn Sorter.new(bands: Bands, sizes: Sizes) -> Sorter {
  Sorter {
    spill: Spill.new(bands, sizes, 0, bands.last_key()),
    band_sizes: List.filled(bands.count(), 0),
  }
}

pub fn Sorter.add(edit self, stars: [Star]) {
  for star in stars { @band_sizes[@spill.bands.band_of(star.dec)] += 1 }
  @spill.add(stars)
}

pub fn Sorter.finish(take self) -> Sorted {
  Sorter { spill, band_sizes } = take self
  var band_starts: List<Size> = [0]
  for band, size in band_sizes { band_starts.push(band_starts[band] + size) }

  sorted = Sorted {
    bands: spill.bands,
    file: file_changes.create_unnamed(io.temp_folder()),
    band_starts,
  }

  spill.sort_into(sorted.file, 0)
  sorted
}
