// Matches or picks from the tiles on all cores, and prints their lines in order.
//
// A core hands in its tile's lines a chunk at a time. If that chunk is due, the core prints it, and
// then any that are waiting behind it. Otherwise it leaves the chunk and carries on.
import cores
import io
import tasks
import ./bands { Bands }
import ./clumps { Clump }
import ./disk_sorting { DiskSorter }
import ./fields { Field }
import ./criteria { Criteria }
import ./lines { Formatter, Lines }
import ./pairings { Pairings }
import ./picking { Picker }
import ./repeats { Thinner }
import ./scenes { is_as_assumed }
import ./sizes { Sizes }
import ./sky { Star }
import ./sorting { Sorter }
import ./spills { Pile, Spill, tiles_of }
import ./tiles { count_owners }
import ./walk { Walker }

data ChunkId { tile: Size, number: Size }
data Chunk { id: ChunkId, ends_tile: Bool, lines: Lines }

const chunk_printed = tasks.Notify.new()

type PrintQueue {
  tile_count: Size,
  max_waiting: Size,
  tiles_started: Size = 0,
  due: ChunkId = ChunkId { tile: 0, number: 0 },  // The one that's being printed, or else is next.
  waiting: Map<ChunkId, Chunk> = Map(),
  spares: List<Lines> = [],
}

locked port Queue = PrintQueue { start_tile, buffer_for, hand_in, printed }

fn PrintQueue.start_tile(edit self) -> Size? {
  if @tiles_started == @tile_count { return none }
  @tiles_started += 1
  @tiles_started - 1
}

// Returns none while the cores are too far ahead of the printing. The chunk that's due never waits.
fn PrintQueue.buffer_for(edit self, id: ChunkId) -> Lines? {
  if @waiting.size >= @max_waiting and id != @due { return none }
  @spares.pop() else Lines {}
}

// Each of these two returns a chunk if it's now the caller's job to print it.
fn PrintQueue.hand_in(edit self, take chunk: Chunk) -> Chunk? {
  if chunk.id == @due { return chunk }
  id = chunk.id
  @waiting.put(id, chunk)
  none
}

fn PrintQueue.printed(edit self, take chunk: Chunk) -> Chunk? {
  @due = if chunk.ends_tile {
    ChunkId { tile: @due.tile + 1, number: 0 }
  } else {
    ChunkId { ..@due, number: @due.number + 1 }
  }

  @spares.push(Lines { bytes: take chunk.lines.bytes })
  chunk_printed.wake_all()
  @waiting.swap_remove(@due)
}

// What one core keeps from tile to tile.
type TileMatcher { sizes: Sizes, sorter: Sorter, walker: Walker }
  claim @walker.bands == @sorter.bands()

fn TileMatcher.new(bands: Bands, sizes: Sizes, usual_count: Size) -> TileMatcher {
  TileMatcher {
    sizes,
    sorter: Sorter.new(bands, sizes, usual_count),
    walker: Walker.new(bands, sizes, usual_count),
  }
}

// Passes `visit` the pairings of a tile's own stars in order, a batch at a time.
fn TileMatcher.match_pile(edit self, spill: Spill, pile: Pile, visit: fn(Pairings) fails io.Error) {
  // All the rows of a tile that fits in memory go through a proved walk, however many are repeats.
  claim if succeeds and pile.count <= old @sizes.max_tile_stars {
    @sorter.is_sorted()
      and @sorter.sorted().size == pile.count
      and if is_as_assumed(@sorter) { @walker.has_listed(@sorter, pile.tile) }
  }

  if take Clump.read_if_needed_to_fit(spill, pile, @sizes) is some(clump) {
    @sorter.load_records(pile.tile, clump.stand_ins())
    verdicts = @walker.find_verdicts(@sorter, pile.tile, @sizes)
    verdicts.list(DiskSorter.new(spill, pile, @walker.bands, @sizes), visit)
    return
  }

  @sorter.load(spill, pile)
  if clumps.has_many_repeats(@sorter.bytes(), @sizes) {
    @walker.walk_clump(@sorter, pile.tile, @sizes, visit)
  } else {
    @walker.walk(@sorter, pile.tile, @sizes, visit)
  }
}

pub fn print(spill: Spill, piles: [Pile], bands: Bands, sizes: Sizes, field: Field) {
  // Exactly one tile lists each star.
  proved require every star: Star {
    count_owners(tiles_of(piles), bands.band_of(star.dec), star.ra) == 1
  }

  io.write_stdout(lines.header)
  workers = count_workers(piles)
  usual_count = min(piles.map(pile => pile.count).max() else 0, sizes.max_tile_stars)
  with Queue = PrintQueue { tile_count: piles.size, max_waiting: workers * sizes.waiting_chunks } {
    cores.each(workers, _ => {
      var matcher = TileMatcher.new(bands, sizes, usual_count), formatter = Formatter.new()
      while Queue.start_tile() is some(tile) {
        var out = TileOutput.start(tile)
        matcher.match_pile(spill, piles[tile], pairings => {
          if field.is_whole_sky() {
            formatter.add(pairings, edit out.lines, sizes.chunk_bytes)
          } else {
            formatter.add(pairings.inside(field), edit out.lines, sizes.chunk_bytes)
          }

          out.hand_in_if_full(sizes)
        })

        out.finish()
      }
    })
  }
}

pub fn print_picks(spill: Spill, piles: [Pile], criteria: Criteria, sizes: Sizes, field: Field) {
  // Exactly one tile lists each pair.
  proved require every star: Star {
    count_owners(tiles_of(piles), criteria.bands().band_of(star.dec), star.ra) == 1
  }

  io.write_stdout(lines.picks_header)
  (workers, picker) = (count_workers(piles), Picker.new(criteria))
  with Queue = PrintQueue { tile_count: piles.size, max_waiting: workers * sizes.waiting_chunks } {
    cores.each(workers, _ => {
      while Queue.start_tile() is some(tile) {
        var thinner = Thinner.new(min(piles[tile].count, sizes.max_tile_stars))
        spill.each_source(piles[tile], source => thinner.add(source))
        (picks, sources) = picker.pick(thinner, piles[tile].tile)

        var out = TileOutput.start(tile)
        for pick in picks {
          (a, b) = (sources[pick.a], sources[pick.b])
          if not field.has(a.star.ra, a.star.dec) { continue }
          out.lines.add_pick(a, b)
          out.hand_in_if_full(sizes)
        }

        out.finish()
      }
    })
  }
}

fn count_workers(piles: [Pile]) -> Size { min(min(cores.count(), 256), piles.size) }

// The chunk that a core is filling.
data TileOutput { id: ChunkId, lines: Lines }

fn TileOutput.start(tile: Size) -> TileOutput {
  id = ChunkId { tile, number: 0 }
  TileOutput { id, lines: wait_for_buffer(id) }
}

fn TileOutput.hand_in_if_full(edit self, sizes: Sizes) {
  if @lines.size < sizes.chunk_bytes { return }
  hand_in(Chunk { id: @id, ends_tile: false, lines: replace(edit @lines, Lines {}) })
  @id.number += 1
  @lines = wait_for_buffer(@id)
}

fn TileOutput.finish(take self) {
  hand_in(Chunk { id: @id, ends_tile: true, lines: take @lines })
}

// The wait is canceled if another core fails, and it's that failure that's reported.
fn wait_for_buffer(id: ChunkId) -> Lines {
  :ok(buffer) = chunk_printed.wait_for_item(() => Queue.buffer_for(id))
    else fail io.Error { path: "standard output", reason: :canceled }

  buffer
}

fn hand_in(take chunk: Chunk) {
  var due = Queue.hand_in(chunk)
  while take due is some(ready) {
    io.write_stdout(ready.lines.bytes[..ready.lines.size])
    due = Queue.printed(ready)
  }
}
