// Spills stars to disk in piles, one for each tile, and reads a pile back.
//
// Each core has a file of its own, since writes to one file take turns. A pile is a list of blocks
// in those files, and keeps its stars in the order that they came in. If a spill keeps
// magnitudes, each record is followed by its own.
import cores
import file_changes
import io
import ./magnitudes { Source }
import ./records { Record, record_size }
import ./sizes { Sizes }
import ./tiles { Reach, Tile }

const magnitude_size = 2

inline fn bytes_per_star(keeps_magnitudes: Bool) -> Size {
  if keeps_magnitudes { record_size + magnitude_size } else { record_size }
}

// Some consecutive records in one of the files.
data Block { first: Size, count: u16, file: u32 }

pub type Pile {
  pub readonly tile: Tile,
  pub readonly count: Size = 0,
  blocks: List<Block> = [],
  reach: Reach? = none,  // If it shares its blocks with other piles, its stars are those in here.
}

// Returns a pile of just the `count` stars that are in reach of a piece of this one's tile.
pub fn Pile.share(self, piece: Tile, reach: Reach, count: Size) -> Pile {
  Pile { tile: piece, count, blocks: @blocks, reach }
}

// More stars than this are better picked out of the pile's blocks each time that they're read.
// That's nearly as quick as spilling them again, and takes no space.
pub fn Pile.max_worth_copying(self) -> Size { @blocks.sum(block => Int(block.count)) / 16 }

pub spec fn tiles_of(piles: [Pile]) -> [Tile] { piles.map(pile => pile.tile) }

// What one job wrote, starting at record number `first`. Each block is a pile's index and a count.
pub type Run { file: u32, first: Size, blocks: List<(u16, u16)> = [] }

// Where a pile's next record goes in the buffers, and where its block ends.
data Cursor { next: u32, end: u32 }

// Deals a job's records into piles, and writes each pile's whenever it has a block of them.
pub type Spiller {
  sizes: Sizes,
  keeps_magnitudes: Bool,
  buffers: List<u8> = [],  // This has room for a block of each pile.
  cursors: List<Cursor> = [],
  staged: List<u8> = [],  // Finished blocks, which are gathered into large writes.
  written: Size = 0,
  run: Run,
  pub readonly added: ProofOnly<List<(Size, Record)>> = proof_only([]),  // Each is with its pile.
}

inline fn Spiller.star_bytes(self) -> Size { bytes_per_star(@keeps_magnitudes) }

inline fn Spiller.block_bytes(self) -> Size { @sizes.block_stars * @star_bytes() }

pub fn Spiller.start(edit self, pile_count: Size) {
  @buffers.grow_to(pile_count * @block_bytes(), 0)
  @cursors = List.filled_by(pile_count, pile => {
    Cursor { next: u32(pile * @block_bytes()), end: u32((pile + 1) * @block_bytes()) }
  })
}

pub inline fn Spiller.add(edit self, pile: Size, record: Record, magnitude: magnitudes.Code) {
  claim @added == old @added + [(pile, record)]

  @added = proof_only(@added + [(pile, record)])
  edit cursor = @cursors[pile]
  at = Int(cursor.next)
  record.store(edit @buffers[at..at + record_size])
  @buffers.prefetch(at + 64)
  cursor.next += record_size
  if @keeps_magnitudes {
    @buffers.store_le16(at + record_size, magnitude)
    cursor.next += magnitude_size
  }

  if cursor.next == cursor.end { @stage(pile) }
}

fn Spiller.stage(edit self, pile: Size) {
  (start, end) = (pile * @block_bytes(), Int(@cursors[pile].next))
  count = (end - start) / @star_bytes()
  if count == 0 { return }
  @staged.extend(@buffers[start..end])
  @cursors[pile].next = u32(start)

  // A sorted catalog fills one pile at a time, and its blocks can then be read together.
  if edit @run.blocks.last() is some(last)
      and last.0 == pile
      and u16.of(last.1 + count) is some(n) {
    last.1 = n
  } else {
    @run.blocks.push((u16(pile), u16(count)))
  }
}

// Writes the blocks that are finished. Call it often, since they're held in memory until then.
pub fn Spiller.write_some(edit self, file: io.File) {
  // The system takes whole, aligned pieces faster.
  end = (@written + @staged.size).round_down(@sizes.write_bytes)
  if end > @written { @write(file, end - @written) }
}

fn Spiller.write(edit self, file: io.File, size: Size) {
  file.write_at(@written, @staged[..size])
  @staged.remove_range(0, size)
  @written += size
}

fn Spiller.finish(edit self, file: io.File) -> Run {
  for pile in 0..@cursors.size {
    @stage(pile)
    @write_some(file)
  }

  @write(file, @staged.size)
  replace(edit @run, Run { file: @run.file, first: @written / @star_bytes() })
}

type JobCounter { next_job: Size = 0, count: Size }

fn JobCounter.claim_next(edit self) -> Size? {
  if @next_job >= @count { return none }
  @next_job += 1
  @next_job - 1
}

fn JobCounter.stop(edit self) { @count = 0 }

locked port Jobs = JobCounter { claim_next, stop }

// The files have no names, so nothing is left behind however the program ends.
pub type Spill { sizes: Sizes, keeps_magnitudes: Bool, files: List<io.File> = [] }

pub fn Spill.new(sizes: Sizes, keeps_magnitudes: Bool = false) -> Spill {
  Spill { sizes, keeps_magnitudes }
}

inline fn Spill.star_bytes(self) -> Size { bytes_per_star(@keeps_magnitudes) }

// Makes a file for each core that this many jobs can use, and returns their indexes.
pub fn Spill.add_files(edit self, jobs: Size) -> List<Size> {
  indexes: List<Size> = List.filled_by(min(jobs, cores.count()), core => @files.size + core)
  for _ in indexes { @files.push(file_changes.create_unnamed(io.temp_folder())) }
  indexes
}

fn Spill.spiller_for(self, file: Size) -> Spiller {
  Spiller {
    sizes: @sizes,
    keeps_magnitudes: @keeps_magnitudes,
    run: Run { file: u32(file), first: 0 },
  }
}

// Runs `count` jobs, on a core for each of the new `files`, and returns their results in order. No
// more jobs are started after one whose result `is_final`, so the list can be shorter.
pub fn Spill.run_jobs<R: Copy + Owned>(
  self,
  files: [Size],
  count: Size,
  is_final: concurrent fn(R) -> Bool,
  job: concurrent fn(Size, edit Spiller, io.File) -> R fails io.Error,
) -> List<(R, Run)> fails io.Error {
  with Jobs = JobCounter { count } {
    by_core = cores.map(files, index => {
      file = @files[index]
      var spiller = @spiller_for(index), done = List<(Size, R, Run)>()
      while Jobs.claim_next() is some(number) {
        outcome = job(number, edit spiller, file) catch e {
          Jobs.stop()
          fail e
        }

        if is_final(outcome) { Jobs.stop() }
        done.push((number, outcome, spiller.finish(file)))
      }

      done
    })

    by_core.flatten().sorted_by(done => done.0).map(((_, outcome, run)) => (outcome, run))
  }
}

// Returns a pile for each tile, which has the stars of these runs in order.
pub fn gather(tiles: [Tile], runs: [Run]) -> List<Pile> {
  claim tiles_of(result) == tiles

  var piles = tiles.map(tile => Pile { tile }), block_counts = List.filled(tiles.size, 0)
  for run in runs {
    for (pile, _) in run.blocks { block_counts[pile] += 1 }
  }

  for index, edit pile in piles { pile.blocks.reserve_exact(block_counts[index]) }
  for run in runs {
    var first = run.first
    for (pile, count) in run.blocks {
      piles[pile].blocks.push(Block { first, count, file: run.file })
      piles[pile].count += count
      first += count
    }
  }

  piles
}

// Copies a pile's stars into `count` piles in a new spill. `choose` gives each one's index, or none
// to leave it out.
pub fn Spill.deal(
  self,
  pile: Pile,
  count: Size,
  choose: fn(Record) -> Size?,
) -> (Spill, List<Pile>) {
  var copies = Spill.new(@sizes, @keeps_magnitudes)
  if count == 0 { return (copies, []) }

  index = copies.add_files(1)[0]
  var spiller = copies.spiller_for(index)
  spiller.start(count)
  @each_block(pile, block => {
    @each_in_block(block, (record, magnitude) => {
      if choose(record) is some(chosen) { spiller.add(chosen, record, magnitude) }
    })

    spiller.write_some(copies.files[index])
  })

  run = spiller.finish(copies.files[index])
  (copies, gather(List.filled(count, pile.tile), [run]))
}

fn Spill.read_block(self, block: Block, edit into: [u8]) {
  file = @files[block.file]
  if file.read_at(block.first * @star_bytes(), edit into) < into.size { fail file.error(:changed) }
}

pub fn Spill.read(self, pile: Pile, edit into: [u8]) {
  require not @keeps_magnitudes, into.size == pile.count * record_size

  var at = 0
  if pile.reach is not none {
    return @each_block(pile, bytes => {
      into[at..][..bytes.size].copy_from(bytes)
      at += bytes.size
    })
  }

  for block in pile.blocks {
    end = at + Int(block.count) * record_size
    @read_block(block, edit into[at..end])
    at = end
  }
}

// Calls `visit` with a pile's records, a block at a time.
pub fn Spill.each_block(self, pile: Pile, visit: fn([u8]) fails io.Error) {
  var bytes = List<u8>()
  for block in pile.blocks {
    size = Int(block.count) * @star_bytes()
    bytes.grow_to(size, 0)
    @read_block(block, edit bytes[..size])
    kept = if pile.reach is some(reach) { @keep_in_reach(reach, edit bytes[..size]) } else { size }
    visit(bytes[..kept])
  }
}

// Moves a block's stars that are in reach to its start, and returns their size.
fn Spill.keep_in_reach(self, reach: Reach, edit block: [u8]) -> Size {
  var kept = 0
  for at in 0..block.size by @star_bytes() {
    record = records.at(block[at..], 0)
    if not reach.has(Int(record.ra()), record.dec()) { continue }
    if kept < at { block.copy_items(at, kept, @star_bytes()) }
    kept += @star_bytes()
  }

  kept
}

pub inline fn Spill.each_in_block<E>(
  self,
  block: [u8],
  visit: fn(Record, magnitudes.Code) fails E,
) {
  if @keeps_magnitudes {
    for bytes in block.chunks(record_size + magnitude_size) {
      visit(records.at(bytes, 0), bytes.load_le16(record_size))
    }
  } else {
    for index in 0..block.size / record_size { visit(records.at(block, index), magnitudes.unknown) }
  }
}

pub fn Spill.each_record(self, pile: Pile, visit: fn(Record) fails io.Error) {
  @each_block(pile, block => @each_in_block(block, (record, _) => visit(record)))
}

pub fn Spill.each_source(self, pile: Pile, visit: fn(Source)) {
  @each_block(pile, block => {
    @each_in_block(block, (record, code) => {
      visit(Source { star: record.star(), magnitude: magnitudes.decode(code) })
    })
  })
}

// Freeing a large file takes a while, so they're dropped on all cores.
pub fn Spill.close(take self) {
  _ = cores.fold_stream(
    take @files,
    (edit files) => files.pop(),
    :any_order,
    0,
    (take _) => 0,
    (edit _, take _) => {},
  )
}
