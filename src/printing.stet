// Prints the tiles' lines in order, whichever core finishes first.
//
// A core hands in its tile's lines a chunk at a time. If that chunk is due, the core prints it, and
// then any that are waiting behind it. Otherwise it leaves the chunk and carries on.
import io
import tasks
import ./lines { Lines }
import ./sizes { Sizes }

data ChunkId { tile: Size, number: Size }
data Chunk { id: ChunkId, ends_tile: Bool, lines: Lines }

const chunk_printed = tasks.Notify.new()

pub type PrintQueue {
  tile_count: Size,
  max_waiting: Size,
  tiles_started: Size = 0,
  due: ChunkId = ChunkId { tile: 0, number: 0 },  // The one that's being printed, or else is next.
  waiting: Map<ChunkId, Chunk> = Map(),
  spares: List<Lines> = [],
}

pub locked port Queue = PrintQueue { start_tile, buffer_for, hand_in, printed }

pub fn PrintQueue.new(tile_count: Size, max_waiting: Size) -> PrintQueue {
  PrintQueue { tile_count, max_waiting }
}

fn PrintQueue.start_tile(edit self) -> Size? {
  if @tiles_started == @tile_count { return none }
  @tiles_started += 1
  @tiles_started - 1
}

// Returns none while the cores are too far ahead of the printing. The chunk that's due never waits.
fn PrintQueue.buffer_for(edit self, id: ChunkId) -> Lines? {
  if @waiting.size >= @max_waiting and id != @due { return none }
  @spares.pop() else Lines {}
}

// Each of these two returns a chunk if it's now the caller's job to print it.
fn PrintQueue.hand_in(edit self, take chunk: Chunk) -> Chunk? {
  if chunk.id == @due { return chunk }
  id = chunk.id
  @waiting.put(id, chunk)
  none
}

fn PrintQueue.printed(edit self, take chunk: Chunk) -> Chunk? {
  @due = if chunk.ends_tile {
    ChunkId { tile: @due.tile + 1, number: 0 }
  } else {
    ChunkId { ..@due, number: @due.number + 1 }
  }

  @spares.push(Lines { bytes: take chunk.lines.bytes })
  chunk_printed.wake_all()
  @waiting.swap_remove(@due)
}

// The chunk that a core is filling.
pub type TileOutput { id: ChunkId, pub lines: Lines }

pub fn TileOutput.start(tile: Size) -> TileOutput {
  id = ChunkId { tile, number: 0 }
  TileOutput { id, lines: wait_for_buffer(id) }
}

pub fn TileOutput.hand_in_if_full(edit self, sizes: Sizes) {
  if @lines.size < sizes.chunk_bytes { return }
  hand_in(Chunk { id: @id, ends_tile: false, lines: replace(edit @lines, Lines {}) })
  @id.number += 1
  @lines = wait_for_buffer(@id)
}

pub fn TileOutput.finish(take self) {
  hand_in(Chunk { id: @id, ends_tile: true, lines: take @lines })
}

// The wait is canceled if another core fails, and it's that failure that's reported.
fn wait_for_buffer(id: ChunkId) -> Lines {
  :ok(buffer) = chunk_printed.wait_for_item(() => Queue.buffer_for(id))
    else fail io.Error { path: "standard output", reason: :canceled }

  buffer
}

fn hand_in(take chunk: Chunk) {
  var due = Queue.hand_in(chunk)
  while take due is some(ready) {
    io.write_stdout(ready.lines.bytes[..ready.lines.size])
    due = Queue.printed(ready)
  }
}
