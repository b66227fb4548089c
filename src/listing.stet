// Matches the tiles on all cores, and prints their lines in order.
//
// A core that finishes a tile early leaves its lines, and starts another. Whichever core finishes
// the tile that's due prints it, and then any that are waiting behind it.
import cores
import io
import tasks
import ./bands { Bands }
import ./lines { Formatter, Lines }
import ./sizes { Sizes }
import ./spills { Pile, Spill }
import ./walk { Walker }

// Buffers beyond one for each core. These bound how far the cores can get ahead of the printing.
const spare_buffers = 2

const buffer_freed = tasks.Notify.new()

type PrintQueue {
  count: Size,
  started: Size = 0,
  due: Size = 0,  // The tile that's being printed, or else is next.
  free: List<Lines>,
  waiting: Map<Int, Lines> = Map(),
}

locked port Queue = PrintQueue { start_next, finish, printed }

// Returns the next tile to match, and a buffer for it.
fn PrintQueue.start_next(edit self) -> tasks.Next<(Size, Lines)> {
  if @started == @count { return :done }
  buffer = @free.pop() else return :not_yet
  @started += 1
  :ok((@started - 1, buffer))
}

// Each of these two returns lines if it's now the caller's turn to print them.
fn PrintQueue.finish(edit self, tile: Size, take buffer: Lines) -> Lines? {
  if tile == @due { return buffer }
  @waiting.put(tile, buffer)
  none
}

fn PrintQueue.printed(edit self, take buffer: Lines) -> Lines? {
  @free.push(buffer)
  buffer_freed.wake_all()
  @due += 1
  @waiting.swap_remove(@due)
}

pub fn print(spill: Spill, piles: [Pile], bands: Bands, sizes: Sizes) {
  io.write_stdout(lines.header)
  workers = min(min(cores.count(), 256), piles.size)
  with Queue = PrintQueue {
    count: piles.size,
    free: List.filled(workers + spare_buffers, Lines {}),
  } {
    cores.each(workers, _ => {
      var walker = Walker.new(bands, sizes), formatter = Formatter.new()
      while take wait_for_tile() is some((tile, taken)) {
        var buffer = taken
        buffer.size = 0
        walker.walk(spill, piles[tile], pairings => formatter.add(pairings, edit buffer))
        var due = Queue.finish(tile, buffer)
        while take due is some(ready) {
          io.write_stdout(ready.bytes[..ready.size])
          due = Queue.printed(ready)
        }
      }
    })
  }
}

// Returns none when no tiles are left, or if another core has failed.
fn wait_for_tile() -> (Size, Lines)? {
  if tasks.is_canceled() { return none }
  found = buffer_freed.wait_for_item(() => match take Queue.start_next() {
    :ok(job) => some(some(job))
    :done => some(none)
    :not_yet => none
  })

  if take found is :ok(job) { job } else { none }
}
