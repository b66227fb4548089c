// Matches the tiles on all cores, and prints their lines in order.
import cores
import io
import ./bands { Bands }
import ./lines { Lines }
import ./records
import ./spills { Pile, Spill }
import ./walk { Walker }

pub fn print(spill: Spill, piles: [Pile], bands: Bands) {
  io.write_stdout(lines.header)
  _ = cores.fold(
    piles,
    :in_order,
    0,
    pile => lines_for(spill, pile, bands),
    (edit _, take text) => io.write_stdout(text),
  )
}

pub fn lines_for(spill: Spill, pile: Pile, bands: Bands) -> List<u8> {
  var walker = Walker.new(bands), out = Lines {}
  var spilled = List.filled(pile.count * records.record_size, u8(0))
  spill.read(pile, edit spilled)
  walker.load(pile.tile, spilled)
  walker.walk((bytes, pairings) => out.add(bytes, pairings))
  out.bytes.truncate(out.size)
  out.bytes
}
