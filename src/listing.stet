// Prints the result as CSV, with a line for each star.
import cores
import io
import ./bands { Bands }
import ./sky { Arc, Star, arcsecond }
import ./records
import ./screening { Status }
import ./spills { Pile, Spill }
import ./walk { Walker }

pub const header = "catalog,id,counterpart,separation_arcsec,status\n"

pub fn print(spill: Spill, piles: [Pile], bands: Bands) {
  io.write_stdout(header)
  _ = cores.fold(
    piles,
    :in_order,
    0,
    pile => lines_for(spill, pile, bands),
    (edit _, take lines) => io.write_stdout(lines),
  )
}

pub fn lines_for(spill: Spill, pile: Pile, bands: Bands) -> List<u8> {
  var walker = Walker.new(bands), lines = List<u8>()
  var spilled = List.filled(pile.count * records.record_size, u8(0))
  spill.read(pile, edit spilled)
  walker.load(pile.tile, spilled)
  walker.walk((bytes, pairings) => {
    for pairing in pairings {
      star = records.decode(records.at(bytes, pairing.star))
      counterpart = records.decode(records.at(bytes, pairing.counterpart))
      put_line(edit lines, star, counterpart, pairing.status)
    }
  })

  lines
}

fn put_line(edit out: List<u8>, star: Star, counterpart: Star, status: Status) {
  out.extend(if star.catalog is :a { "A," } else { "B," })
  out.extend_number(star.id, 10)
  if status is :unmatched {
    out.extend(",,,unmatched\n")
    return
  }

  out.push(',')
  out.extend_number(counterpart.id, 10)
  out.push(',')
  put_arcseconds(edit out, sky.separation(star, counterpart))
  out.push(',')
  out.extend(status.name)
  out.push('\n')
}

// Six places are exactly a microarcsecond, so this prints the very number that was tested.
fn put_arcseconds(edit out: List<u8>, arc: Arc) {
  out.extend_number(arc / arcsecond, 10)

  // The extra leading 1 keeps the fraction's zeros, and then becomes the point.
  point = out.size
  out.extend_number(arcsecond + arc % arcsecond, 10)
  out[point] = '.'
}

test "a separation is printed with six places" (arc: Arc) {
  var out = List<u8>()
  put_arcseconds(edit out, arc)
  expect out == (F64(arc) / 1e6).to_fixed(6).bytes
}
