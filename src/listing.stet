// Prints the result as CSV, with a line for each star.
import cores
import io
import ./bands { Bands }
import ./sky { Arc, Star, arcsecond }
import ./sorting { SortedTile }
import ./spills { Pile, Spill }
import ./verdicts { Match }
import ./walk

pub const header = "catalog,id,counterpart,separation_arcsec,status\n"

pub fn print(spill: Spill, piles: [Pile], bands: Bands) {
  io.write_stdout(header)
  _ = cores.fold(
    piles,
    :in_order,
    0,
    pile => lines_for(spill, pile, bands),
    (edit _, take lines) => io.write_stdout(lines),
  )
}

pub fn lines_for(spill: Spill, pile: Pile, bands: Bands) -> List<u8> {
  var sorted = SortedTile.new(bands), lines = List<u8>()
  sorted.load(spill, pile)
  walk.walk(sorted, (star, found) => put_line(edit lines, star, found))
  lines
}

fn put_line(edit out: List<u8>, star: Star, found: Match?) {
  out.extend(if star.catalog is :a { "A," } else { "B," })
  out.extend_number(star.id, 10)
  pair = found else {
    out.extend(",,,unmatched\n")
    return
  }

  out.push(',')
  out.extend_number(pair.counterpart.id, 10)
  out.push(',')
  put_arcseconds(edit out, pair.separation)
  out.push(',')
  out.extend(pair.quality.name)
  out.push('\n')
}

// Six places are exactly a microarcsecond, so this prints the very number that was tested.
fn put_arcseconds(edit out: List<u8>, arc: Arc) {
  out.extend_number(arc / arcsecond, 10)

  // The extra leading 1 keeps the fraction's zeros, and then becomes the point.
  point = out.size
  out.extend_number(arcsecond + arc % arcsecond, 10)
  out[point] = '.'
}

test "a separation is printed with six places" (arc: Arc) {
  var out = List<u8>()
  put_arcseconds(edit out, arc)
  expect out == (F64(arc) / 1e6).to_fixed(6).bytes
}
