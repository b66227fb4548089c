// Writes the lines of the list, which is CSV with one for each star.
import hint
import ./records { Digits }
import ./screening { Status }
import ./separations { Pairs }
import ./sky { Arc, arcsecond }
import ./walk { Pairing }

pub const header = "catalog,id,counterpart,separation_arcsec,status\n"

// A line is written in whole words, each of which may be partly overwritten by the next. This is
// enough for the longest line, and for what's written past its end.
const line_room = 96

// The list is `bytes[..size]`. The rest is spare room, which is kept to save clearing it again.
pub data Lines { bytes: List<u8> = [], size: Size = 0 }

pub fn Lines.add(edit self, bytes: [u8], pairings: [Pairing]) {
  var pairs = Pairs {}
  for i, pairing in pairings {
    pairs.set(i, records.at(bytes, pairing.star), records.at(bytes, pairing.counterpart))
  }

  pairs.measure(pairings.size)
  @bytes.grow_to(@size + pairings.size * line_room, 0)
  @size += put_lines(edit @bytes[@size..], bytes, pairings, pairs)
}

simd fn put_lines(edit out: [u8], bytes: [u8], pairings: [Pairing], pairs: Pairs) -> Size {
  var size: Size = 0
  for i, pairing in pairings {
    star = records.at(bytes, pairing.star)
    counterpart = records.at(bytes, pairing.counterpart)
    arc = pairs.separation(i, star, counterpart)

    edit line = out[size..][..line_room]
    line.store_le16(0, u16('A' + star.catalog()) | (u16(',') << 8))
    after_id = 2 + put_id(edit line[2..], star.digits())
    line[after_id] = ','
    after_counterpart = after_id + 1 + put_id(edit line[after_id + 1..], counterpart.digits())
    line[after_counterpart] = ','
    after_arc = after_counterpart + 1 + put_arcseconds(edit line[after_counterpart + 1..], arc)

    // It's quicker to write over the two fields that an unmatched star lacks than to test first.
    at = after_id + (after_arc - after_id) * Int(pairing.status is not :unmatched)
    ending = endings[Int(pairing.status)]
    line[at..][..16].copy_from(ending.text)
    size += at + ending.size
  }

  size
}

data Ending { text: [u8; 16], size: u8 }

const endings = [
  ending_of(Status.all[0]),
  ending_of(Status.all[1]),
  ending_of(Status.all[2]),
  ending_of(Status.all[3]),
]

fn ending_of(status: Status) -> Ending {
  text = if status is :unmatched { ",,,unmatched\n" } else { ",{status.name}\n" }
  var ending = Ending { text: [0; 16], size: u8(text.size) }
  ending.text[..text.size].copy_from(text.bytes)
  ending
}

// Up to three bytes of text as a little-endian word, with their count in the fourth.
fn short_text(text: Str) -> u32 { u32(text.bytes.load_le64_padded()) | (u32(text.size) << 24) }

fn short_texts(text_of: fn(Int) -> Text) -> [u32; 1024] {
  var texts = [u32(0); 1024]
  for number in 0..1000 { texts[number] = short_text(text_of(number)) }
  texts
}

const wholes = short_texts(number => "{number}")
const thousandths = short_texts(number => number.zero_pad(3))

// Each of these returns how many bytes count.
inline fn put_short(edit out: [u8], text: u32) -> Size {
  out.store_le32(0, text)
  Int((text >> 24) & 3)
}

inline fn put_id(edit out: [u8], id: Digits) -> Size {
  (first, second, third) = id.text()
  out.store_le64(0, first)
  out.store_le64(8, second)
  out.store_le64(16, third)
  Int(id.size())
}

// Six places are exactly a microarcsecond, so this prints the very number that was tested.
inline fn put_arcseconds(edit out: [u8], arc: Arc) -> Size {
  (whole, thousands) = (arc / arcsecond, arc / 1000)
  var at = 0
  if whole < 1000 {
    at = put_short(edit out, wholes[whole])
  } else {
    hint.cold_path()
    at = put_short(edit out, wholes[whole / 1000])
    out.store_le32(at, thousandths[whole % 1000])
    at += 3
  }

  out[at] = '.'
  out.store_le32(at + 1, thousandths[thousands - 1000 * whole])
  out.store_le32(at + 4, thousandths[arc - 1000 * thousands])
  at + 7
}

test "a separation is printed with six places" (arc: Arc) {
  var out = [u8(0); 16]
  size = put_arcseconds(edit out, arc)
  expect out[..size] == (F64(arc) / 1e6).to_fixed(6).bytes
}
