// Reads a catalog's line quickly if it has the usual shape, which is digits, points and a minus
// sign and nothing else:
//
//   91262,279.23473479,-38.78368896
//
// It gives the same star as `catalogs.parse_star`, and leaves every other line to that.
import arrays
import masks
import ./records { Digits, Record, eight_digits }
import ./sky { Catalog, degree, full_turn, quarter_turn }

// A usual line is at most 64 bytes, and a number is read in two whole words.
pub const lookahead = 96

// Returns the star on the line that `text` begins with, and the line's size with its ending.
pub inline fn parse(text: [u8], catalog: Catalog) -> (Record, Size)? {
  require text.size == lookahead

  // Only the marks between the numbers have to be looked at one by one.
  var marks = masks.bitmask_x64(k => i8.wrap(text[k] +% 70) < 118)
  id_end = next_mark(edit marks)
  ra_point = next_mark(edit marks)
  ra_end = next_mark(edit marks)
  sign_size = Int(text[ra_end + 1] == '-')
  marks &= marks -% u64(sign_size)
  dec_point = next_mark(edit marks)
  dec_end = next_mark(edit marks)

  if text[id_end] != ',' or text[ra_point] != '.' or text[ra_end] != ',' or text[dec_point] != '.' {
    return none
  }

  var size = dec_end + 1
  if text[dec_end] != '\n' {
    if text.load_le16(dec_end) != crlf { return none }
    size += 1
  }

  // With no mark left, the line may have had any number of digits more.
  if dec_end == 64 { return none }
  id = try parse_id(text, id_end)
  ra = try parse_angle(text, id_end + 1, ra_point, ra_end)
  latitude = try parse_angle(text, ra_end + 1 + sign_size, dec_point, dec_end)
  if ra >= full_turn or latitude > quarter_turn { return none }
  (Record.new(catalog, id, ra, quarter_turn + latitude * (1 - 2 * sign_size)), size)
}

const crlf = u16('\r') | (u16('\n') << 8)

type Place = Int where 0 <= it <= 66

inline fn next_mark(edit marks: u64) -> Int {
  place = masks.first_set_bit(marks)
  marks = masks.clear_first_set_bit(marks)
  place
}

// Any 19 digits that begin with less than this are a valid id.
const head_limit = 922

inline fn parse_id(text: [u8], size: Place) -> Digits? {
  if text[0] == '0' { return none }
  if 1 <= size <= 16 { return Digits.new(0, text, size) }
  head = try few_digits(text, 0, size - 16)
  if head >= head_limit { return none }
  Digits.new(head, text[size - 16..], 16)
}

// Returns the number at `start`, if its `size` is from one to three digits.
inline fn few_digits(text: [u8], start: Place, size: Int) -> Int? {
  if not (1 <= size <= 3) { return none }
  digits = (text.load_le32(start) & 0x0f0f_0f0f) <<% (24 - 8 * size)

  // Spreading the digits out lets one product add them all up, with no carries between them.
  Int((digits & 0xff) * 100 + (((((digits >> 8) & 0xffff) *% (10 * 0x100 + 1)) >> 8) & 0xff))
}

// The mask for a word's first digits, by how many there are.
const digit_masks = arrays.map([0, 1, 2, 3, 4, 5, 6, 7, 8], count => {
  if count == 0 { u64(0) } else { u64(0x0f0f_0f0f_0f0f_0f0f) >> (64 - 8 * count) }
})

// The eighth decimal place of a degree is a whole number of microarcseconds.
const eighth_place = degree / 100_000_000

// The next eight places are added up with 56 bits after the point.
const one = 1 << 56
const sixteenth_place = eighth_place * one / 100_000_000

// `catalogs.parse_angle` rounds to a float twice before it rounds to a microarcsecond, and those
// can move an angle by 0.00023. One that's within twice that of a half is left to it.
const too_close = one / 2048

inline fn parse_angle(text: [u8], start: Place, point: Place, end: Place) -> Int? {
  places = end - point - 1
  if places < 1 { return none }
  whole = try few_digits(text, start, point - start)
  if places <= 8 {
    return whole * degree
      + eight_digits(text.load_le64(point + 1) & digit_masks[places]) * eighth_place
  }

  first = eight_digits(text.load_le64(point + 1) & digit_masks[8])
  second = eight_digits(text.load_le64(point + 9) & digit_masks[min(places - 8, 8)])
  rest = second * sixteenth_place + one / 2 + too_close
  if rest & (one - 1) < 2 * too_close { return none }
  whole * degree + first * eighth_place + (rest >> 56)
}
