// Reads a catalog's lines quickly if they have the usual shape, which is digits, points and a minus
// sign and nothing else:
//
//   91262,279.23473479,-38.78368896
//
// It gives the same stars as `catalogs.parse_line`, and leaves every other line to that. A batch of
// lines is first cut into columns, and then each column is converted with vector instructions,
// apart from any magnitudes.
import masks
import ./magnitudes
import ./records { Digits, Record }
import ./sky { Catalog, degree, full_turn, quarter_turn }

pub const max_lines = 128

// A usual line is at most 64 bytes, and up to 16 more are read after a point.
pub const lookahead = 96

// The text of an angle on each line. Its first four bytes are a little-endian word, and its first
// 16 places are digits from 0 to 9, with zeros after the last.
data Angles {
  beginnings: [u32; max_lines] = [0; max_lines],
  places: [u8; 16 * max_lines] = [0; 16 * max_lines],
}

pub type Batch {
  pub readonly count: Int = 0,
  pub readonly starts: [Size; max_lines + 1] = [0; max_lines + 1],  // The last is where they end.
  id_words: [[u64; max_lines]; 3] = [[0; max_lines]; 3],
  id_sizes: [u8; max_lines] = [0; max_lines],
  ras: Angles = Angles {},
  decs: Angles = Angles {},
  are_south: [u8; max_lines] = [0; max_lines],
  dec_ends: [u8; max_lines] = [0; max_lines],  // These are only set if magnitudes follow.

  // The lines' records. The height is out of range if a number turned out to be unusual.
  lows: [u64; max_lines] = [0; max_lines],
  highs: [u64; max_lines] = [0; max_lines],
  pub readonly heights: [u64; max_lines] = [0; max_lines],
  pub readonly magnitudes: [magnitudes.Code; max_lines] = [magnitudes.unknown; max_lines],
} where 0 <= count <= max_lines

pub fn Batch.new() -> Batch { Batch {} }

// Reads the lines from `start` on, and stops at one that has another shape or is near the end.
pub fn Batch.read(edit self, text: [u8], start: Size, catalog: Catalog, has_magnitudes: Bool) {
  @cut(text, start, has_magnitudes)
  @convert(u64(Int(catalog)))
  if has_magnitudes { @read_magnitudes(text) }
}

pub inline fn Batch.record(self, line: Size) -> Record {
  Record { low: @lows[line], middle: u32.wrap(@heights[line]), high: @highs[line] }
}

// Each kind of catalog gets a loop of its own.
simd fn Batch.cut(edit self, text: [u8], start: Size, has_magnitudes: Bool) {
  if has_magnitudes { @cut_lines(text, start, true) } else { @cut_lines(text, start, false) }
}

inline fn Batch.cut_lines(edit self, text: [u8], start: Size, has_magnitudes: Bool) {
  var count = 0, at = start
  while count < max_lines and at <= text.size - lookahead {
    line = text[at..at + lookahead]

    // The next line is found first, so that the processor can start on it during this one.
    end = masks.first_set_bit(masks.bitmask_x64(k => line[k] == '\n'))
    if end == 64 { break }

    // Only the marks between the numbers have to be looked at one by one.
    var marks = masks.bitmask_x64(k => is_mark(line[k]))
    id_end = next_mark(edit marks)
    if line[id_end] != ',' { break }
    @id_sizes[count] = u8(id_end)
    for word in 0..3 { @id_words[word][count] = line.load_le64(8 * word) }

    ra_point = next_mark(edit marks)
    ra_end = next_mark(edit marks)
    if line[ra_point] != '.' or line[ra_end] != ',' { break }
    @ras.set(count, line, id_end + 1, ra_point, ra_end)

    sign_size = Int(line[ra_end + 1] == '-')
    marks &= marks -% u64(sign_size)
    dec_point = next_mark(edit marks)
    dec_end = next_mark(edit marks)
    if line[dec_point] != '.' { break }
    @decs.set(count, line, ra_end + 1 + sign_size, dec_point, dec_end)
    @are_south[count] = u8(sign_size)
    if has_magnitudes {
      if line[dec_end] != ',' { break }
      @dec_ends[count] = u8(dec_end)
    } else if dec_end < end and (dec_end < end - 1 or line[dec_end] != '\r') {
      break
    }

    @starts[count] = at
    at += end + 1
    count += 1
  }

  @starts[count] = at
  @count = count
}

fn Batch.read_magnitudes(edit self, text: [u8]) {
  for line in 0..@count {
    field = text[@starts[line] + @dec_ends[line] + 1..@starts[line + 1] - 1].trim()
    magnitude = magnitudes.parse(field)
    @magnitudes[line] = magnitudes.encode(magnitude)
    if magnitude is none and not field.is_empty() { @heights[line] = unusual }
  }
}

// A mark is any byte but a digit. Moving the ten digits to the very top of an i8's range leaves
// every other byte below them, so one signed comparison does the work of two.
inline fn is_mark(byte: u8) -> Bool { i8.wrap(byte +% digits_to_top) < i8('0' + digits_to_top) }

const digits_to_top: u8 = 127 - '9'

// How far into a line a mark is, or 64 if there are no more.
type Offset = Int where 0 <= it <= 64

inline fn next_mark(edit marks: u64) -> Offset {
  offset = masks.first_set_bit(marks)
  marks = masks.clear_first_set_bit(marks)
  offset
}

// The mask for n places begins n bytes before the zeros do. Those begin in the middle of a cache
// line, so that a mask is read from just one.
const place_masks = make_place_masks()

fn make_place_masks() -> [u8; 192] {
  var bytes = [u8(0); 192]
  bytes[..96].fill(0x0f)
  bytes
}

inline fn Angles.set(edit self, index: Size, line: [u8], start: Size, point: Offset, end: Offset) {
  @beginnings[index] = line.load_le32(start)
  mask = place_masks[97 + point - end..][..16]
  var places = [u8(0); 16]
  for k in 0..16 { places[k] = line[point + 1 + k] & mask[k] }
  for k in 0..16 { @places[16 * index + k] = places[k] }
}

// An angle or a height that isn't for this module to read.
const unusual = u64(1) << 62

simd fn Batch.convert(edit self, catalog: u64) {
  for group in 0..@count.ceil_div(8) {
    ras = @ras.convert(8 * group)
    latitudes = @decs.convert(8 * group)
    for k in 0..8 {
      line = 8 * group + k
      text = (@id_words[0][line], @id_words[1][line], @id_words[2][line])
      size = u64(@id_sizes[line])
      height = if u64(@are_south[line]) == 1 {
        quarter_turn -% latitudes[k]
      } else {
        quarter_turn +% latitudes[k]
      }

      record = Record.new(catalog, Digits.new(text, size), ras[k], height)
      is_usual = is_usual_id(text.0, size) & (ras[k] < full_turn) & (latitudes[k] <= quarter_turn)
      @lows[line] = record.low
      @highs[line] = record.high
      @heights[line] = if is_usual { height } else { unusual }
    }
  }
}

// It has no leading zero, and is less than 92 followed by 17 zeros, so it's surely in range.
inline fn is_usual_id(text: u64, size: u64) -> Bool {
  is_large = ((text & 0xff) == '9') & ((text & 0x0e00) != 0)
  ((text & 0xff) != '0') & (size >= 1) & (size <= if is_large { 18 } else { 19 })
}

// The eighth decimal place of a degree is a whole number of microarcseconds.
const eighth_place: u64 = degree / 100_000_000

// The next eight places are added up with 50 bits after the point.
const one: u64 = 1 << 50
const sixteenth_place: u64 = eighth_place * one / 100_000_000

// `catalogs.parse_angle` rounds to a float twice before it rounds to a microarcsecond, and those
// can move an angle by 0.00023. One that's within twice that of a half is left to it.
const too_close: u64 = one / 2048

// Returns eight angles in microarcseconds.
inline fn Angles.convert(self, first: Size) -> [u64; 8] {
  var eights = [u64(0); 16], angles = [u64(0); 8]
  for half in 0..2 {
    places = @places[16 * first + 64 * half..][..64]
    var twos = [i16(0); 32], fours = [u32(0); 16]
    for k in 0..32 {
      twos[k] = i16((places.load_le16(2 * k) *% (10 * 0x100 + 1)) >> 8)
    }

    for k in 0..16 {
      fours[k] = u32.wrap(i32(twos[2 * k]) * 100 + i32(twos[2 * k + 1]))
    }

    for k in 0..8 {
      eights[8 * half + k] = u64(fours[2 * k]) * 10_000 + u64(fours[2 * k + 1])
    }
  }

  for k in 0..8 {
    (early, late) = (u64(u32.wrap(eights[2 * k])), u64(u32.wrap(eights[2 * k + 1])))
    rest = late * sixteenth_place + (one / 2 + too_close)
    angle =
      u64(whole_degrees(@beginnings[first + k])) * degree + early * eighth_place + (rest >> 50)
    angles[k] = if rest & (one - 1) < 2 * too_close { unusual } else { angle }
  }

  angles
}

// Returns the one to three digits before the point, or else too many degrees for any angle.
inline fn whole_degrees(text: u32) -> u32 {
  // A digit has this bit set, and a point doesn't.
  is_digit = [text & 0x10 != 0, text & 0x1000 != 0, text & 0x10_0000 != 0, text & 0x1000_0000 != 0]
  one_digit = text & 0xf
  two_digits = 10 * one_digit + ((text >> 8) & 0xf)
  three_digits = 10 * two_digits + ((text >> 16) & 0xf)
  longer = if is_digit[2] {
    if is_digit[3] { 1000 } else { three_digits }
  } else {
    two_digits
  }

  if is_digit[0] {
    if is_digit[1] { longer } else { one_digit }
  } else {
    1000
  }
}
