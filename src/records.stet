// How a star is stored, on disk and in a tile. A record is 160 bits, from the lowest:
//
//   64  the id's last 16 digits, or all of them if it has no more (see `Digits`)
//   41  the right ascension
//    1  set if the star is from catalog B
//   10  the number that's made of any digits before the last 16
//    4  how many digits the first field has, less one
//   40  the height, which is the declination measured from the south pole
//
// An id is only read and printed, so it stays in decimal.
import ./sky { Catalog, Ra, Star, half_turn, quarter_turn }

pub const record_size = 20

pub type Height = Int where 0 <= it <= half_turn
pub type Head = Int where 0 <= it < 1 << 10
pub type DigitCount = Int where 1 <= it <= 16

// An id in decimal. Byte n of `packed` has digit n in its low half, and digit n + 8 in its high
// half. So it takes just a mask and a shift to make it from text, or text from it. Places past
// `count` may hold anything.
pub data Digits { head: Head, packed: u64, count: DigitCount }

const low_halves: u64 = 0x0f0f_0f0f_0f0f_0f0f
const ascii_zeros: u64 = 0x3030_3030_3030_3030

// `text` begins with the `count` digits that follow the head.
pub inline fn Digits.new(head: Head, text: [u8], count: DigitCount) -> Digits {
  require text.size >= 16

  packed = (text.load_le64(0) & low_halves) | ((text.load_le64(8) & low_halves) << 4)
  Digits { head, packed, count }
}

// Returns the digits after the head as 16 bytes of text, in two little-endian words.
pub inline fn Digits.text(self) -> (u64, u64) {
  ((@packed & low_halves) | ascii_zeros, ((@packed >> 4) & low_halves) | ascii_zeros)
}

const head_unit = 10_000_000_000_000_000

fn Digits.of(id: sky.Id) -> Digits {
  count = if id < 10 { 1 } else { min(u64(id).ilog10() + 1, 16) }
  var text = [u8(0); 16], rest = id
  for place in reverse 0..count {
    text[place] = u8(rest % 10)
    rest /= 10
  }

  Digits.new(id / head_unit, text, count)
}

inline fn Digits.number(self) -> sky.Id {
  // Shifting the digits to the end of their word puts zeros before them.
  (first, second) = (@packed & low_halves, (@packed >> 4) & low_halves)
  if @count <= 8 { return eight_digits(first <<% (64 - 8 * @count)) }
  @head * head_unit
    + eight_digits(first) * powers_of_ten[@count - 8]
    + eight_digits(second <<% (128 - 8 * @count))
}

const powers_of_ten = [1, 10, 100, 1000, 10_000, 100_000, 1_000_000, 10_000_000, 100_000_000]

// Each byte of `word` is a digit from 0 to 9, and the lowest byte is the first.
pub inline fn eight_digits(word: u64) -> Int {
  pairs = ((word *% (10 * 0x100 + 1)) >> 8) & 0x00ff_00ff_00ff_00ff
  fours = ((pairs *% (100 * 0x1_0000 + 1)) >> 16) & 0x0000_ffff_0000_ffff
  Int((fours *% (10_000 * 0x1_0000_0000 + 1)) >> 32)
}

pub type Record { low: u64, middle: u64, high: u32 }

pub inline fn Record.new(catalog: Catalog, id: Digits, ra: Ra, height: Height) -> Record {
  middle = u64(ra)
    | (u64(Int(catalog)) << 41)
    | (u64(id.head) << 42)
    | (u64(id.count - 1) << 52)
    | (u64(height) <<% 56)
  Record { low: id.packed, middle, high: u32(height >> 8) }
}

pub fn Record.of(star: Star) -> Record {
  Record.new(star.catalog, Digits.of(star.id), star.ra, star.dec + quarter_turn)
}

// Returns record number `index` of some consecutive ones.
pub inline fn at(bytes: [u8], index: Size) -> Record {
  record = bytes[index * record_size..][..record_size]
  Record { low: record.load_le64(0), middle: record.load_le64(8), high: record.load_le32(16) }
}

pub inline fn Record.store(self, edit bytes: [u8]) {
  require bytes.size == record_size

  bytes.store_le64(0, @low)
  bytes.store_le64(8, @middle)
  bytes.store_le32(16, @high)
}

pub inline fn Record.ra(self) -> Int { Int(@middle & ((1 << 41) - 1)) }

pub inline fn Record.height(self) -> Int { (Int(@high) << 8) + Int(@middle >> 56) }

// This is 0 for A and 1 for B.
pub inline fn Record.catalog_number(self) -> u8 { u8((@middle >> 41) & 1) }

pub inline fn Record.digits(self) -> Digits {
  Digits { head: Int((@middle >> 42) & 0x3ff), packed: @low, count: Int((@middle >> 52) & 0xf) + 1 }
}

// Only this program writes records, so a field that's out of range is a bug, and panics.
pub inline fn Record.star(self) -> Star {
  Star {
    catalog: if @catalog_number() == 1 { :b } else { :a },
    id: @digits().number(),
    ra: @ra(),
    dec: @height() - quarter_turn,
  }
}

// Nothing calls this. It states the round trip, for every star, as a claim.
pub fn reads_back(star: Star) -> Bool {
  tested claim result

  var bytes = [u8(0); record_size]
  Record.of(star).store(edit bytes)
  at(bytes, 0).star() == star
}
