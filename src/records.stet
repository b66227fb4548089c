// How a star is stored, on disk and in a tile. A record is 160 bits, from the lowest:
//
//   64  the id's first 16 digits
//   40  the height, which is the declination measured from the south pole
//   14  the rest of the id
//    1  set if the star is from catalog B
//   41  the right ascension
//
// An id is only read and printed, so it stays in decimal. The fields are all u64s, and take only
// masks and shifts, so that a loop over many records can use vector instructions.
part proofs/records

import ./sky { Star, full_turn, half_turn, quarter_turn }

pub const record_size = 20

// An id of up to 19 digits. Byte n of `first` has digit n in its low half and digit n + 8 in its
// high half. For a longer id, `rest` has the next three in the same way, and above those how many
// of them count. Otherwise it's the number of digits. Places past the last digit may hold anything.
pub data Digits { first: u64, rest: u64 }

const low_halves: u64 = 0x0f0f_0f0f_0f0f_0f0f
const ascii_zeros: u64 = 0x3030_3030_3030_3030

// The text is in three little-endian words.
pub inline fn Digits.new(text: (u64, u64, u64), size: u64) -> Digits {
  last_three = (text.2 & 0x0f0f) | ((text.2 >> 12) & 0xf0)
  Digits {
    first: (text.0 & low_halves) | ((text.1 & low_halves) << 4),
    rest: if size > 16 { ((size & 3) << 12) | last_three } else { size },
  }
}

pub inline fn Digits.size(self) -> u64 {
  if @rest >= 1 << 12 { 16 | (@rest >> 12) } else { @rest }
}

pub inline fn Digits.text(self) -> (u64, u64, u64) {
  (
    (@first & low_halves) | ascii_zeros,
    ((@first >> 4) & low_halves) | ascii_zeros,
    (@rest & 0x0f0f) | ((@rest & 0xf0) << 12) | ascii_zeros,
  )
}

fn Digits.of(id: sky.Id) -> Digits {
  claim result.rest < 1 << 14
  claim result.is_decimal() and result.leading(Int(result.size())) == id

  size = if id < 10 { 1 } else { u64(id).ilog10() + 1 }
  var text = [u8(0); 24], rest = id
  for place in reverse 0..size {
    invariant rest == without_last(id, size - place) and 0 <= rest < 10.power(place)
    invariant every n in place..size { text[n] == without_last(id, size - 1 - n) % 10 }

    text[place] = u8(rest % 10)
    rest /= 10
  }

  digits = Digits.of_bytes(text, size)
  proof digits_add_up(digits, id, size, size)
  digits
}

inline fn Digits.of_bytes(text: [u8; 24], size: Int) -> Digits {
  proved require 1 <= size <= 19
  claim result.rest < 1 << 14 and result.size() == size
  claim every n in 0..size { result.digit(n) == text[n] % 16 }

  words = (text.load_le64(0), text.load_le64(8), text.load_le64(16))
  proof {
    loaded_digits(text, 0)
    loaded_digits(text, 8)
    loaded_digits(text, 16)
    digits_are_kept(words, u64(size))
  }

  Digits.new(words, u64(size))
}

fn Digits.number(self) -> sky.Id {
  claim if @is_decimal() { result == @leading(Int(@size())) }

  size = Int(@size())
  (first, second, third) = @text()
  proof if @is_decimal() { words_add_up(self, size) }
  var number = leading_digits(first, min(size, 8))
  if size > 8 {
    number = number * powers_of_ten[min(size - 8, 8)] + leading_digits(second, min(size - 8, 8))
  }

  if size > 16 {
    number * powers_of_ten[size - 16] + leading_digits(third, size - 16)
  } else {
    number
  }
}

const powers_of_ten = [1, 10, 100, 1000, 10_000, 100_000, 1_000_000, 10_000_000, 100_000_000]

// Returns the number that a word of text begins with.
inline fn leading_digits(word: u64, count: Int) -> Int {
  require 1 <= count <= 8
  claim if every n in 0..count { digit_in(word, n) <= 9 } { result == number_in(word, count) }

  // Shifting the digits to the end of the word puts zeros before them.
  digits = (word & low_halves) <<% (64 - 8 * count)
  proof if every n in 0..count { digit_in(word, n) <= 9 } { zeros_add_nothing(word, count, digits) }
  eight_digits(digits)
}

inline fn eight_digits(digits: u64) -> Int {
  claim if is_eight_digits(digits) { result == sum_of_eight(digits) } by bits

  pairs = ((digits *% (10 * 0x100 + 1)) >> 8) & 0x00ff_00ff_00ff_00ff
  fours = ((pairs *% (100 * 0x1_0000 + 1)) >> 16) & 0x0000_ffff_0000_ffff
  Int((fours *% (10_000 * 0x1_0000_0000 + 1)) >> 32)
}

pub data Record { low: u64, middle: u32, high: u64 }

// The right ascension is the top of `high`, so the bits below this are free in a sort key.
pub const ra_shift = 23

// `catalog` is 0 for A and 1 for B.
pub inline fn Record.new(catalog: u64, id: Digits, ra: u64, height: u64) -> Record {
  high = (ra <<% ra_shift) | (catalog <<% 22) | (id.rest <<% 8) | (height >> 32)
  Record { low: id.first, middle: u32.wrap(height), high }
}

pub fn Record.of(star: Star) -> Record {
  claim result.is_star() and result.decoded() == star

  proof fields_are_kept_apart(
    u64(Int(star.catalog)),
    Digits.of(star.id),
    u64(star.ra),
    u64(star.dec + quarter_turn),
  )
  Record.new(u64(Int(star.catalog)), Digits.of(star.id), u64(star.ra), u64(star.dec + quarter_turn))
}

pub spec fn record_in(bytes: [u8], index: Int) -> Record {
  opaque

  start = index * record_size
  if start < 0 or start + record_size > bytes.size { return Record { low: 0, middle: 0, high: 0 } }
  record = bytes[start..start + record_size]
  Record { low: record.load_le64(0), middle: record.load_le32(8), high: record.load_le64(12) }
}

// Returns record number `index` of some consecutive ones.
pub inline fn at(bytes: [u8], index: Size) -> Record {
  claim result == record_in(bytes, index)

  start = index * record_size
  record = bytes[start..start + record_size]
  Record { low: record.load_le64(0), middle: record.load_le32(8), high: record.load_le64(12) }
}

// The same as `at(bytes, index).height()`, in one load.
pub inline fn height_at(bytes: [u8], index: Size) -> u64 {
  claim if (index + 1) * record_size <= bytes.size { result == record_in(bytes, index).height() }

  bytes.load_le64(index * record_size + 8) & ((1 << 40) - 1)
}

pub inline fn Record.store(self, edit bytes: [u8]) {
  require bytes.size == record_size
  claim at(bytes, 0) == self

  bytes.store_le64(0, @low)
  bytes.store_le32(8, @middle)
  bytes.store_le64(12, @high)
}

pub inline fn Record.store_at(self, edit bytes: [u8], index: Size) {
  claim record_in(bytes, index) == self
  claim every earlier in 0..index { record_in(bytes, earlier) == record_in(old bytes, earlier) }

  @store(edit bytes.chunk(index, record_size))
}

pub inline fn Record.ra(self) -> u64 { @high >> ra_shift }

pub inline fn Record.height(self) -> u64 { ((@high & 0xff) << 32) | u64(@middle) }

pub inline fn Record.dec(self) -> Int { dec_at(@height()) }

pub inline fn dec_at(height: u64) -> Int { Int(height) - quarter_turn }

pub inline fn Record.catalog(self) -> u64 { (@high >> 22) & 1 }

pub inline fn Record.digits(self) -> Digits { Digits { first: @low, rest: (@high >> 8) & 0x3fff } }

// Whether every field is in its range.
pub spec fn Record.is_star(self) -> Bool {
  opaque

  id = @digits()
  @ra() < full_turn
    and @height() <= half_turn
    and id.is_decimal()
    and id.leading(Int(id.size())) <= Int.max_value()
}

// The same as `star`, but with a value for every record.
pub spec fn Record.decoded(self) -> Star {
  opaque

  claim if @is_star() {
    result.ra == @ra()
      and result.dec == Int(@height()) - quarter_turn
      and (result.catalog is :b) == (@catalog() == 1)
  }

  if not @is_star() { return Star { catalog: :a, id: 0, ra: 0, dec: 0 } }
  Star {
    catalog: if @catalog() == 1 { :b } else { :a },
    id: @digits().leading(Int(@digits().size())),
    ra: Int(@ra()),
    dec: Int(@height()) - quarter_turn,
  }
}

// Only this program writes records, so a field that's out of range is a bug, and panics.
pub inline fn Record.star(self) -> Star {
  claim if @is_star() { result == @decoded() }

  Star {
    catalog: if @catalog() == 1 { :b } else { :a },
    id: @digits().number(),
    ra: Int(@ra()),
    dec: @dec(),
  }
}

pub proof fn fields_are_kept_apart(catalog: u64, id: Digits, ra: u64, height: u64) {
  require catalog <= 1, id.rest < 1 << 14, ra < full_turn, height <= half_turn

  claim Record.new(catalog, id, ra, height).catalog() == catalog by bits
  claim Record.new(catalog, id, ra, height).digits() == id by bits
  claim Record.new(catalog, id, ra, height).ra() == ra by bits
  claim Record.new(catalog, id, ra, height).height() == height by bits
}

// Nothing calls this. It states the round trip, for every star, as a claim.
pub fn reads_back(star: Star) -> Bool {
  claim result
  claim never panics

  var bytes = [u8(0); record_size]
  Record.of(star).store(edit bytes)
  at(bytes, 0).star() == star and height_at(bytes, 0) == at(bytes, 0).height()
}
