// Writes the lines of the list, which is CSV with one for each star, or for each pick.
//
// Vector instructions make a batch's text in words of eight bytes, and work out where each goes. A
// word is then stored whole, and what's too much is overwritten by the next.
import ./magnitudes { Source }
import ./pairings { Pairings, max_pairings }
import ./records { Digits }
import ./separations
import ./sky { Arc, Star, arcsecond, degree }
import ./verdicts { Status }

pub const header = "catalog,id,counterpart,separation_arcsec,status\n"
pub const picks_header = "a_id,b_id,ra,dec,a_mag,b_mag,separation_arcsec\n"

const max_line_size = 68

// A line's pieces are at offsets that fit in a byte, so with this much room each needs no test.
const line_room = 256 + 24

// The list is `bytes[..size]`. The rest is spare room, which is kept to save clearing it again.
pub data Lines { bytes: List<u8> = [], size: Size = 0 }

type Words = [u64; max_pairings]
type HalfWords = [u32; max_pairings]
type Offsets = [u8; max_pairings]

pub type Formatter {
  stars: [Words; 3] = [[0; max_pairings]; 3],         // "A,541700"
  counterparts: [Words; 3] = [[0; max_pairings]; 3],  // ",541700"
  separations: Words = [0; max_pairings],             // ",0.15"
  last_places: HalfWords = [0; max_pairings],         // "2472"
  arcs: HalfWords = [0; max_pairings],
  leading_digits: HalfWords = [0; max_pairings],
  counterpart_at: Offsets = [0; max_pairings],
  separation_at: Offsets = [0; max_pairings],
  last_places_at: Offsets = [0; max_pairings],
  ending_at: Offsets = [0; max_pairings],  // This is 0 if the line has to be written the plain way.
}

pub fn Formatter.new() -> Formatter { Formatter {} }

// `out` is about to be filled to `planned_size`, or a batch more.
pub fn Formatter.add(edit self, pairings: Pairings, edit out: Lines, planned_size: Size) {
  require out.size < planned_size

  @set_separations(pairings)
  @prepare(pairings)
  if out.bytes.is_empty() {
    out.bytes.reserve_exact(planned_size + max_pairings * max_line_size + line_room)
  }

  out.bytes.grow_to(out.size + pairings.count * max_line_size + line_room, 0)
  var next: Size = 0
  loop {
    (next, out.size) = @put_lines(pairings, next, edit out.bytes, out.size)
    if next == pairings.count { return }

    (star, counterpart) = (pairings.stars.get(next).star(), pairings.counterparts.get(next).star())
    line = plain_line(star, counterpart, Status.all[pairings.statuses[next]])
    out.bytes[out.size..][..line.size].copy_from(line)
    out.size += line.size
    next += 1
  }
}

// A separation is a long chain of steps, so several vectors of them are worked on side by side.
const wide = 32

simd fn Formatter.set_separations(edit self, pairings: Pairings) {
  for group in 0..pairings.count.ceil_div(wide) {
    for k in 0..wide {
      i = wide * group + k
      @arcs[i] = separations.quick_separation(pairings.stars.get(i), pairings.counterparts.get(i))
    }
  }

  for group in 0..pairings.count.ceil_div(wide) {
    for k in 0..wide {
      i = wide * group + k
      arc = @arcs[i]
      leading = four_digits(arc / 10_000)
      @last_places[i] = four_digits(arc % 10_000)
      @leading_digits[i] = leading
    }
  }
}

simd fn Formatter.prepare(edit self, pairings: Pairings) {
  for group in 0..pairings.count.ceil_div(8) {
    for k in 0..8 {
      i = 8 * group + k
      (star, counterpart) = (pairings.stars.get(i), pairings.counterparts.get(i))
      (@stars[0][i], @stars[1][i], @stars[2][i]) =
        after(('A' + star.catalog()) | (',' << 8), 2, star.digits())
      (@counterparts[0][i], @counterparts[1][i], @counterparts[2][i]) =
        after(',', 1, counterpart.digits())

      (arc, leading) = (u64(@arcs[i]), u64(@leading_digits[i]))
      has_tens = arc >= 10 * arcsecond
      with_tens = ((leading & 0xffff) << 8) | ('.' << 24) | ((leading >> 16) << 32)
      @separations[i] = ',' | if has_tens { with_tens } else { (with_tens >> 16) << 8 }

      counterpart_at = 2 + star.digits().size()
      separation_at = counterpart_at + 1 + counterpart.digits().size()
      last_places_at = separation_at + if has_tens { 6 } else { 5 }

      // An unmatched star's ending goes over the two fields that it lacks.
      is_unmatched = u64(pairings.statuses[i]) == u64(Int(Status.unmatched))
      ending_at = if is_unmatched { counterpart_at } else { last_places_at + 4 }
      @counterpart_at[i] = u8.wrap(counterpart_at)
      @separation_at[i] = u8.wrap(separation_at)
      @last_places_at[i] = u8.wrap(last_places_at)
      @ending_at[i] = u8.wrap(if arc < separations.limit { ending_at } else { 0 })
    }
  }
}

// Returns the text of an id, with `size` bytes of `prefix` before it.
inline fn after(prefix: u64, size: Int, id: Digits) -> (u64, u64, u64) {
  require 1 <= size <= 2

  (first, second, third) = id.text()
  (up, down) = (8 * size, 64 - 8 * size)
  (prefix | (first <<% up), (first >> down) | (second <<% up), (second >> down) | (third <<% up))
}

// Returns the text of a number below 10,000. The last product divides both halves of a word at
// once.
inline fn four_digits(number: u32) -> u32 {
  hundreds = (number *% 5243) >> 19
  twos = hundreds | ((number -% hundreds *% 100) <<% 16)
  tens = ((twos *% 103) >> 10) & 0x000f_000f
  tens | ((twos -% tens *% 10) <<% 8) | 0x3030_3030
}

// Writes lines from number `first` on, at `start`. Returns the line that it stopped at, and where.
simd fn Formatter.put_lines(
  self,
  pairings: Pairings,
  first: Size,
  edit out: [u8],
  start: Size,
) -> (Size, Size) {
  var at = start
  for i in first..pairings.count {
    if @ending_at[i] == 0 { return (i, at) }
    out.prefetch(at + 512)
    edit line = out[at..at + line_room]
    for word in 0..3 { line.store_le64(8 * word, @stars[word][i]) }
    for word in 0..3 {
      line.store_le64(Int(@counterpart_at[i]) + 8 * word, @counterparts[word][i])
    }

    line.store_le64(@separation_at[i], @separations[i])
    line.store_le32(@last_places_at[i], @last_places[i])

    ending = endings[pairings.statuses[i]]
    line[Int(@ending_at[i])..][..16].copy_from(ending)
    at += Int(@ending_at[i]) + Int(ending[15])
  }

  (pairings.count, at)
}

// The text after a line's last number, for each status. The last byte is its size.
const endings = make_endings()

fn make_endings() -> [[u8; 16]; 4] {
  var all = [[u8(0); 16]; 4]
  for status in Status.all {
    text = if status is :unmatched { ",,,unmatched\n" } else { ",{status.name}\n" }
    edit ending = all[Int(status)]
    ending[..text.size].copy_from(text.bytes)
    ending[15] = u8(text.size)
  }

  all
}

fn plain_line(star: Star, counterpart: Star, status: Status) -> List<u8> {
  var line = List<u8>()
  line.reserve(max_line_size)
  line.extend(if star.catalog is :a { "A," } else { "B," })
  line.extend_number(star.id, 10)
  if status is not :unmatched {
    line.push(',')
    line.extend_number(counterpart.id, 10)
    line.push(',')
    put_arcseconds(edit line, sky.separation(star, counterpart))
  }

  ending = endings[Int(status)]
  line.extend(ending[..ending[15]])
  line
}

pub fn Lines.add_pick(edit self, a: Source, b: Source) {
  edit out = @bytes
  out.truncate(@size)
  for id in [a.star.id, b.star.id] {
    out.extend_number(id, 10)
    out.push(',')
  }

  for angle in [a.star.ra, a.star.dec] {
    put_degrees(edit out, angle)
    out.push(',')
  }

  for magnitude in [a.magnitude, b.magnitude] {
    if magnitude is some(known) { put_decimal(edit out, known, 1000) }
    out.push(',')
  }

  put_arcseconds(edit out, sky.separation(a.star, b.star))
  out.push('\n')
  @size = out.size
}

// Six places are exactly a microarcsecond, so this prints the very number that was tested.
fn put_arcseconds(edit out: List<u8>, arc: Arc) { put_decimal(edit out, arc, arcsecond) }

// A microarcsecond is 25/9 of the tenth place, so there's never a half to round.
fn put_degrees(edit out: List<u8>, angle: Int) {
  put_decimal(edit out, (25 * angle + 4).floor_div(9), 10_000_000_000)
}

// Writes `units / one` exactly, where `one` is a power of ten.
inline fn put_decimal(edit out: List<u8>, units: Int, one: Int) {
  if units < 0 { out.push('-') }
  out.extend_number(units.abs() / one, 10)

  // The extra leading 1 keeps the fraction's zeros, and then becomes the point.
  point = out.size
  out.extend_number(one + units.abs() % one, 10)
  out[point] = '.'
}

test "a separation is printed with six places" (arc: Arc) {
  var out = List<u8>()
  put_arcseconds(edit out, arc)
  expect out == (F64(arc) / 1e6).to_fixed(6).bytes
}

test "an angle is printed with ten places" (ra: sky.Ra, dec: sky.Dec) {
  for angle in [ra, dec, dec % 10] {
    var out = List<u8>()
    put_degrees(edit out, angle)
    expect out == (F64(angle) / F64(degree)).to_fixed(10).bytes
  }
}

test "every group of four digits is right" {
  for number in 0..10_000 {
    expect four_digits(u32(number)).le_bytes()[..] == number.zero_pad(4).bytes
  }
}

test "the longest line fits" {
  star = Star { catalog: :a, id: Int.max_value(), ra: 0, dec: 0 }
  expect plain_line(star, Star { ..star, ra: sky.half_turn }, :unambiguous).size == max_line_size
}
