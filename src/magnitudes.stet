// How bright a star is, in whole thousandths of a magnitude. Larger is fainter.
import ./sky { Star }

const min_magnitude = -10_000
const max_magnitude = 40_000
const max_contrast = max_magnitude - min_magnitude

pub type Magnitude = Int where min_magnitude <= it <= max_magnitude

// How much fainter one star is than another.
pub type Contrast = Int where 0 <= it <= max_contrast

// All that a catalog's line says. The magnitude is none if it's unknown, or there's no such column.
pub data Source { star: Star, magnitude: Magnitude? }

// How a magnitude is stored on disk.
pub type Code = u16

pub const unknown: Code = 0

pub inline fn encode(magnitude: Magnitude?) -> Code {
  claim decode(result) == magnitude

  if magnitude is some(known) { u16(known - min_magnitude + 1) } else { unknown }
}

pub inline fn decode(code: Code) -> Magnitude? {
  if code == unknown { none } else { Magnitude(Int(code) - 1 + min_magnitude) }
}

pub fn parse(text: [u8]) -> Magnitude? {
  Magnitude(try parse_thousandths(text, min_magnitude, max_magnitude))
}

pub fn parse_contrast(text: [u8]) -> Contrast? {
  Contrast(try parse_thousandths(text, 0, max_contrast))
}

// Reads a number that's from `low` to `high` thousandths, and rounds halves away from zero. It
// works on the digits, since the float that's nearest to 1.0005 is less than that.
fn parse_thousandths(text: [u8], low: Int, high: Int) -> Int? {
  require low <= 0 <= high

  (is_negative, unsigned) = cut_sign(text)
  limit = if is_negative { -low } else { high }
  end = unsigned.find_where(byte => byte is 'e' | 'E') else unsigned.size
  (whole, after_point) = unsigned[..end].cut('.')
  fraction = after_point else []
  size = whole.size + fraction.size
  if size == 0 { return none }

  // This many digits are worth a thousandth or more.
  var kept = whole.size + 3
  if end < unsigned.size { kept += try parse_exponent(unsigned[end + 1..], size + 20) }

  var number = 0, rounds_up = false, has_more = false
  for place in 0..max(size, kept) {
    byte = if place < whole.size { whole[place] } else { fraction.get(place - whole.size) else '0' }
    digit = try byte.to_digit(10)
    if place < kept { number = 10 * number + digit } else if digit > 0 { has_more = true }
    if place == kept { rounds_up = digit >= 5 }
    if number + Int(has_more) > limit { return none }
  }

  (number + Int(rounds_up)) * if is_negative { -1 } else { 1 }
}

// An exponent that's beyond `limit` has the same effect as the limit itself.
fn parse_exponent(text: [u8], limit: Size) -> Int? {
  (is_negative, digits) = cut_sign(text)
  if digits.is_empty() { return none }
  var number = 0
  for byte in digits { number = min(10 * number + (try byte.to_digit(10)), limit) }
  if is_negative { -number } else { number }
}

fn cut_sign(text: [u8]) -> (Bool, [u8]) {
  if text.strip_prefix("-") is some(rest) { return (true, rest) }
  (false, text.strip_prefix("+") else text)
}
