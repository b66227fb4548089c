import random { Rng }
import ./catalogs

// Returns whether the line was taken as a usual one.
fn expect_same_as_plain(line: [u8], ending: Str, has_magnitudes: Bool = false) -> Bool {
  text = concat([line, ending, "1,2.0,3.0\n".repeat(10)])
  var batch = Batch.new()
  batch.read(text, 0, :b, has_magnitudes)
  if batch.count == 0 or batch.heights[0] == unusual { return false }
  first_line = text.cut('\n').0
  expect batch.starts[1] == first_line.size + 1
  expect (batch.record(0).star(), magnitudes.decode(batch.magnitudes[0]))
    == catalogs.parse_line(first_line, :b, has_magnitudes)
  true
}

test "usual lines are read quickly" {
  line = each(
    "5619061936323078647,119.77026672964648,-26.293457204255564",
    "1,201.895593,-89.998595",
    "12345678901234567,0.0,90.0",
    "1234567890123456,359.99999999,-0.000000001",
  )

  expect expect_same_as_plain(line, each("\n", "\r\n"))
}

test "lines at the limits are read as the plain parser reads them" {
  for id in ["", "0", "007", "9199999999999999999", "9223372036854775808", "10000000000000000000"] {
    for ra in [
      "1.5", "1.", ".5", "1", "-0.0", "0360.0", "360.0", "359.99999999999", "360.1", "1.5e1",
    ] {
      for dec in [
        "-90.0", "90.0000000001", "90.00000001", "-.5", "--1.0", "1-.0", "1.0,", "1.0\r ",
      ] {
        _ = expect_same_as_plain("{id},{ra},{dec}", "\n")
      }
    }
  }
}

fn any_digits(edit rng: Rng, count: Int) -> Text {
  List.filled_by(count, _ => "{rng.below(10)}").join("")
}

fn any_angle(edit rng: Rng, limit: Int) -> Text {
  if rng.chance(0.5) {
    return "{rng.below(limit)}.{any_digits(edit rng, rng.between(1, 22))}"
  }

  // This one is close to halfway between two microarcseconds.
  microarcseconds = F64(rng.below(limit * degree)) + 0.5 + (rng.float() - 0.5) * 0.002
  (microarcseconds / F64(degree)).to_fixed(rng.between(12, 17))
}

test "generated and damaged lines are read as the plain parser reads them" (seed: Int) {
  var rng = random.new(seed), taken = 0
  for _ in 0..100 {
    id = any_digits(edit rng, rng.between(1, 20))
    sign = if rng.chance(0.5) { "-" } else { "" }
    var line = copy "{id},{any_angle(edit rng, 362)},{sign}{any_angle(edit rng, 92)}".bytes
    taken += Int(expect_same_as_plain(line, "\n"))

    line[rng.below(line.size)] = rng.choice(",.-+ e/:\r\n\u{b0}".bytes) else never
    _ = expect_same_as_plain(line, "\n")
  }

  expect taken > 10
}

test "a line is read quickly just if it has as many fields as its header" {
  (line, ending) = ("1,201.895593,-89.998595", each("\n", "\r\n"))
  longer = "{line},{each("", "8", "-1.46", "17.123456789")}"
  expect expect_same_as_plain(longer, ending, true)
  expect not expect_same_as_plain(longer, ending, false)
  expect not expect_same_as_plain(line, ending, true)
}

test "generated and damaged lines with magnitudes are read as the plain parser does" (seed: Int) {
  var rng = random.new(seed), taken = 0
  for _ in 0..100 {
    magnitude = "{rng.between(-11, 41)}.{any_digits(edit rng, rng.below(8))}"
    place = "{any_angle(edit rng, 362)},{any_angle(edit rng, 92)}"
    var line = copy "{any_digits(edit rng, rng.between(1, 20))},{place},{magnitude}".bytes
    taken += Int(expect_same_as_plain(line, "\n", true))

    line[rng.below(line.size)] = rng.choice(",.-+ e/:\r\n\u{b0}".bytes) else never
    _ = expect_same_as_plain(line, "\n", true)
  }

  expect taken > 10
}

test "every byte but a digit is a mark" {
  for byte in 0..256 { expect is_mark(u8(byte)) == not u8(byte).is_digit() }
}
