test "a half is rounded away from zero, and anything less isn't" {
  expect parse("1.0005") == 1001 and parse("-0.0505") == -51 and parse("8.0005") == 8001
  expect parse("8.0004999999999999999999999") == 8000 and parse("-0.0004") == 0
  expect parse("39.9995") == 40_000 and parse("5e-4") == 1 and parse("9e-5") == 0
}

test "a magnitude has to be in range as it's written" {
  expect parse(each("40", "40.000000", "4e1", "0040.")) == 40_000 and parse("-10") == -10_000
  expect parse(each("40.0004", "-10.00000000000000000001", "99.99", "-11", "1e2")) is none
}

test "there's no limit on the digits or the exponent" {
  (zeros, nines) = ("0".repeat(400), "9".repeat(400))
  expect parse("8{zeros}e-400") == 8000 and parse("0.{zeros}8e401") == 8000
  expect parse("0e{nines}") == 0 and parse("9e-{nines}") == 0
  expect parse("0.{zeros}1e{nines}") is none and parse(nines) is none
}

type Millionths = Int where -10_000_000 <= it <= 40_000_000

test "a magnitude is rounded as its millionths are, however it's written" (number: Millionths) {
  for millionths in [number, number / 500 * 500] {
    expected = millionths.sign() * ((millionths.abs() + 500) / 1000)
    expect parse((F64(millionths) / 1e6).to_fixed(6)) == expected
    expect parse("{millionths}e-6") == expected
    expect parse("{(F64(millionths) / 1e9).to_fixed(9)}E+3") == expected
  }
}

test "every short text is a magnitude just if it's a float that's in range" {
  var texts: List<Text> = [""]
  for _ in 0..=5 {
    for text in texts {
      expect (parse(text) is not none) == (text.to_float() is some(x) and -10.0 <= x <= 40.0)
    }

    texts = texts
      .filter(text => text.size < 5)
      .flat_map(text => { "04.e+- ".char_list().map(char => "{text}{char}") })
  }
}
