test "stars are read back from where they were written" (stars: List<Star>) {
  var bytes = List.filled(stars.size * record_size, u8(0))
  for index, star in stars { Record.of(star).store(edit bytes.chunk(index, record_size)) }
  expect List.filled_by(stars.size, index => at(bytes, index).star()) == stars
}

test "an id of any length is read back" {
  for id in [10.pow(each(0..=18)), Int.max_value()] {
    expect Digits.of(id).number() == id and Digits.of(id - 1).number() == id - 1
  }
}
