test "stars are read back from where they were written" (stars: List<Star>) {
  var bytes = List<u8>()
  for star in stars { put(edit bytes, star) }
  expect bytes.chunks(record_size).map(record => decode(record)) == stars
}
