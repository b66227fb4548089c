import ./sky { arcsecond, degree, full_turn, quarter_turn }

test "a field includes its edge, across zero and over a pole" {
  across_zero = Field { ra: 3, dec: 0, radius: degree }
  expect across_zero.has(full_turn + 3 - degree, 0)
  expect not across_zero.has(full_turn + 2 - degree, 0)

  north = each(1, -1)
  over_a_pole = Field { ra: 0, dec: north * (quarter_turn - arcsecond), radius: 3 * arcsecond }
  expect over_a_pole.has(each(0, degree), north * quarter_turn)
  expect over_a_pole.has(half_turn, north * (quarter_turn - 2 * arcsecond))
  expect not over_a_pole.has(half_turn, north * (quarter_turn - 2 * arcsecond - 1))
}

test "a field of no radius has its target, and the widest has every star" (ra: Ra, dec: Dec) {
  expect Field { ra, dec, radius: 0 }.has(ra, dec)
  expect whole_sky.has(ra, dec)
}
