import ./sky { Dec }

test "a rough cosine is within a millionth of the true one" (dec: Dec) {
  y = to_ticks(u64(dec + quarter_turn))
  exact = (F64(min(Int(y), turn_ticks / 2 - Int(y))) * 2.0 * pi / F64(turn_ticks)).sin()
  expect F64(cosine_at(y)).is_near(exact, 1e-6 * exact)
}
