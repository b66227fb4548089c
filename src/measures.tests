import random
import ./sky { Dec }

test "a rough cosine is within a millionth of the true one" (dec: Dec) {
  y = to_ticks(u64(dec + quarter_turn))
  exact = exact_cosine(y)
  expect F64(cosine_at(y)).is_near(exact, 1e-6 * exact)
}

fn exact_cosine(y: u32) -> F64 {
  (F64(min(Int(y), turn_ticks / 2 - Int(y))) * 2.0 * pi / F64(turn_ticks)).sin()
}

// The cosine's series is worst at the equator, and a difference is rounded once it has 25 bits.
test "F32 arithmetic loses under a tenth of what the limits allow for" (seed: Int) {
  var rng = random.new(seed)
  for bits in 0..=31 {
    y = rng.choice([0, turn_ticks / 4, turn_ticks / 2, rng.below(turn_ticks / 2)]) else never
    other_y =
      (y + rng.between(-(1 << bits), 1 << bits) / (1 << rng.below(16))).clamp(0, turn_ticks / 2)
    dx = rng.between(0, 1 << bits)
    from = Point { x: u32(rng.below(turn_ticks)), y: u32(y), cosine: cosine_at(u32(y)) }
    to = Point { x: from.x +% u32(dx), y: u32(other_y), cosine: cosine_at(u32(other_y)) }

    exact = F64(other_y - y).hypot(F64(dx) * (exact_cosine(from.y) * exact_cosine(to.y)).sqrt())
    expect F64(from.measure_to(to)).sqrt().is_near(exact, 0.1 * float_error * exact)
  }
}
