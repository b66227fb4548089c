import random
import ./made_up { scatter }
import ./sky { Star, degree, quarter_turn }

fn quick_separation(one: Star, other: Star) -> Arc {
  var pairs = Pairs {}
  pairs.set(0, Record.of(one), Record.of(other))
  pairs.measure(1)
  pairs.separation(0, Record.of(one), Record.of(other))
}

test "a quick separation is the plain one, at extremes" (one: Star, other: Star) {
  expect quick_separation(one, other) == sky.separation(one, other)
}

test "a quick separation is the plain one, at every scale" (seed: Int) {
  var rng = random.new(seed)
  for bits in 0..=39 {
    polar = rng.below(rng.choice([1 << bits, degree, quarter_turn]) else never) % quarter_turn
    dec = if rng.chance(0.5) { quarter_turn - polar } else { polar - quarter_turn }
    one = Star {
      catalog: :a,
      id: 0,
      ra: if rng.chance(0.2) { 0 } else { rng.below(full_turn) },
      dec,
    }

    (other_ra, other_dec) = scatter(edit rng, one.ra, one.dec, 1 << bits)
    other = Star { ..one, ra: other_ra, dec: other_dec }
    expect quick_separation(one, other) == sky.separation(one, other)
  }
}
