import random
import ./made_up { scatter }
import ./sky { Star, degree, quarter_turn }

// Returns whether it gave an answer.
fn expect_same_as_plain(one: Star, other: Star) -> Bool {
  quick = quick_separation(Record.of(one), Record.of(other))
  expect quick == limit or Int(quick) == sky.separation(one, other)
  quick < limit
}

test "a quick separation is the plain one, at extremes" (one: Star, other: Star) {
  _ = expect_same_as_plain(one, other)
}

test "a quick separation is the plain one, at every scale" (seed: Int) {
  var rng = random.new(seed), answers = 0
  for bits in 0..=39 {
    polar = rng.below(rng.choice([1 << bits, degree, quarter_turn]) else never) % quarter_turn
    dec = if rng.chance(0.5) { quarter_turn - polar } else { polar - quarter_turn }
    one = Star {
      catalog: :a,
      id: 0,
      ra: if rng.chance(0.2) { 0 } else { rng.below(full_turn) },
      dec,
    }

    (other_ra, other_dec) = scatter(edit rng, one.ra, one.dec, 1 << bits)
    other = Star { ..one, ra: other_ra, dec: other_dec }
    answers += Int(expect_same_as_plain(one, other))
  }

  expect answers > 5
}
