// All that the proofs assume about trigonometry and rounding. The prover can't follow a sine, so
// these are only tested, at their worst cases, in bounds.tests. The program never calls them.
import ./bands { Bands }
import ./measures { Limits, Point, far, to_ticks }
import ./sky { Arc, Ra, Star, full_turn, half_turn, ra_gap, separation, separation_within }
import ./vectors { Vector }

// A star is no distance from itself, and each of the four tests below returns true, for all stars.
pub spec fn bounds_hold(bands: Bands) -> Bool {
  opaque

  every star: Star {
    every second: Star {
      every third: Star {
        try_bounds(bands, star, second, third) returns _ and try_bounds(bands, star, second, third)
      }
    }
  }
}

fn try_bounds(bands: Bands, star: Star, second: Star, third: Star) -> Bool {
  separation(star, star) == 0
    and ticks_keep_order(star.ra, second.ra)
    and limits_are_safe(bands, star, second)
    and margin_is_safe(bands, star, second, third)
    and width_is_enough(bands, star, second, third)
}

pub fn ticks_keep_order(one: Ra, other: Ra) -> Bool {
  one > other or to_ticks(u64(one)) <= to_ticks(u64(other))
}

// A star that passes the distance test is in the window, and measures at most `outside`. One that
// fails it measures at least `inside`.
pub fn limits_are_safe(bands: Bands, star: Star, other: Star) -> Bool {
  limits = Limits.new(bands, bands.band_of(star.dec))
  (from, to) = (Point.of(star), Point.of(other))
  if not (limits.inside <= limits.outside < far) { return false }
  if separation(star, other) <= bands.radius {
    limits.is_in_window(from, to) and from.measure_to(to) <= limits.outside
  } else {
    from.measure_to(to) >= limits.inside
  }
}

// Of two stars inside the radius, one that measures clearly more is further by the distance test.
pub fn margin_is_safe(bands: Bands, star: Star, near: Star, other: Star) -> Bool {
  least = separation_within(star, near, bands.radius) else return true
  arc = separation_within(star, other, bands.radius) else return true
  limits = Limits.new(bands, bands.band_of(star.dec))
  from = Point.of(star)
  least < arc
    or from.measure_to(Point.of(other)) <= limits.clearly_beyond(from.measure_to(Point.of(near)))
}

// A star's counterpart, and any star around that one, are within its band's half width.
pub fn width_is_enough(bands: Bands, star: Star, counterpart: Star, rival: Star) -> Bool {
  width = bands.half_width(bands.band_of(star.dec))
  if width == half_turn or separation(star, counterpart) > bands.radius { return true }
  ra_gap(star, counterpart) < width
    and (ra_gap(star, rival) < width or separation(counterpart, rival) > bands.radius)
}

// It's assumed apart from those, since only a field's margin needs it.
pub spec fn has_no_shortcuts() -> Bool {
  opaque

  every from: Star {
    every via: Star {
      every to: Star {
        is_no_shortcut(from, via, to) returns _ and is_no_shortcut(from, via, to)
      }
    }
  }
}

// Going by way of a third star is no shorter, but for a microarcsecond of rounding.
pub fn is_no_shortcut(from: Star, via: Star, to: Star) -> Bool {
  separation(from, to) <= separation(from, via) + separation(via, to) + 1
}

// This is assumed apart from them too, since only `match` makes trees.
pub spec fn chords_are_safe() -> Bool {
  opaque

  every star: Star {
    every other: Star {
      every limit: Arc {
        chord_is_safe(star, other, limit) returns _ and chord_is_safe(star, other, limit)
      }
    }
  }
}

// A star that passes the distance test isn't skipped by a tree for the length of its chord.
pub fn chord_is_safe(star: Star, other: Star, limit: Arc) -> Bool {
  Vector.of(star).squared_chord_to(Vector.of(other)) <= vectors.max_squared_chord(limit)
    or separation(star, other) > limit
}

// Whether `other` is in the patch of sky that's searched around a star.
pub spec fn is_in_reach(bands: Bands, star: Star, other: Star, half_width: Int) -> Bool {
  (other.dec - star.dec).abs() <= bands.reach()
    and (other.ra - (star.ra - half_width)).floor_mod(full_turn) < 2 * half_width
}

// That patch has all that can affect the star's line: its counterparts, and the stars around them.
pub proof fn two_steps_are_in_reach(bands: Bands, star: Star, counterpart: Star, rival: Star) {
  require bounds_hold(bands), separation_within(star, counterpart, bands.radius) is not none

  spec half_width = bands.half_width(bands.band_of(star.dec))
  claim is_in_reach(bands, star, counterpart, half_width)
  claim separation_within(counterpart, rival, bands.radius) is none
    or is_in_reach(bands, star, rival, half_width)

  prove width_is_enough(bands, star, counterpart, rival)
}

pub proof fn only_positions_count(bands: Bands, star: Star, twin: Star, other: Star) {
  require bounds_hold(bands), sky.is_same_place(star, twin)

  claim separation_within(star, other, bands.radius) == separation_within(twin, other, bands.radius)
  claim separation_within(other, star, bands.radius) == separation_within(other, twin, bands.radius)
}

pub proof fn distance_test_returns(bands: Bands, star: Star, other: Star) {
  require bounds_hold(bands)

  claim separation_within(star, other, bands.radius) returns _
}

pub proof fn ticks_are_in_order(bands: Bands, one: Int, other: Int) {
  require bounds_hold(bands), 0 <= one <= other < full_turn

  claim to_ticks(u64(one)) <= to_ticks(u64(other))

  star = Star { catalog: :a, id: 0, ra: one, dec: 0 }
  prove try_bounds(bands, star, Star { ..star, ra: other }, star)
}

pub proof fn measure_is_within_limits(bands: Bands, limits: Limits, star: Star, other: Star) {
  require bounds_hold(bands), identical(limits, Limits.new(bands, bands.band_of(star.dec)))

  spec measure = Point.of(star).measure_to(Point.of(other))
  claim limits.inside <= limits.outside < far
    and separation_within(star, star, bands.radius) is not none
  claim if separation_within(star, other, bands.radius) is none {
    measure >= limits.inside
  } else {
    measure <= limits.outside and limits.is_in_window(Point.of(star), Point.of(other))
  }

  prove try_bounds(bands, star, other, other)
  prove limits_are_safe(bands, star, other)
}

pub proof fn clearly_beyond_is_further(
  bands: Bands,
  limits: Limits,
  star: Star,
  near: Star,
  other: Star,
) {
  spec from = Point.of(star)

  require bounds_hold(bands), identical(limits, Limits.new(bands, bands.band_of(star.dec)))
  require from.measure_to(Point.of(other)) > limits.clearly_beyond(from.measure_to(Point.of(near)))

  claim if separation_within(star, near, bands.radius) is some(least)
      and separation_within(star, other, bands.radius) is some(arc) {
    least < arc
  }

  prove try_bounds(bands, star, near, other)
}

pub proof fn long_chord_is_further(
  star: Star,
  from: Vector,
  other: Star,
  to: Vector,
  arc: Arc,
  limit: Int,
) {
  require chords_are_safe(), from.is_of(star), to.is_of(other), vectors.is_limit_for(limit, arc)
  require from.squared_chord_to(to) > limit

  claim separation(star, other) returns _ and separation(star, other) > arc

  prove chord_is_safe(star, other, arc)
}
