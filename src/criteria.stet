// What `pick` asks of a pair of stars.
import ./bands { Bands }
import ./magnitudes { Contrast, Magnitude, Source }
import ./pick_rules { rules_out }
import ./sky { Arc, separation_within }

pub data Criteria {
  radius: Arc,
  clear: Arc,
  contrast: Contrast? = none,
  brightest: Magnitude? = none,
  faintest: Magnitude? = none,
} where radius <= clear

// A neighbor of the B star is within `radius + clear` of the A star, and these reach twice `clear`.
pub fn Criteria.bands(self) -> Bands { Bands { radius: @clear } }

pub fn Criteria.uses_magnitudes(self) -> Bool {
  @contrast is not none or @brightest is not none or @faintest is not none
}

pub fn Criteria.is_in_range(self, magnitude: Magnitude?) -> Bool {
  known = magnitude else return @brightest is none and @faintest is none
  (@brightest else known) <= known <= (@faintest else known)
}

// Whether a third star stops a pair from being picked. Inside the radius, even a harmless one does,
// since the match is then ambiguous or crowded.
pub inline fn Criteria.spoils(self, a: Source, b: Source, other: Source) -> Bool {
  claim result == rules_out(self, a, b, other)

  own = if other.star.catalog is :a { a.magnitude } else { b.magnitude }
  limit = if @is_harmless(other.magnitude, own) { @radius } else { @clear }
  separation_within(a.star, other.star, limit) is not none
    or separation_within(b.star, other.star, limit) is not none
}

fn Criteria.is_harmless(self, neighbor: Magnitude?, own: Magnitude?) -> Bool {
  (some(contrast), some(faint), some(bright)) = (@contrast, neighbor, own) else return false
  faint - bright >= contrast
}
