// A circle of sky around a target, such as the field that `--around` and `--within` give.
import ./bands { Bands }
import ./sky { Arc, Dec, Ra, Star, half_turn, separation, separation_within }

pub data Field { ra: Ra, dec: Dec, radius: Arc }

pub const whole_sky = Field { ra: 0, dec: 0, radius: half_turn }

pub inline fn Field.is_whole_sky(self) -> Bool { @radius == half_turn }

// Whether a star at this position is at most the radius from the target.
pub inline fn Field.has(self, ra: Ra, dec: Dec) -> Bool {
  claim every star: Star {
    if star.ra == ra and star.dec == dec and separation(@target(), star) returns arc {
      result == (arc <= @radius)
    }
  }

  @is_whole_sky() or separation_within(@target(), star_at(ra, dec), @radius) is not none
}

// Returns a field that also has every star that can affect the line of one in this field.
pub fn Field.with_margin(self, bands: Bands) -> Field {
  Field { ..self, radius: min(@radius + bands.reach(), half_turn) }
}

pub inline fn Field.target(self) -> Star { star_at(@ra, @dec) }

// The distance test ignores a star's catalog and id.
inline fn star_at(ra: Ra, dec: Dec) -> Star { Star { catalog: :a, id: 0, ra, dec } }
