// Divides the sky into horizontal bands, and says how far along them a search has to look.
import ./sky { Arc, Dec, Star, arcsecond, half_turn, quarter_turn }

// Thinner bands would put fewer stars in a window, but each band costs a few reads.
const min_height = 60 * arcsecond

// Rounding can take half a microarcsecond off each of two separations.
const rounding_margin = 2

const max_bands = half_turn / min_height + 1

// Bands are numbered from the south pole.
pub type Band = Int where 0 <= it < max_bands

pub data Bands { radius: Arc }

// How far from a star another can be and still affect its verdict. That's twice the radius, since
// its counterpart may have a second counterpart on the far side.
pub fn Bands.reach(self) -> Int { 2 * @radius + rounding_margin }

pub fn Bands.height(self) -> Int { max(@reach(), min_height) }

pub fn Bands.band_of(self, dec: Dec) -> Band { (dec + quarter_turn) / @height() }

// Does the division of `band_of` with a product. A height is a declination from the south pole.
pub type BandFinder { reciprocal: u64, pub readonly bands: ProofOnly<Bands> }
  claim @reciprocal == (1 << 88) / @bands.height() + 1

// A band's height is from 2^25 to 2^41, so this fits, and is exact for any height under 2^40.
pub fn Bands.finder(self) -> BandFinder {
  claim result.bands == self

  BandFinder { reciprocal: u64((i128(1) << 88) / i128(@height()) + 1), bands: proof_only(self) }
}

pub inline fn BandFinder.band_at(self, height: u64) -> Size {
  claim if height < 1 << 40 { result == Int(height) / @bands.height() }
  claim if height <= half_turn { result == @bands.band_of(Int(height) - quarter_turn) }

  proof if height < 1 << 40 {
    product_divides(Int(height), @bands.height(), Int(@reciprocal))
  }

  Int(height.mul_high(@reciprocal) >> 24)
}

proof fn product_divides(number: Int, divisor: Int, reciprocal: Int) {
  require 0 <= number < 1 << 40, 0 < divisor < 1 << 41, reciprocal == (1 << 88) / divisor + 1

  claim number * reciprocal / (1 << 88) == number / divisor

  quotient = number / divisor

  // The reciprocal is a little too large, but never by enough to reach the next quotient.
  excess = reciprocal * divisor - (1 << 88)
  prove 0 < excess <= divisor and number * excess < 1 << 88
  prove quotient * (1 << 88) * divisor <= number * reciprocal * divisor
}

pub fn Bands.count(self) -> Size { @band_of(quarter_turn) + 1 }

pub fn Bands.south_edge(self, band: Band) -> Int { band * @height() - quarter_turn }

// Whether any part of a band is in reach of this declination.
pub fn Bands.is_in_reach(self, band: Band, dec: Dec) -> Bool {
  @south_edge(band) - @reach() <= dec < @south_edge(band) + @height() + @reach()
}

// Returns w such that, for a star in this band, all that's in reach has a right ascension from
// `ra - w` up to but not including `ra + w`. It grows toward the poles. At its limit of half a turn
// that range is the whole band, with no star in it twice.
pub fn Bands.half_width(self, band: Band) -> Arc { @half_width_for(band, @reach()) }

// How far from a star another can be and still be inside its radius.
pub fn Bands.inner_reach(self) -> Int { @radius + rounding_margin }

// The same as `half_width`, for just the stars inside the radius.
pub fn Bands.inner_half_width(self, band: Band) -> Arc { @half_width_for(band, @inner_reach()) }

fn Bands.half_width_for(self, band: Band, reach: Int) -> Arc {
  south = @south_edge(band)
  polar_edge = max(south.abs(), (south + @height()).abs())
  if polar_edge + reach >= quarter_turn { return half_turn }

  // The arcsine magnifies rounding errors as this nears 1, which is where the reach meets the pole.
  sine = sky.to_radians(reach).sin() / sky.cos_dec(polar_edge)
  if sine > 0.9 { return half_turn }
  sky.from_radians(sine.asin()).floor().to_int(0, quarter_turn).map(width => width + 2)
    else panic("an arcsine is at most a quarter turn")
}

// A star's counterpart, and any star around that one, are no further north or south than the reach.
pub proof fn reach_is_enough(bands: Bands, star: Star, counterpart: Star, rival: Star) {
  claim if sky.separation(star, counterpart) returns first {
    if sky.separation(counterpart, rival) returns second {
      if first <= bands.radius and second <= bands.radius {
        (star.dec - counterpart.dec).abs() <= bands.reach()
          and (star.dec - rival.dec).abs() <= bands.reach()
      }
    }
  }
}

// Whatever is in reach is in the same band or the next one up or down, and that band is searched.
pub proof fn three_bands_are_enough(bands: Bands, dec: Dec, other: Dec) {
  require (dec - other).abs() <= bands.reach()

  claim (bands.band_of(dec) - bands.band_of(other)).abs() <= 1
  claim bands.band_of(other) < bands.count() and bands.is_in_reach(bands.band_of(other), dec)
}
