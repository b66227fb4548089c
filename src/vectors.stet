// A star's direction from the center of the sky, in whole numbers. The chord between two of these
// grows with the stars' separation, and knows nothing of the poles or the wrap at zero.
import ./sky { Arc, Star }

// A unit is about 400 microarcseconds.
const length = 1 << 29

// Rounding two vectors changes the chord between them by under 2 units.
const rounding_margin = 3

type Coordinate = i32 where -length <= it <= length
pub type Axis = x | y | z
pub data Vector { x: Coordinate, y: Coordinate, z: Coordinate }

pub fn Vector.of(star: Star) -> Vector {
  (ra, outward) = (sky.to_radians(star.ra), sky.cos_dec(star.dec))
  Vector {
    x: i32(to_units(outward * ra.cos())),
    y: i32(to_units(outward * ra.sin())),
    z: i32(to_units(sky.to_radians(star.dec).sin())),
  }
}

pub spec fn Vector.is_of(self, star: Star) -> Bool {
  opaque

  Vector.of(star) returns _ and Vector.of(star) == self
}

fn to_units(lengths: F64) -> Int {
  (lengths * F64(length)).round().to_int(-length, 2 * length)
    else panic("a coordinate or a chord is at most a diameter")
}

pub inline fn Vector.along(self, axis: Axis) -> Coordinate {
  match axis {
    :x => @x
    :y => @y
    :z => @z
  }
}

inline fn square(number: Int) -> Int { number * number }

pub inline fn Vector.squared_chord_to(self, other: Vector) -> Int {
  square(@x - other.x) + square(@y - other.y) + square(@z - other.z)
}

// Two stars that are at most this far apart have a squared chord of at most the result.
pub fn max_squared_chord(arc: Arc) -> Int {
  square(to_units(2.0 * (0.5 * sky.to_radians(arc)).sin()) + rounding_margin)
}

pub spec fn is_limit_for(limit: Int, arc: Arc) -> Bool {
  opaque

  max_squared_chord(arc) returns _ and max_squared_chord(arc) == limit
}

// The vectors that are from `low` to `high` on every axis.
pub data Extent { low: Vector, high: Vector }

pub const empty_extent = Extent {
  low: Vector { x: length, y: length, z: length },
  high: Vector { x: -length, y: -length, z: -length },
}

pub spec fn Extent.has(self, vector: Vector) -> Bool {
  @low.x <= vector.x <= @high.x and @low.y <= vector.y <= @high.y and @low.z <= vector.z <= @high.z
}

pub inline fn Extent.joined(self, other: Extent) -> Extent {
  Extent { low, high } = other
  Extent {
    low: Vector { x: min(@low.x, low.x), y: min(@low.y, low.y), z: min(@low.z, low.z) },
    high: Vector { x: max(@high.x, high.x), y: max(@high.y, high.y), z: max(@high.z, high.z) },
  }
}

pub fn Extent.longest_axis(self) -> Axis {
  Axis.all.max_by(axis => @high.along(axis) - @low.along(axis)) else never
}

pub inline fn Extent.least_squared_chord(self, from: Vector) -> Int {
  from.squared_chord_to(Vector {
    x: max(@low.x, min(from.x, @high.x)),
    y: max(@low.y, min(from.y, @high.y)),
    z: max(@low.z, min(from.z, @high.z)),
  })
}

pub proof fn none_inside_is_nearer(extent: Extent, from: Vector, inside: Vector) {
  require extent.has(inside)

  claim extent.least_squared_chord(from) <= from.squared_chord_to(inside)
}
