// Says when two rows are at the same position. Every right ascension meets at a pole, so all the
// rows there are at one position.
part proofs/positions

import ./bounds
import ./records { Record }
import ./rules { arc_to, has_two, is_nearest, is_right }
import ./scenes { Scene, is_as_assumed }
import ./sky { Catalog, Star, is_pole }
import ./verdicts { Status }

// Two of these are equal just when they're the same point of the sky.
pub type Position { pub readonly ra: Int, pub readonly dec: Int }

pub inline fn Position.new(ra: Int, dec: Int) -> Position {
  Position { ra: if is_pole(dec) { 0 } else { ra }, dec }
}

pub inline fn Position.of(star: Star) -> Position { Position.new(star.ra, star.dec) }

// A position in one of the catalogs. It's packed into two words, which makes a map of them small.
pub type PositionKey { ra: Int, dec_and_catalog: Int }

inline fn PositionKey.new(position: Position, catalog: Int) -> PositionKey {
  PositionKey { ra: position.ra, dec_and_catalog: 2 * position.dec + catalog }
}

pub inline fn PositionKey.of(record: Record) -> PositionKey {
  PositionKey.new(Position.new(Int(record.ra()), record.dec()), Int(record.catalog()))
}

pub inline fn PositionKey.of_star(star: Star) -> PositionKey {
  PositionKey.new(Position.of(star), Int(star.catalog))
}

pub inline fn PositionKey.hash(self) -> u64 {
  odd: u64 = 0x9e37_79b9_7f4a_7c15
  ((u64.wrap(@ra) *% odd).rotate_left(32) ^ u64.wrap(@dec_and_catalog)) *% odd
}
