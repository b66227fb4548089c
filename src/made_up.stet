// Makes up catalogs to try the matcher on. With the same seed, A and B are two imperfect surveys of
// one sky, and give a star the same id.
import cores
import io
import random { Rng }
import ./catalogs
import ./sky { Arc, Catalog, Dec, Ra, arcsecond, degree, full_turn }

const chance_seen = 0.9
const chance_of_companion = 0.03
const companion_spread = 2 * arcsecond
const measuring_error = arcsecond / 4

// Each patch has its own random numbers, so that cores can work on several at once.
const patch_stars = 1 << 14
const patches_at_once = 256

pub fn print(catalog: Catalog, stars: Size, seed: Int) {
  io.write_stdout("{catalogs.header}\n")
  patches = stars.ceil_div(patch_stars)
  for first in 0..patches by patches_at_once {
    _ = cores.fold(
      List.filled_by(min(patches_at_once, patches - first), index => first + index),
      :in_order,
      0,
      patch => survey(catalog, seed, patch, min(patch_stars, stars - patch * patch_stars)),
      (edit _, take lines) => io.write_stdout(lines),
    )
  }
}

fn survey(catalog: Catalog, seed: Int, patch: Size, stars: Size) -> Text {
  var truth = random.stream(seed, 3 * patch)
  var noise = random.stream(seed, 3 * patch + 1 + Int(catalog))
  var lines = "", place = anywhere(edit truth)
  for index in 0..stars {
    if noise.chance(chance_seen) {
      (ra, dec) = scatter(edit noise, place.0, place.1, measuring_error)
      lines.add("{patch * patch_stars + index + 1},{in_degrees(ra)},{in_degrees(dec)}\n")
    }

    place = if truth.chance(chance_of_companion) {
      scatter(edit truth, place.0, place.1, companion_spread)
    } else {
      anywhere(edit truth)
    }
  }

  lines
}

fn in_degrees(angle: Int) -> Text { (F64(angle) / F64(degree)).to_fixed(8) }

// Every part of the sphere is equally likely.
fn anywhere(edit rng: Rng) -> (Ra, Dec) {
  (rng.below(full_turn), to_angle((2.0 * rng.float() - 1.0).asin()))
}

// Returns a random point within `spread` of the given one, going over the pole if need be.
pub fn scatter(edit rng: Rng, ra: Ra, dec: Dec, spread: Arc) -> (Ra, Dec) {
  arc = sky.to_radians(spread) * rng.float().sqrt()
  bearing = sky.to_radians(rng.below(full_turn))
  (north, east) = (arc.sin() * bearing.cos(), arc.sin() * bearing.sin())
  (sin_dec, cos_dec) = (sky.to_radians(dec).sin(), sky.cos_dec(dec))
  outward = arc.cos() * cos_dec - north * sin_dec
  up = arc.cos() * sin_dec + north * cos_dec
  (
    (ra + to_angle(east.atan2(outward))).floor_mod(full_turn),
    to_angle(up.atan2(outward.hypot(east))),
  )
}

fn to_angle(radians: F64) -> Int {
  sky.from_radians(radians).round().to_int() else panic("an angle is finite")
}

test "a scattered point is within its spread" (center: sky.Star, spread: Arc, seed: Int) {
  var rng = random.new(seed)
  (ra, dec) = scatter(edit rng, center.ra, center.dec, spread)
  expect sky.separation(center, sky.Star { ..center, ra, dec }) <= spread + 1
}
