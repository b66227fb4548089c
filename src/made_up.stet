// Makes up catalogs to try the matcher on. With the same seed, A and B are two imperfect surveys of
// one sky, and give a star the same id.
import cores
import io
import random { Rng }
import ./catalogs
import ./sky { Arc, Catalog, Dec, Ra, arcsecond, degree, full_turn }

const chance_seen = 0.9
const chance_of_companion = 0.03
const companion_spread = 2 * arcsecond
const measuring_error = arcsecond / 4

// With the error, magnitudes are from 5 to 20, and two surveys agree within 0.2.
const brightest = 5.1
const faintest = 19.9
const magnitude_error = 0.099

// Each patch has its own random numbers, so that cores can work on several at once.
const patch_stars = 1 << 14
const patches_at_once = 256

pub fn print(catalog: Catalog, stars: Size, seed: Int, has_magnitudes: Bool) {
  header = if has_magnitudes { catalogs.header_with_magnitudes } else { catalogs.header }
  io.write_stdout("{header}\n")
  patches = stars.ceil_div(patch_stars)
  for first in 0..patches by patches_at_once {
    _ = cores.fold(
      List.filled_by(min(patches_at_once, patches - first), index => first + index),
      :in_order,
      0,
      patch => {
        survey(catalog, seed, patch, min(patch_stars, stars - patch * patch_stars), has_magnitudes)
      },
      (edit _, take lines) => io.write_stdout(lines),
    )
  }
}

fn survey(catalog: Catalog, seed: Int, patch: Size, stars: Size, has_magnitudes: Bool) -> Text {
  var truth = random.stream(seed, 3 * patch)
  var noise = random.stream(seed, 3 * patch + 1 + Int(catalog))

  // Magnitudes have streams of their own, so that the positions are the same without them.
  var true_light = random.stream(seed, -(3 * patch + 1))
  var light_noise = random.stream(seed, -(3 * patch + 2 + Int(catalog)))
  var lines = "", place = anywhere(edit truth)
  for index in 0..stars {
    brighter_share = true_light.float()
    if noise.chance(chance_seen) {
      (ra, dec) = scatter(edit noise, place.0, place.1, measuring_error)
      lines.add("{patch * patch_stars + index + 1},{in_degrees(ra)},{in_degrees(dec)}")
      if has_magnitudes {
        error = (2.0 * light_noise.float() - 1.0) * magnitude_error
        lines.add(",{(magnitude_at(brighter_share) + error).to_fixed(3)}")
      }

      lines.push('\n')
    }

    place = if truth.chance(chance_of_companion) {
      scatter(edit truth, place.0, place.1, companion_spread)
    } else {
      anywhere(edit truth)
    }
  }

  lines
}

// Returns the magnitude that this share of the stars are brighter than. Each magnitude has twice
// the stars of the one before.
fn magnitude_at(share: F64) -> F64 {
  brightest + (1.0 + share * ((faintest - brightest).exp2() - 1.0)).log2()
}

fn in_degrees(angle: Int) -> Text { (F64(angle) / F64(degree)).to_fixed(8) }

// Every part of the sphere is equally likely.
fn anywhere(edit rng: Rng) -> (Ra, Dec) {
  (rng.below(full_turn), to_angle((2.0 * rng.float() - 1.0).asin()))
}

// Returns a random point within `spread` of the given one, going over the pole if need be.
pub fn scatter(edit rng: Rng, ra: Ra, dec: Dec, spread: Arc) -> (Ra, Dec) {
  arc = sky.to_radians(spread) * rng.float().sqrt()
  bearing = sky.to_radians(rng.below(full_turn))
  (north, east) = (arc.sin() * bearing.cos(), arc.sin() * bearing.sin())
  (sin_dec, cos_dec) = (sky.to_radians(dec).sin(), sky.cos_dec(dec))
  outward = arc.cos() * cos_dec - north * sin_dec
  up = arc.cos() * sin_dec + north * cos_dec
  (
    (ra + to_angle(east.atan2(outward))).floor_mod(full_turn),
    to_angle(up.atan2(outward.hypot(east))),
  )
}

fn to_angle(radians: F64) -> Int {
  sky.from_radians(radians).round().to_int() else panic("an angle is finite")
}

test "a scattered point is within its spread" (center: sky.Star, spread: Arc, seed: Int) {
  var rng = random.new(seed)
  (ra, dec) = scatter(edit rng, center.ra, center.dec, spread)
  expect sky.separation(center, sky.Star { ..center, ra, dec }) <= spread + 1
}

test "the most extreme magnitudes are from 5 to 20" {
  expect magnitude_at(0.0) - magnitude_error >= 5.0 and magnitude_at(1.0) + magnitude_error <= 20.0
}
