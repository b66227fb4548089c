// Skies on which a pick is easy to get wrong.
import random { Rng }
import ./all_pairs { pick_all_pairs }
import ./bands { Bands }
import ./criteria { Criteria }
import ./made_up { scatter }
import ./magnitudes { Source }
import ./sky { Catalog, Dec, Ra, Star, arcsecond, degree, full_turn, quarter_turn }

pub fn any_criteria(edit rng: Rng) -> Criteria {
  radius = rng.choice([0, 3, arcsecond, 1_234_567, 45 * arcsecond, degree / 10]) else never
  Criteria {
    radius,
    clear: radius * (rng.choice([1, 2, 5, 30, 100]) else never) + rng.below(3),
    contrast: if rng.chance(0.7) { rng.choice([0, 5000]) } else { none },
    brightest: if rng.chance(0.2) { 8000 } else { none },
    faintest: if rng.chance(0.2) { 8000 } else { none },
  }
}

// Each magnitude is on one of those limits, or just beside it.
fn source_at(edit rng: Rng, catalog: Catalog, place: (Ra, Dec), magnitude: Int) -> Source {
  Source {
    star: Star {
      catalog,
      id: rng.below(Int.max_value()) >> rng.below(63),
      ra: place.0,
      dec: place.1,
    },
    magnitude: if rng.chance(0.1) { none } else { magnitude + rng.between(-1, 1) },
  }
}

// The pairs are at the poles, and where bands and a split's columns meet. Each has a few neighbors,
// and a few of those are repeated.
pub fn pairs_at_hard_places(edit rng: Rng, criteria: Criteria) -> List<Source> {
  bands = Bands { radius: criteria.clear }
  edges = [1, bands.count() - 1] + List.filled_by(10, _ => rng.below(bands.count()))
  var sources = List<Source>()
  for dec in [-quarter_turn, quarter_turn] + edges.map(band => bands.south_edge(band)) {
    ra = if rng.chance(0.5) { 0 } else { rng.below(4096) * (full_turn / 4096) }
    spread = rng.choice([0, criteria.radius, criteria.clear]) else never
    center = scatter(edit rng, ra, dec, spread)
    beside = scatter(edit rng, center.0, center.1, criteria.radius * 11 / 10)
    sources.push(source_at(edit rng, :a, center, 8000))
    sources.push(source_at(edit rng, :b, beside, 9000))
    for _ in 0..rng.below(3) {
      place = scatter(edit rng, center.0, center.1, criteria.clear * 5 / 4 + criteria.radius)
      catalog = rng.choice(Catalog.all) else never
      for _ in 0..(rng.choice([1, 1, 1, 2, 5]) else never) {
        magnitude = rng.choice([8000, 13_000, 14_000, 20_000, 20_000]) else never
        sources.push(source_at(edit rng, catalog, place, magnitude))
      }
    }
  }

  rng.shuffle(edit sources)
  sources
}

test "each of the criteria decides some picks on these skies" {
  var rng = random.new(1), counts = [0; 4]
  for _ in 0..30 {
    criteria = any_criteria(edit rng)
    sources = pairs_at_hard_places(edit rng, criteria)
    for index, changed in [
      Criteria { ..criteria, contrast: none },
      criteria,
      Criteria { ..criteria, clear: criteria.radius },
      Criteria { radius: criteria.radius, clear: criteria.radius },
    ] {
      counts[index] += pick_all_pairs(sources, changed).size
    }
  }

  expect 50 < counts[0] < counts[1] - 10 < counts[2] - 20 < counts[3] - 30
}
