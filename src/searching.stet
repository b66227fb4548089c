// Settles a star that the screening was unsure of, with the exact distance test.
part proofs/searching

import ./bands { Band, Bands, three_bands_are_enough }
import ./bounds
import ./pairings { Status }
import ./records
import ./rules { has_two, is_around, is_right }
import ./scenes { Scene }
import ./sky { Arc, Catalog, Star, full_turn, quarter_turn }
import ./verdicts { count_around, find_match }
import ./windows { Window }

// The stars that are in reach of one, and the place of each in the window.
data Nearby {
  stars: List<Star> = [],
  places: List<Size> = [],
  ranks: ProofOnly<List<Int>> = proof_only([]),
}

// A star that was searched for, the place of its counterpart, and its status.
data Answer { star: Star, counterpart: Size, status: Status }

pub type Search { nearby: Nearby = Nearby {}, last: Answer? = none }

pub fn Search.new() -> Search { Search {} }

pub spec fn Search.is_for(self, window: Window, scene: Scene) -> Bool {
  if @last is some(last) {
    is_right(scene, last.star, window.record_at(last.counterpart), last.status)
  } else {
    true
  }
}

// Returns the place of the star's counterpart, or its own if it has none, and its status.
pub fn Search.settle(
  edit self,
  window: Window,
  bands: Bands,
  place: Size,
  scene: ProofOnly<Scene>,
) -> (Size, Status) {
  spec center = window.record_at(place).decoded()
  proved require bands == scene.bands()
  claim if window.record_at(place).is_star()
      and window.holds_around(scene, bands.band_of(center.dec))
      and (old self).is_for(window, scene) {
    is_right(scene, center, window.record_at(result.0), result.1) and @is_for(window, scene)
  }

  star = window.record(place).star()

  // A match doesn't depend on the star's own id, so one search does for all the rows at a position.
  if @last is some(last) and star == Star { ..last.star, id: star.id } {
    proof if scene.is_valid() and @is_for(window, scene) {
      id_is_ignored(scene, last.star, star, window.record_at(last.counterpart), last.status)
      unfold is_right(scene, star, window.record_at(last.counterpart), :unmatched)
      unfold is_right(scene, star, window.record_at(place), :unmatched)
    }

    return (if last.status is :unmatched { place } else { last.counterpart }, last.status)
  }

  @nearby.gather(window, bands, star, scene)
  answer = @nearby.decide(star, place, bands, proof_only(window), scene)
  @last = answer
  (answer.counterpart, answer.status)
}

fn Nearby.gather(edit self, window: Window, bands: Bands, star: Star, scene: ProofOnly<Scene>) {
  spec is_held = window.holds_around(scene, bands.band_of(star.dec))
  proved require bands == scene.bands()
  claim if is_held { @are_from(window, scene) and @has_all_in_reach(scene, star) }

  @stars.clear()
  @places.clear()
  @ranks = proof_only([])
  band = bands.band_of(star.dec)
  half_width = bands.half_width(band)
  proof if is_held { reach_is_three_bands(scene, star) }
  for beside in max(band - 1, 0)..min(band + 2, bands.count()) {
    invariant if is_held {
      @are_from(window, scene) and @has_south_of(scene, star, half_width, beside)
    }

    if bands.is_in_reach(beside, star.dec) {
      @add_band(window, bands, star, beside, half_width, scene)
    }
  }

  proof if is_held { reach_is_enough(self, scene, star, half_width) }
}

fn Nearby.add_band(
  edit self,
  window: Window,
  bands: Bands,
  star: Star,
  band: Band,
  half_width: Arc,
  scene: ProofOnly<Scene>,
) {
  proved require bands == scene.bands()
  claim if window.holds(scene, band)
      and (old self).are_from(window, scene)
      and (old self).has_south_of(scene, star, half_width, band) {
    @are_from(window, scene) and @has_south_of(scene, star, half_width, band + 1)
  }

  proof if scene.is_valid() { scenes.band_facts(scene, band) }
  [before_zero, after_zero] = window.ranges(band, star.ra - half_width, 2 * half_width, scene)
  @add_range(window, bands, star, band, before_zero, scene)
  @add_range(window, bands, star, band, after_zero, scene)
}

fn Nearby.add_range(
  edit self,
  window: Window,
  bands: Bands,
  star: Star,
  band: Band,
  range: (Size, Size),
  _scene: ProofOnly<Scene>,
) {
  spec from = _scene.start(band) + range.0
  spec to = _scene.start(band) + range.1
  spec is_new = window.holds(_scene, band)
    and range.1 <= _scene.band_size(band)
    and (old self).are_from(window, _scene)
    and every rank in old @ranks { not (from <= rank < to) }
  proved require bands == _scene.bands()
  claim if is_new {
    @are_from(window, _scene) and @adds(old self, _scene, star, from, to)
  }

  (first, _) = window.places(band)
  for at in range.0..range.1 {
    spec rank = _scene.start(band) + at

    invariant if is_new {
      @are_from(window, _scene) and @adds(old self, _scene, star, from, rank)
    }

    proof if is_new {
      scenes.band_facts(_scene, band)
      windows.is_in_its_place(window, _scene, rank)
    }

    other = window.record(first + at)
    if (Int(other.height()) - quarter_turn - star.dec).abs() <= bands.reach() {
      @stars.push(other.star())
      @places.push(first + at)
      @ranks = proof_only(@ranks + [rank])
    }
  }
}

fn Nearby.decide(
  self,
  star: Star,
  place: Size,
  bands: Bands,
  _window: ProofOnly<Window>,
  _scene: ProofOnly<Scene>,
) -> Answer {
  spec is_complete =
    _scene.is_valid() and @are_from(_window, _scene) and @has_all_in_reach(_scene, star)
  proved require bands == _scene.bands()
  claim result.star == star
  claim if is_complete {
    is_right(_scene, star, _window.record_at(result.counterpart), result.status)
  }

  found = find_match(star, @stars, bands.radius) else {
    proof if is_complete {
      none_nearby_is_none(self, _window, _scene, star, _window.record_at(place))
    }

    return Answer { star, counterpart: place, status: :unmatched }
  }

  at = @stars.find(found.counterpart) else never
  status: Status = match found.quality {
    :unambiguous => :unambiguous
    :crowded => :crowded
    :ambiguous => :ambiguous
  }

  proof if is_complete {
    nearest_nearby_is_nearest(self, _window, _scene, star, at)

    // A status depends on four counts, and each is the same for the whole tile.
    counts_agree(self, _window, _scene, star, star.catalog)
    counts_agree(self, _window, _scene, star, found.counterpart.catalog)
    counts_agree(self, _window, _scene, found.counterpart, star.catalog)
    counts_agree(self, _window, _scene, found.counterpart, found.counterpart.catalog)
    prove status == rules.status_for(_scene, star, _scene.star(@ranks[at]))
  }

  Answer { star, counterpart: @places[at], status }
}
