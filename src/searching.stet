// Settles a star that the screening was unsure of, with the exact distance test.
part proofs/searching

import ./bands { Band, Bands, three_bands_are_enough }
import ./bounds
import ./positions { PositionKey }
import ./records { Record }
import ./rules { has_two, is_around, is_right }
import ./scenes { Scene }
import ./sizes { Sizes }
import ./sky { Arc, Catalog, Star, full_turn }
import ./sorting { Sorter }
import ./trees { Tree }
import ./verdicts { Verdict, choose_status, count_around, find_nearest, status_among }
import ./windows { Window }

// The stars that are in reach of one, and the place of each in the window.
data Nearby {
  stars: List<Star> = [],
  places: List<Size> = [],
  ranks: ProofOnly<List<Int>> = proof_only([]),
  reads: Int = 0,  // How many stars it has looked at, for all its searches.
}

// The searches of one tile. They read each star's window, which is quickest if there are few of
// them. Once that has cost about as much as making the tile's trees would, they use those instead.
pub type Search {
  max_reads: Size,
  nearby: Nearby = Nearby {},
  trees: Trees? = none,
  last: (Star, Verdict)? = none,
}

pub fn Search.new(sorter: Sorter, sizes: Sizes) -> Search {
  Search { max_reads: sizes.max_rereads * sorter.count() }
}

pub spec fn Search.is_for(self, scene: Scene) -> Bool {
  opaque

  if @trees is some(trees) and not trees.are_of(scene) { return false }
  if @last is some((star, verdict)) {
    is_right(scene, star, verdict.counterpart, verdict.status)
  } else {
    true
  }
}

pub fn Search.settle(
  edit self,
  sorter: Sorter,
  window: Window,
  bands: Bands,
  record: Record,
  scene: ProofOnly<Scene>,
) -> Verdict {
  proved require bands == scene.bands() and identical(sorter, scene.sorter)
  claim if record.is_star()
      and window.holds_around(scene, bands.band_of(record.decoded().dec))
      and (old self).is_for(scene) {
    is_right(scene, record.decoded(), result.counterpart, result.status) and @is_for(scene)
  }

  star = record.star()

  // A match doesn't depend on the star's own id, so one search does for all the rows at a position.
  if @last is some((twin, verdict)) and PositionKey.of_star(star) == PositionKey.of_star(twin) {
    proof if scene.is_valid() and @is_for(scene) {
      positions.right_for_a_twin(scene, twin, star, verdict.counterpart, verdict.status)
      unfold is_right(scene, star, verdict.counterpart, :unmatched)
      unfold is_right(scene, star, record, :unmatched)
    }

    return if verdict.status is :unmatched { Verdict.unmatched(record) } else { verdict }
  }

  if @trees is none and @nearby.reads >= @max_reads { @trees = Trees.new(sorter, scene) }
  verdict = if @trees is some(trees) {
    trees.decide(sorter, star, record, bands.radius, scene)
  } else {
    @nearby.gather(window, bands, star, scene)
    @nearby.decide(star, record, bands, window, scene)
  }

  @last = (star, verdict)
  verdict
}

data Trees { a: Tree, b: Tree }

spec fn Trees.are_of(self, scene: Scene) -> Bool {
  opaque

  @a.catalog is :a and @b.catalog is :b and @a.is_of(scene) and @b.is_of(scene)
}

fn Trees.new(sorter: Sorter, scene: ProofOnly<Scene>) -> Trees {
  proved require identical(sorter, scene.sorter)
  claim if scene.is_valid() { result.are_of(scene) }

  Trees { a: Tree.new(sorter, :a, scene), b: Tree.new(sorter, :b, scene) }
}

fn Trees.decide(
  self,
  sorter: Sorter,
  star: Star,
  record: Record,
  radius: Arc,
  scene: ProofOnly<Scene>,
) -> Verdict {
  proved require identical(sorter, scene.sorter) and radius == scene.bands().radius
  claim if @are_of(scene) { is_right(scene, star, result.counterpart, result.status) }

  other = if star.catalog is :a { @b } else { @a }
  prove if @are_of(scene) { other.is_of(scene) and other.catalog == rules.opposite(star) }

  counterparts = other.around(sorter, star, radius, scene)
  nearest = counterparts.nearest else return Verdict.unmatched(record)
  status = choose_status(star, nearest.star, (center, catalog) => {
    // The search for the nearest has already answered this one.
    if center == star and catalog == other.catalog { return counterparts.has_two }
    @has_two_around(sorter, center, catalog, radius, scene)
  })

  proof if @are_of(scene) {
    prove rules.is_nearest(scene, star, nearest.rank)
    prove status == rules.status_for(scene, star, scene.star(nearest.rank))
    scenes.record_facts(scene, nearest.rank)
  }

  Verdict { counterpart: sorter.record(nearest.rank), status }
}

fn Trees.has_two_around(
  self,
  sorter: Sorter,
  center: Star,
  catalog: Catalog,
  radius: Arc,
  scene: ProofOnly<Scene>,
) -> Bool {
  proved require identical(sorter, scene.sorter) and radius == scene.bands().radius
  claim if @are_of(scene) { result == has_two(scene, center, catalog) }

  tree = if catalog is :a { @a } else { @b }
  tree.has_two_around(sorter, center, radius, scene)
}

fn Nearby.gather(edit self, window: Window, bands: Bands, star: Star, scene: ProofOnly<Scene>) {
  spec is_held = window.holds_around(scene, bands.band_of(star.dec))
  proved require bands == scene.bands()
  claim if is_held { @are_from(window, scene) and @has_all_in_reach(scene, star) }

  @stars.clear()
  @places.clear()
  @ranks = proof_only([])
  band = bands.band_of(star.dec)
  half_width = bands.half_width(band)
  proof if is_held { reach_is_three_bands(scene, star) }
  for beside in max(band - 1, 0)..min(band + 2, bands.count()) {
    invariant if is_held {
      @are_from(window, scene) and @has_south_of(scene, star, half_width, beside)
    }

    if bands.is_in_reach(beside, star.dec) {
      @add_band(window, bands, star, beside, half_width, scene)
    }
  }

  proof if is_held { reach_is_enough(self, scene, star, half_width) }
}

fn Nearby.add_band(
  edit self,
  window: Window,
  bands: Bands,
  star: Star,
  band: Band,
  half_width: Arc,
  scene: ProofOnly<Scene>,
) {
  proved require bands == scene.bands()
  claim if window.holds(scene, band)
      and (old self).are_from(window, scene)
      and (old self).has_south_of(scene, star, half_width, band) {
    @are_from(window, scene) and @has_south_of(scene, star, half_width, band + 1)
  }

  proof if scene.is_valid() { scenes.band_facts(scene, band) }
  [before_zero, after_zero] = window.ranges(band, star.ra - half_width, 2 * half_width, scene)
  @add_range(window, bands, star, band, before_zero, scene)
  @add_range(window, bands, star, band, after_zero, scene)
}

fn Nearby.add_range(
  edit self,
  window: Window,
  bands: Bands,
  star: Star,
  band: Band,
  range: (Size, Size),
  _scene: ProofOnly<Scene>,
) {
  spec from = _scene.start(band) + range.0
  spec to = _scene.start(band) + range.1
  spec is_new = window.holds(_scene, band)
    and range.1 <= _scene.band_size(band)
    and (old self).are_from(window, _scene)
    and every rank in old @ranks { not (from <= rank < to) }
  proved require bands == _scene.bands()
  claim if is_new {
    @are_from(window, _scene) and @adds(old self, _scene, star, from, to)
  }

  (first, _) = window.places(band)
  @reads += range.1 - range.0
  for at in range.0..range.1 {
    spec rank = _scene.start(band) + at

    invariant if is_new {
      @are_from(window, _scene) and @adds(old self, _scene, star, from, rank)
    }

    proof if is_new {
      scenes.band_facts(_scene, band)
      windows.is_in_its_place(window, _scene, rank)
    }

    other = window.record(first + at)
    if (other.dec() - star.dec).abs() <= bands.reach() {
      @stars.push(other.star())
      @places.push(first + at)
      @ranks = proof_only(@ranks + [rank])
    }
  }
}

fn Nearby.decide(
  self,
  star: Star,
  record: Record,
  bands: Bands,
  window: Window,
  _scene: ProofOnly<Scene>,
) -> Verdict {
  spec is_complete =
    _scene.is_valid() and @are_from(window, _scene) and @has_all_in_reach(_scene, star)
  proved require bands == _scene.bands()
  claim if is_complete { is_right(_scene, star, result.counterpart, result.status) }

  (at, _) = find_nearest(star, @stars, bands.radius) else {
    proof if is_complete { none_nearby_is_none(self, window, _scene, star, record) }

    return Verdict.unmatched(record)
  }

  counterpart = @stars[at]
  status = status_among(star, counterpart, @stars, bands.radius)
  proof if is_complete {
    nearest_nearby_is_nearest(self, window, _scene, star, at)

    // A status depends on four counts, and each is the same for the whole tile.
    counts_agree(self, window, _scene, star, star.catalog)
    counts_agree(self, window, _scene, star, counterpart.catalog)
    counts_agree(self, window, _scene, counterpart, star.catalog)
    counts_agree(self, window, _scene, counterpart, counterpart.catalog)
    prove status == rules.status_for(_scene, star, _scene.star(@ranks[at]))
  }

  Verdict { counterpart: window.record(@places[at]), status }
}
