// Why a verdict on the nearby stars is the verdict on the whole tile.
part of searching

// Each is a different star of the tile, with its place.
spec fn Nearby.are_from(self, window: Window, scene: Scene) -> Bool {
  @stars.size == @ranks.size
    and @places.size == @ranks.size
    and (every j in 0..@ranks.size {
      every i in 0..j { @ranks[i] != @ranks[j] }
    })
    and every at in 0..@ranks.size {
      0 <= @ranks[at] < scene.size()
        and @stars[at] == scene.star(@ranks[at])
        and window.record_at(@places[at]) == scene.record(@ranks[at])
    }
}

spec fn Nearby.has_all_around(self, scene: Scene, center: Star) -> Bool {
  every rank in 0..scene.size() {
    rules.arc_to(scene, center, rank) is none or @ranks.has(rank)
  }
}

spec fn Nearby.has_all_in_reach(self, scene: Scene, star: Star) -> Bool {
  @has_all_around(scene, star) and every rank in 0..scene.size() {
    rules.arc_to(scene, star, rank) is none or @has_all_around(scene, scene.star(rank))
  }
}

spec fn is_level(scene: Scene, star: Star, rank: Int) -> Bool {
  (scene.star(rank).dec - star.dec).abs() <= scene.bands().reach()
}

spec fn is_in_reach(scene: Scene, star: Star, half_width: Int, rank: Int) -> Bool {
  is_level(scene, star, rank)
    and (scene.star(rank).ra - (star.ra - half_width)).floor_mod(full_turn) < 2 * half_width
}

spec fn Nearby.has_south_of(self, scene: Scene, star: Star, half_width: Int, band: Int) -> Bool {
  every rank in 0..scene.size() {
    @ranks.has(rank) == (scene.band(rank) < band and is_in_reach(scene, star, half_width, rank))
  }
}

spec fn Nearby.adds(self, before: Nearby, scene: Scene, star: Star, from: Int, to: Int) -> Bool {
  every rank in 0..scene.size() {
    @ranks.has(rank)
      == (before.ranks.has(rank) or (from <= rank < to and is_level(scene, star, rank)))
  }
}

proof fn reach_is_three_bands(scene: Scene, star: Star) {
  require scene.is_valid()

  spec bands = scene.bands()
  claim every rank in 0..scene.size() {
    if is_level(scene, star, rank) {
      (scene.band(rank) - bands.band_of(star.dec)).abs() <= 1
        and 0 <= scene.band(rank) < bands.count()
        and bands.is_in_reach(scene.band(rank), star.dec)
    }
  } by {
    three_bands_are_enough(bands, star.dec, scene.star(rank).dec)
  }
}

proof fn reach_is_enough(nearby: Nearby, scene: Scene, star: Star, half_width: Int) {
  require scene.is_valid(), half_width == scene.bands().half_width(scene.bands().band_of(star.dec))
  require every rank in 0..scene.size() {
    if is_in_reach(scene, star, half_width, rank) { nearby.ranks.has(rank) }
  }

  claim nearby.has_all_in_reach(scene, star)

  prove every rank in 0..scene.size() {
    if rules.arc_to(scene, star, rank) is not none { is_in_reach(scene, star, half_width, rank) }
  } by {
    bounds.two_steps_are_in_reach(scene.bands(), star, scene.star(rank), star)
  }

  prove every rank in 0..scene.size() {
    every rival in 0..scene.size() {
      if rules.arc_to(scene, star, rank) is not none
          and rules.arc_to(scene, scene.star(rank), rival) is not none {
        is_in_reach(scene, star, half_width, rival)
      }
    }
  } by {
    bounds.two_steps_are_in_reach(scene.bands(), star, scene.star(rank), scene.star(rival))
  }
}

proof fn none_nearby_is_none(
  nearby: Nearby,
  window: Window,
  scene: Scene,
  star: Star,
  record: records.Record,
) {
  require nearby.are_from(window, scene), nearby.has_all_around(scene, star)
  require every other in nearby.stars {
    other.catalog == star.catalog
      or sky.separation_within(star, other, scene.bands().radius) is none
  }

  claim is_right(scene, star, record, :unmatched)

  unfold is_right(scene, star, record, :unmatched)
}

proof fn nearest_nearby_is_nearest(
  nearby: Nearby,
  window: Window,
  scene: Scene,
  star: Star,
  at: Int,
) {
  spec radius = scene.bands().radius

  require nearby.are_from(window, scene),
    nearby.has_all_in_reach(scene, star),
    0 <= at < nearby.stars.size
  require nearby.stars[at].catalog != star.catalog
  require sky.separation_within(star, nearby.stars[at], radius) is some(least)
    and every other in nearby.stars {
      if other.catalog != star.catalog and sky.separation_within(star, other, radius) is some(arc) {
        (least, nearby.stars[at].id) <= (arc, other.id)
      }
    }

  claim rules.is_nearest(scene, star, nearby.ranks[at])
  claim nearby.has_all_around(scene, nearby.stars[at])
}

proof fn counts_agree(
  nearby: Nearby,
  window: Window,
  scene: Scene,
  center: Star,
  catalog: Catalog,
) {
  require scene.is_valid(), nearby.are_from(window, scene), nearby.has_all_around(scene, center)

  claim (count_around(center, catalog, nearby.stars, scene.bands().radius) > 1)
    == has_two(scene, center, catalog)

  unfold has_two(scene, center, catalog)
  unfold scenes.is_as_assumed(scene.sorter)
  radius = scene.bands().radius
  marks = nearby.stars.map(
    star => star.catalog == catalog and sky.separation_within(center, star, radius) is not none
  )
  prove count_around(center, catalog, nearby.stars, radius) == marks.count(mark => mark)
  prove every at in 0..nearby.ranks.size {
    marks[at] == is_around(scene, center, catalog, nearby.ranks[at])
  } by {
    bounds.distance_test_returns(scene.bands(), center, nearby.stars[at])
    prove nearby.stars[at] == scene.star(nearby.ranks[at]) and 0 <= nearby.ranks[at] < scene.size()
    prove marks[at]
      == (nearby.stars[at].catalog == catalog
        and sky.separation_within(center, nearby.stars[at], radius) is not none)
    prove sky.separation_within(center, nearby.stars[at], radius)
      == rules.arc_to(scene, center, nearby.ranks[at])
  }

  two_are_a_pair(marks, marks.size)
  prove marks[..marks.size] == marks
}

proof fn two_are_a_pair(marks: [Bool], size: Int) {
  require 0 <= size <= marks.size

  spec count = marks[..size].count(mark => mark)
  claim (count > 0) == any i in 0..size { marks[i] }
  claim (count > 1) == any j in 0..size {
    any i in 0..j { marks[i] and marks[j] }
  }

  if size > 0 { two_are_a_pair(marks, size - 1) }
}
