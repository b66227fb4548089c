// Why a catalog's rows at one position all have the same verdict.
part of positions

// They're at the same position in the same catalog.
pub spec fn are_twins(one: Star, other: Star) -> Bool {
  one.catalog == other.catalog and sky.is_same_place(one, other)
}

pub proof fn same_position_makes_twins(one: Record, other: Record) {
  require one.is_star(), other.is_star(), PositionKey.of(one) == PositionKey.of(other)

  claim are_twins(one.decoded(), other.decoded())
}

pub proof fn right_for_a_twin(
  scene: Scene,
  star: Star,
  twin: Star,
  counterpart: Record,
  status: Status,
) {
  require is_as_assumed(scene.sorter),
    are_twins(star, twin),
    is_right(scene, star, counterpart, status)

  claim is_right(scene, twin, counterpart, status)

  prove every rank in 0..scene.size() {
    arc_to(scene, star, rank) == arc_to(scene, twin, rank)
  } by {
    bounds.only_positions_count(scene.bands(), star, twin, scene.star(rank))
  }

  prove every catalog: Catalog {
    has_two(scene, star, catalog) == has_two(scene, twin, catalog)
  } by {
    twins_have_the_same_around(scene, star, twin, catalog)
  }

  prove every rank in 0..scene.size() {
    is_nearest(scene, star, rank) == is_nearest(scene, twin, rank)
  }

  unfold is_right(scene, star, counterpart, status)
  unfold is_right(scene, twin, counterpart, status)
}

proof fn twins_have_the_same_around(scene: Scene, star: Star, twin: Star, catalog: Catalog) {
  require every rank in 0..scene.size() { arc_to(scene, star, rank) == arc_to(scene, twin, rank) }

  claim if has_two(scene, star, catalog) { has_two(scene, twin, catalog) }
}
