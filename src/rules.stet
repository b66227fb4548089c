// What the right line for a star is, going by the distance test against every star of its tile.
// It's all proof code, and knows nothing of bands, windows or rough measures.
import ./records { Record }
import ./scenes { Scene }
import ./sky { Arc, Catalog, Star, separation_within }
import ./verdicts { Status }

// The separation from `center` to a star of the tile, if that's inside the radius.
pub spec fn arc_to(scene: Scene, center: Star, rank: Int) -> Arc? {
  separation_within(center, scene.star(rank), scene.bands().radius)
}

pub spec fn is_around(scene: Scene, center: Star, catalog: Catalog, rank: Int) -> Bool {
  0 <= rank < scene.size()
    and scene.star(rank).catalog == catalog
    and arc_to(scene, center, rank) is not none
}

// These count `center` itself, if it's from that catalog.
pub spec fn has_one(scene: Scene, center: Star, catalog: Catalog) -> Bool {
  any rank in 0..scene.size() { is_around(scene, center, catalog, rank) }
}

pub spec fn has_two(scene: Scene, center: Star, catalog: Catalog) -> Bool {
  opaque

  any rank in 0..scene.size() {
    any other in 0..scene.size() {
      rank != other
        and is_around(scene, center, catalog, rank)
        and is_around(scene, center, catalog, other)
    }
  }
}

pub spec fn opposite(star: Star) -> Catalog {
  if star.catalog is :a { :b } else { :a }
}

// It's a counterpart, and no other is nearer, or as near with a lower id.
pub spec fn is_nearest(scene: Scene, star: Star, rank: Int) -> Bool {
  is_around(scene, star, opposite(star), rank) and every other in 0..scene.size() {
    if is_around(scene, star, opposite(star), other) {
      (arc_to(scene, star, rank) else 0, scene.star(rank).id)
        <= (arc_to(scene, star, other) else 0, scene.star(other).id)
    }
  }
}

// This is the table in README.md.
pub spec fn status_for(scene: Scene, star: Star, counterpart: Star) -> Status {
  if has_two(scene, star, counterpart.catalog) or has_two(scene, counterpart, star.catalog) {
    :ambiguous
  } else if has_two(scene, star, star.catalog) or has_two(scene, counterpart, counterpart.catalog) {
    :crowded
  } else {
    :unambiguous
  }
}

pub spec fn is_right(scene: Scene, star: Star, counterpart: Record, status: Status) -> Bool {
  opaque

  if status is :unmatched { return not has_one(scene, star, opposite(star)) }
  any rank in 0..scene.size() {
    scene.record(rank) == counterpart
      and is_nearest(scene, star, rank)
      and status == status_for(scene, star, scene.star(rank))
  }
}

// The harm: a telescope that's sent to an unambiguous star never has two to choose from.
pub proof fn two_are_never_unambiguous(
  scene: Scene,
  star: Star,
  counterpart: Record,
  one: Int,
  other: Int,
) {
  require 0 <= one < other < scene.size(), scene.star(one).catalog == scene.star(other).catalog
  require is_right(scene, star, counterpart, :unambiguous)

  claim arc_to(scene, star, one) is none or arc_to(scene, star, other) is none
  claim arc_to(scene, counterpart.decoded(), one) is none
    or arc_to(scene, counterpart.decoded(), other) is none

  unfold is_right(scene, star, counterpart, :unambiguous)
  unfold has_two(scene, star, scene.star(one).catalog)
  unfold has_two(scene, counterpart.decoded(), scene.star(one).catalog)
}
