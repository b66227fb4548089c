import random
import ./bands { Bands }
import ./made_up { scatter }
import ./records { Record }
import ./sizes { Sizes }
import ./sky { degree, full_turn, half_turn, quarter_turn, separation }
import ./tiles

fn expect_same_as_every_star(stars: [Star], centers: [Star], radius: Arc) {
  bands = Bands { radius: half_turn }
  var sorter = Sorter.new(bands, Sizes {}, 0)
  sorter.load_records(tiles.whole_sky(bands), stars.map(star => Record.of(star)))
  scene: ProofOnly<Scene> = proof_only(Scene { sorter, slots: [0; 5] })
  for catalog in Catalog.all {
    tree = Tree.new(sorter, catalog, scene)
    for center in centers {
      inside = stars.filter(star => star.catalog == catalog and separation(center, star) <= radius)
      around = tree.around(sorter, center, radius, scene)
      expect around.has_two == (inside.size > 1)
      expect tree.has_two_around(sorter, center, radius, scene) == (inside.size > 1)
      expect around.nearest.map(found => (found.arc, sorter.record(found.rank).star().id))
        == inside.map(star => (separation(center, star), star.id)).min()
    }
  }
}

test "a tree finds what checking every star does" (stars: List<Star>, center: Star, radius: Arc) {
  expect_same_as_every_star(stars, stars + [center], radius)
}

// In the smallest clusters, many stars tie, and all have the same vector.
test "so it does for a cluster of any size, from inside it and from the far side" (seed: Int) {
  var rng = random.new(seed)
  middle = rng.choice([0, 40 * degree, quarter_turn, -quarter_turn]) else never
  spread = quarter_turn >> rng.below(40)
  stars = List.filled_by(200, _ => {
    (ra, dec) = scatter(edit rng, 0, middle, spread)
    Star { catalog: rng.choice(Catalog.all) else never, id: rng.below(1000), ra, dec }
  })

  centers = stars[..8].flat_map(star => {
    [star, Star { ..star, ra: (star.ra + half_turn) % full_turn, dec: -star.dec }]
  })

  for radius in [spread / 10, separation(stars[0], stars[1]), half_turn] {
    expect_same_as_every_star(stars, centers, radius)
  }
}
