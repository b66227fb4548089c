// Why a search of a tree skips no star that could change its answer.
part of trees

spec fn is_item_of(item: Item, scene: Scene, catalog: Catalog) -> Bool {
  item.rank < scene.size()
    and scene.star(item.rank).catalog == catalog
    and item.vector.is_of(scene.star(item.rank))
}

spec fn are_items_of(items: [Item], scene: Scene, catalog: Catalog, end: Int) -> Bool {
  (every item in items { is_item_of(item, scene, catalog) }) and every rank in 0..end {
    if scene.star(rank).catalog == catalog {
      any item in items { item.rank == rank }
    }
  }
}

spec fn Node.encloses(self, items: [Item]) -> Bool {
  every at in 0..items.size {
    if @first <= at < @end { @extent.has(items[at].vector) }
  }
}

spec fn Node.is_halved_in(self, nodes: [Node]) -> Bool {
  (low, high) = @halves else return true
  low < nodes.size
    and high < nodes.size
    and nodes[low].first == @first
    and nodes[low].end == nodes[high].first
    and nodes[high].end == @end
}

spec fn are_nodes(nodes: [Node], items: [Item]) -> Bool {
  every node in nodes { node.encloses(items) and node.is_halved_in(nodes) }
}

spec fn Probe.is_done(self) -> Bool { @stops_at_two and @around.has_two }

// All that it has found is true, and its limit is for the furthest that a star could matter.
spec fn Probe.is_sound(self, scene: Scene, catalog: Catalog) -> Bool {
  opaque

  if not (is_as_assumed(scene.sorter)
      and @radius == scene.bands().radius
      and @vector.is_of(@center)) {
    return false
  }

  found = @around.nearest else return not @around.has_two and is_limit_for(@limit, @radius)
  is_around(scene, @center, catalog, found.rank)
    and found.star == scene.star(found.rank)
    and arc_to(scene, @center, found.rank) == found.arc
    and if @around.has_two {
      has_two(scene, @center, catalog) and (@stops_at_two or is_limit_for(@limit, found.arc))
    } else {
      is_limit_for(@limit, @radius)
    }
}

// Measuring to this star wouldn't change its answer.
spec fn Probe.covers(self, scene: Scene, rank: Int) -> Bool {
  opaque

  if @is_done() { return true }
  arc = arc_to(scene, @center, rank) else return true
  @around.nearest is some(found)
    and (found.arc, found.star.id) <= (arc, scene.star(rank).id)
    and (@around.has_two or found.rank == rank)
}

spec fn Probe.covers_items(self, scene: Scene, items: [Item], first: Int, end: Int) -> Bool {
  every at in 0..items.size {
    if first <= at < end { @covers(scene, items[at].rank) }
  }
}

spec fn Probe.follows(self, before: Probe, scene: Scene, catalog: Catalog) -> Bool {
  @is_sound(scene, catalog)
    and @center == before.center
    and @stops_at_two == before.stops_at_two
    and every rank: Int {
      if before.covers(scene, rank) { @covers(scene, rank) }
    }
}

proof fn far_item_is_covered(probe: Probe, scene: Scene, catalog: Catalog, item: Item) {
  require probe.is_sound(scene, catalog), is_item_of(item, scene, catalog)
  require probe.vector.squared_chord_to(item.vector) > probe.limit

  claim probe.covers(scene, item.rank)

  if probe.is_done() { return }
  arc = if probe.around.has_two and probe.around.nearest is some(found) {
    found.arc
  } else {
    probe.radius
  }

  bounds.long_chord_is_further(
    probe.center,
    probe.vector,
    scene.star(item.rank),
    item.vector,
    arc,
    probe.limit,
  )
}

proof fn far_node_is_covered(probe: Probe, scene: Scene, tree: Tree, node: Node) {
  require probe.is_sound(scene, tree.catalog), tree.is_of(scene), node.encloses(tree.items)
  require node.extent.least_squared_chord(probe.vector) > probe.limit

  claim probe.covers_items(scene, tree.items, node.first, node.end)

  prove every at in 0..tree.items.size {
    if node.first <= at < node.end { probe.covers(scene, tree.items[at].rank) }
  } by {
    // An item is inside its node's extent, so its chord is over the limit too.
    vectors.none_inside_is_nearer(node.extent, probe.vector, tree.items[at].vector)
    far_item_is_covered(probe, scene, tree.catalog, tree.items[at])
  }
}

proof fn covering_all_is_enough(probe: Probe, scene: Scene, tree: Tree) {
  require probe.is_sound(scene, tree.catalog), tree.is_of(scene)
  require probe.covers_items(scene, tree.items, 0, tree.items.size)

  claim probe.around.has_two == has_two(scene, probe.center, tree.catalog)
  claim probe.stops_at_two or is_nearest_of(probe.around.nearest, scene, probe.center, tree.catalog)

  prove every rank in 0..scene.size() {
    if scene.star(rank).catalog == tree.catalog { probe.covers(scene, rank) }
  }
}
