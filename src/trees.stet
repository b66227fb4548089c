// A k-d tree of one catalog's stars in a tile. It finds what's around a star with the exact
// distance test, in a time that hardly depends on the radius or on how full a window is.
part proofs/trees

import ./bounds
import ./positions { Position }
import ./rules { arc_to, has_one, has_two, is_around }
import ./scenes { Scene, is_as_assumed, record_facts }
import ./sky { Arc, Catalog, Star, separation_within }
import ./sorting { Sorter }
import ./vectors { Extent, Vector, is_limit_for, max_squared_chord }

const max_leaf_items = 16

data Item { vector: Vector, rank: u32 }

// The items from `first` up to but not including `end`. A leaf has no halves.
data Node { extent: Extent, first: u32, end: u32, halves: (u32, u32)? = none }

// The root is the last node.
pub type Tree { pub readonly catalog: Catalog, items: List<Item>, nodes: List<Node> }
  claim are_nodes(@nodes, @items)
  claim @nodes.last() is some(root) and root.first == 0 and root.end == @items.size

// It has each of the tile's stars that are from its catalog, and no other.
pub spec fn Tree.is_of(self, scene: Scene) -> Bool {
  is_as_assumed(scene.sorter) and are_items_of(@items, scene, @catalog, scene.size())
}

pub fn Tree.new(sorter: Sorter, catalog: Catalog, scene: ProofOnly<Scene>) -> Tree {
  proved require identical(sorter, scene.sorter)
  claim result.catalog == catalog and if is_as_assumed(sorter) { result.is_of(scene) }

  var items = items_of(sorter, catalog, scene), nodes = List<Node>()
  arrange(edit items)
  nodes.reserve_exact(4 * items.size / max_leaf_items + 1)  // A leaf is at least half full.
  _ = add_node(edit nodes, items, 0, u32(items.size))
  Tree { catalog, items, nodes }
}

fn items_of(sorter: Sorter, catalog: Catalog, _scene: ProofOnly<Scene>) -> List<Item> {
  proved require identical(sorter, _scene.sorter)
  claim if is_as_assumed(sorter) { are_items_of(result, _scene, catalog, _scene.size()) }

  var items = List<Item>()
  items.reserve_exact(sorter.count())
  for rank in 0..sorter.count() {
    invariant if is_as_assumed(sorter) { are_items_of(items, _scene, catalog, rank) }

    proof if is_as_assumed(sorter) { record_facts(_scene, rank) }
    star = sorter.record(rank).star()
    if star.catalog == catalog {
      items.push(Item { vector: Vector.of(star), rank: u32(rank) })
    }
  }

  items
}

// Puts items that are near each other in the same half. No answer depends on their order.
fn arrange(edit items: [Item]) {
  claim is_permutation(items, old items)

  if items.size <= max_leaf_items { return }
  middle = items.size / 2
  part_at(edit items, middle)
  arrange(edit items[..middle])
  arrange(edit items[middle..])
}

// Moves the items that are lowest on the longest axis to before `middle`. Each pass halves the
// range that the median may be in.
fn part_at(edit items: [Item], middle: Size) {
  claim is_permutation(items, old items)

  extent = extent_of(items)
  axis = extent.longest_axis()
  var low = Int(extent.low.along(axis)), high = Int(extent.high.along(axis))
  var first = 0, end = items.size
  while low < high and first < middle {
    pivot = low + (high - low) / 2
    var above = first
    for at in first..end {
      is_below = items[at].vector.along(axis) <= pivot
      items.swap(at, above)
      above += Int(is_below)
    }

    if above <= middle { (first, low) = (above, pivot + 1) } else { (end, high) = (above, pivot) }
  }
}

fn extent_of(items: [Item]) -> Extent {
  claim every item in items { result.has(item.vector) }

  var extent = vectors.empty_extent
  for item in items {
    extent = extent.joined(Extent { low: item.vector, high: item.vector })
  }

  extent
}

// Adds a node after all those below it, and returns its index.
fn add_node(edit nodes: List<Node>, items: [Item], first: u32, end: u32) -> u32 {
  proved require are_nodes(nodes, items)
  claim are_nodes(nodes, items) and result == nodes.size - 1 and result >= old nodes.size
  claim nodes[result].first == first and nodes[result].end == end
  claim every index in 0..old nodes.size { nodes[index] == (old nodes)[index] }

  if end - first <= max_leaf_items {
    nodes.push(Node { extent: extent_of(items[first..end]), first, end })
  } else {
    middle = first + (end - first) / 2
    low = add_node(edit nodes, items, first, middle)
    high = add_node(edit nodes, items, middle, end)
    extent = nodes[low].extent.joined(nodes[high].extent)
    nodes.push(Node { extent, first, end, halves: (low, high) })
  }

  u32(nodes.size - 1)
}

pub data Found { rank: Size, star: Star, arc: Arc }

// What a catalog has inside the radius of a star. Of two that are as near, the lower id wins.
pub data Around { nearest: Found? = none, has_two: Bool = false }

pub spec fn is_nearest_of(nearest: Found?, scene: Scene, center: Star, catalog: Catalog) -> Bool {
  found = nearest else return not has_one(scene, center, catalog)
  is_around(scene, center, catalog, found.rank)
    and found.star == scene.star(found.rank)
    and arc_to(scene, center, found.rank) == found.arc
    and every other in 0..scene.size() {
      if is_around(scene, center, catalog, other) {
        (found.arc, found.star.id) <= (arc_to(scene, center, other) else 0, scene.star(other).id)
      }
    }
}

// No squared chord is negative, so this limit ends a search by skipping all that's left of the
// tree.
const below_every_chord = -1

// A search that's under way. No star whose squared chord is over the limit can change its answer.
data Probe {
  center: Star,
  vector: Vector,
  radius: Arc,
  stops_at_two: Bool,
  limit: Int,
  around: Around = Around {},
}

pub fn Tree.around(
  self,
  sorter: Sorter,
  center: Star,
  radius: Arc,
  scene: ProofOnly<Scene>,
) -> Around {
  proved require identical(sorter, scene.sorter) and radius == scene.bands().radius
  claim if @is_of(scene) {
    result.has_two == has_two(scene, center, @catalog)
      and is_nearest_of(result.nearest, scene, center, @catalog)
  }

  @search(sorter, center, radius, scene, stops_at_two: false)
}

pub fn Tree.has_two_around(
  self,
  sorter: Sorter,
  center: Star,
  radius: Arc,
  scene: ProofOnly<Scene>,
) -> Bool {
  proved require identical(sorter, scene.sorter) and radius == scene.bands().radius
  claim if @is_of(scene) { result == has_two(scene, center, @catalog) }

  @search(sorter, center, radius, scene, stops_at_two: true).has_two
}

fn Tree.search(
  self,
  sorter: Sorter,
  center: Star,
  radius: Arc,
  scene: ProofOnly<Scene>,
  stops_at_two: Bool,
) -> Around {
  proved require identical(sorter, scene.sorter) and radius == scene.bands().radius
  claim if @is_of(scene) {
    result.has_two == has_two(scene, center, @catalog)
      and (stops_at_two or is_nearest_of(result.nearest, scene, center, @catalog))
  }

  limit = max_squared_chord(radius)
  var probe = Probe { center, vector: Vector.of(center), radius, stops_at_two, limit }
  prove probe.vector.is_of(center) and is_limit_for(limit, radius)
  @visit(sorter, @nodes.size - 1, edit probe, scene)
  proof if @is_of(scene) { covering_all_is_enough(probe, scene, self) }
  probe.around
}

fn Tree.visit(self, sorter: Sorter, index: Size, edit probe: Probe, scene: ProofOnly<Scene>) {
  spec is_sound = @is_of(scene) and (old probe).is_sound(scene, @catalog)
  proved require identical(sorter, scene.sorter)
  claim if is_sound {
    probe.follows(old probe, scene, @catalog)
      and probe.covers_items(scene, @items, @nodes[index].first, @nodes[index].end)
  }

  node = @nodes[index]
  if node.extent.least_squared_chord(probe.vector) > probe.limit {
    proof if is_sound { far_node_is_covered(probe, scene, self, node) }
    return
  }

  (low, high) = node.halves else return @visit_leaf(sorter, node, edit probe, scene)

  // The nearer half goes first, so that the other can often be skipped.
  is_low_nearer = @nodes[low].extent.least_squared_chord(probe.vector)
    <= @nodes[high].extent.least_squared_chord(probe.vector)
  @visit(sorter, if is_low_nearer { low } else { high }, edit probe, scene)
  @visit(sorter, if is_low_nearer { high } else { low }, edit probe, scene)
}

fn Tree.visit_leaf(self, sorter: Sorter, node: Node, edit probe: Probe, scene: ProofOnly<Scene>) {
  spec is_sound = @is_of(scene) and (old probe).is_sound(scene, @catalog)
  proved require identical(sorter, scene.sorter)
  claim if is_sound {
    probe.follows(old probe, scene, @catalog)
      and probe.covers_items(scene, @items, node.first, node.end)
  }

  for at in node.first..node.end {
    invariant if is_sound {
      probe.follows(old probe, scene, @catalog)
        and probe.covers_items(scene, @items, node.first, at)
    }

    item = @items[at]
    spec before = probe
    prove if is_sound {
      is_item_of(item, scene, @catalog) and probe.is_sound(scene, @catalog)
    }

    if probe.vector.squared_chord_to(item.vector) <= probe.limit {
      proof if is_sound { record_facts(scene, item.rank) }
      star = sorter.record(item.rank).star()
      prove if is_sound { star == scene.star(item.rank) and star.catalog == @catalog }
      probe.measure(item.rank, star, scene)
      prove if is_sound {
        probe.follows(before, scene, @catalog) and probe.covers(scene, item.rank)
      }
    } else {
      proof if is_sound { far_item_is_covered(probe, scene, @catalog, item) }
    }
  }
}

fn Probe.measure(edit self, rank: Size, star: Star, _scene: ProofOnly<Scene>) {
  spec is_sound =
    (old self).is_sound(_scene, star.catalog) and rank < _scene.size() and star == _scene.star(rank)
  claim if is_sound {
    @follows(old self, _scene, star.catalog) and @covers(_scene, rank)
  }

  proof if is_sound {
    unfold @is_sound(_scene, star.catalog)
    record_facts(_scene, rank)
  }

  // Another row at the nearest one's position needs no trigonometry.
  if @around.has_two
      and @around.nearest is some(held)
      and Position.of(star) == Position.of(held.star) {
    proof if is_sound {
      bounds.only_positions_count(_scene.bands(), star, held.star, @center)
    }

    if star.id < held.star.id { @around.nearest = Found { rank, star, arc: held.arc } }
    return
  }

  arc = separation_within(@center, star, @radius) else return
  var nearest = Found { rank, star, arc }
  if @around.nearest is some(held) and held.rank != rank {
    if (held.arc, held.star.id) <= (arc, star.id) { nearest = held }
    @around.has_two = true
    @limit = if @stops_at_two { below_every_chord } else { max_squared_chord(nearest.arc) }
  }

  @around.nearest = nearest
}
