// A k-d tree of one catalog's stars in a tile. It finds what's around a star with the exact
// distance test, in a time that hardly depends on the radius or on how full a window is.
import sorted
import ./sky { Arc, Catalog, Star, separation_within }
import ./sorting { Sorter }
import ./vectors { Extent, Vector, max_squared_chord }

const max_leaf_items = 16

data Item { vector: Vector, rank: u32 }

// The items from `first` up to but not including `end`. A leaf has no halves.
data Node { extent: Extent, first: u32, end: u32, halves: (u32, u32)? = none }

// The root is the last node.
pub type Tree { items: List<Item>, nodes: List<Node> }

pub fn Tree.new(sorter: Sorter, catalog: Catalog) -> Tree {
  var items = items_of(sorter, catalog), nodes = List<Node>()
  arrange(edit items)
  _ = add_node(edit nodes, items, 0, u32(items.size))
  Tree { items, nodes }
}

fn items_of(sorter: Sorter, catalog: Catalog) -> List<Item> {
  var items = List<Item>()
  for rank in 0..sorter.count() {
    star = sorter.record(rank).star()
    if star.catalog == catalog {
      items.push(Item { vector: Vector.of(star), rank: u32(rank) })
    }
  }

  items
}

// Puts items that are near each other in the same half. No answer depends on their order.
fn arrange(edit items: [Item]) {
  if items.size <= max_leaf_items { return }
  (axis, middle) = (extent_of(items).longest_axis(), items.size / 2)
  sorted.select_nth(edit items, middle, (a, b) => a.vector.along(axis) < b.vector.along(axis))
  arrange(edit items[..middle])
  arrange(edit items[middle..])
}

fn extent_of(items: [Item]) -> Extent {
  var extent = vectors.empty_extent
  for item in items {
    extent = extent.joined(Extent { low: item.vector, high: item.vector })
  }

  extent
}

// Adds a node after all those below it, and returns its index.
fn add_node(edit nodes: List<Node>, items: [Item], first: u32, end: u32) -> u32 {
  if end - first <= max_leaf_items {
    nodes.push(Node { extent: extent_of(items[first..end]), first, end })
  } else {
    middle = first + (end - first) / 2
    low = add_node(edit nodes, items, first, middle)
    high = add_node(edit nodes, items, middle, end)
    extent = nodes[low].extent.joined(nodes[high].extent)
    nodes.push(Node { extent, first, end, halves: (low, high) })
  }

  u32(nodes.size - 1)
}

pub data Found { rank: Size, star: Star, arc: Arc }

// What a catalog has inside the radius of a star. Of two that are as near, the lower id wins.
pub data Around { nearest: Found? = none, has_two: Bool = false }

// A search that's under way. No star whose squared chord is over the limit can change its answer.
data Probe {
  center: Star,
  vector: Vector,
  radius: Arc,
  stops_at_two: Bool,
  limit: Int,
  around: Around = Around {},
}

pub fn Tree.around(self, sorter: Sorter, center: Star, radius: Arc) -> Around {
  @search(sorter, center, radius, stops_at_two: false)
}

pub fn Tree.has_two_around(self, sorter: Sorter, center: Star, radius: Arc) -> Bool {
  @search(sorter, center, radius, stops_at_two: true).has_two
}

fn Tree.search(self, sorter: Sorter, center: Star, radius: Arc, stops_at_two: Bool) -> Around {
  limit = max_squared_chord(radius)
  var probe = Probe { center, vector: Vector.of(center), radius, stops_at_two, limit }
  @visit(sorter, @nodes.size - 1, edit probe)
  probe.around
}

fn Tree.visit(self, sorter: Sorter, index: Size, edit probe: Probe) {
  node = @nodes[index]
  if node.extent.least_squared_chord(probe.vector) > probe.limit { return }
  (low, high) = node.halves else {
    for at in node.first..node.end { probe.try_item(sorter, @items[at]) }
    return
  }

  // The nearer half goes first, so that the other can often be skipped.
  is_low_nearer = @nodes[low].extent.least_squared_chord(probe.vector)
    <= @nodes[high].extent.least_squared_chord(probe.vector)
  @visit(sorter, if is_low_nearer { low } else { high }, edit probe)
  @visit(sorter, if is_low_nearer { high } else { low }, edit probe)
}

inline fn Probe.try_item(edit self, sorter: Sorter, item: Item) {
  if @vector.squared_chord_to(item.vector) <= @limit {
    @measure(item.rank, sorter.record(item.rank).star())
  }
}

fn Probe.measure(edit self, rank: Size, star: Star) {
  // Another row at the nearest one's position needs no trigonometry.
  if @around.has_two
      and @around.nearest is some(held)
      and star.dec == held.star.dec
      and (star.ra == held.star.ra or star.is_at_pole()) {
    if star.id < held.star.id { @around.nearest = Found { rank, star, arc: held.arc } }
    return
  }

  arc = separation_within(@center, star, @radius) else return
  var nearest = Found { rank, star, arc }
  if @around.nearest is some(held) and held.rank != rank {
    if (held.arc, held.star.id) <= (arc, star.id) { nearest = held }
    @around.has_two = true
    @limit = if @stops_at_two { -1 } else { max_squared_chord(nearest.arc) }
  }

  @around.nearest = nearest
}
