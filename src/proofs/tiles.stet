// Why the pieces of a tile share out its stars, and each gets all that's in its reach.
part of tiles

spec fn is_rising(cuts: [Size]) -> Bool {
  cuts.size > 0 and cuts[0] == 0 and every j in 0..cuts.size {
    every i in 0..j { cuts[i] < cuts[j] }
  }
}

spec fn are_cuts(cuts: [Size], count: Int) -> Bool {
  is_rising(cuts) and cuts[cuts.size - 1] == count
}

spec fn has_tile_of_each(cuts: [Size], tile_of_slice: [u16], count: Int) -> Bool {
  tile_of_slice.size == count and every slice, index in tile_of_slice {
    index + 1 < cuts.size and cuts[index] <= slice < cuts[index + 1]
  }
}

// The offset at which a slice begins, or the last one ends.
spec fn Slices.edge(self, slice: Int) -> Int {
  if @are_columns and slice == @count { @tile.east - @origin } else { slice * @width }
}

spec fn Slices.is_joined(self, piece: Tile, first: Int, end: Int) -> Bool {
  if @are_columns {
    piece.south == @tile.south
      and piece.north == @tile.north
      and piece.west == @origin + first * @width
      and piece.east == @origin + @edge(end)
  } else {
    piece.south == @tile.south + first
      and piece.north == @tile.south + end - 1
      and piece.west == 0
      and piece.east == full_turn
  }
}

spec fn Slices.is_interior(self, interior: (Int, Int), first: Int, end: Int) -> Bool {
  wraps = @is_ring() and end - first < @count
  interior.0 == (if first > 0 or wraps { first * @width + @reach } else { Int.min_value() })
    and interior.1 == if end < @count or wraps { @edge(end) - @reach } else { Int.max_value() }
}

spec fn Slices.are_cut_into(self, cuts: [Size], tiles: [Tile], interiors: [(Int, Int)]) -> Bool {
  tiles.size == cuts.size - 1 and interiors.size == tiles.size and every index in 0..tiles.size {
    @is_joined(tiles[index], cuts[index], cuts[index + 1])
      and @is_interior(interiors[index], cuts[index], cuts[index + 1])
  }
}

// The slice that a star at this offset counts as in.
spec fn Slices.slice_for(self, offset: Int) -> Int {
  opaque

  claim 0 <= result < @count
  claim result == 0 or result * @width <= offset
  claim result == @count - 1 or offset < (result + 1) * @width

  max(min(offset / @width, @count - 1), 0)
}

// The piece that a star at this offset is in, and the offset at which a piece begins.
spec fn Layout.home(self, offset: Int) -> Int { @tile_of_slice[@slices.slice_for(offset)] }

spec fn Layout.edge(self, index: Int) -> Int {
  opaque

  @slices.edge(@cuts.get(index) else 0)
}

proof fn home_facts(layout: Layout, offset: Int) {
  spec home = layout.home(offset)
  claim 0 <= home < layout.tiles.size
  claim home == 0 or layout.edge(home) <= offset
  claim home == layout.tiles.size - 1 or offset < layout.edge(home + 1)
}

proof fn pieces_rise(layout: Layout, first: Int, end: Int) {
  require 0 <= first <= layout.tiles.size, 0 <= end <= layout.tiles.size

  claim if first <= end { layout.edge(first) <= layout.edge(end) }
  claim if first < end and layout.tiles.size > 1 {
    layout.edge(first) + layout.slices.width <= layout.edge(end)
  }

  if first >= end { return }
}

// The offset of a place that the cut tile owns. For a band, it's that of its southern edge.
spec fn Slices.own_offset(self, band: Int, ra: Int) -> Int {
  if @are_columns { ra - @origin } else { (band - @tile.south) * @width }
}

proof fn piece_facts(layout: Layout, index: Int, band: Band, ra: Ra) {
  require 0 <= index < layout.tiles.size

  spec slices = layout.slices
  spec offset = slices.own_offset(band, ra)
  claim layout.tiles[index].owns(band, ra)
    == (slices.tile.owns(band, ra) and layout.edge(index) <= offset < layout.edge(index + 1))
  claim if layout.tiles[index].owns(band, ra) and not slices.are_columns {
    offset + slices.width <= layout.edge(index + 1)
  }
}

proof fn ends_of_the_tile(layout: Layout) {
  claim layout.edge(0) == 0
    and layout.edge(layout.tiles.size) == layout.slices.edge(layout.slices.count)
}

proof fn only_one_owns(layout: Layout, band: Band, ra: Ra) {
  claim count_owners(layout.tiles, band, ra) == Int(layout.slices.tile.owns(band, ra))

  offset = layout.slices.own_offset(band, ra)
  (home, is_owned) = (layout.home(offset), layout.slices.tile.owns(band, ra))
  home_facts(layout, offset)
  ends_of_the_tile(layout)
  prove if is_owned { 0 <= offset < layout.slices.edge(layout.slices.count) }
  prove every index in 0..layout.tiles.size {
    layout.tiles[index].owns(band, ra) == (is_owned and index == home)
  } by {
    piece_facts(layout, index, band, ra)
    pieces_rise(layout, index + 1, home)
  }
}

// The pieces that `route_from` visits.
spec fn Layout.routes(self, offset: Int) -> [Int] {
  (home, last) = (@home(offset), @tiles.size - 1)
  (low, high) = @interiors[home]
  before: [Int] = if offset < low {
    [if home > 0 { home - 1 } else { last }]
  } else {
    []
  }

  after: [Int] = if offset >= high {
    [if home < last { home + 1 } else { 0 }]
  } else {
    []
  }

  [home] + before + after
}

spec fn Layout.goes_back(self, offset: Int) -> Bool {
  (@home(offset) > 0 or (@slices.is_ring() and @tiles.size > 1))
    and offset < @edge(@home(offset)) + @slices.reach
}

spec fn Layout.goes_on(self, offset: Int) -> Bool {
  (@home(offset) < @tiles.size - 1 or (@slices.is_ring() and @tiles.size > 1))
    and offset >= @edge(@home(offset) + 1) - @slices.reach
}

proof fn route_facts(layout: Layout, offset: Int) {
  require offset.abs() < 1 << 62

  spec home = layout.home(offset)
  claim (offset < layout.interiors[home].0) == layout.goes_back(offset)
  claim (offset >= layout.interiors[home].1) == layout.goes_on(offset)
}

// A star at offset `own` is in piece `index`, and one at `offset` is in its reach, perhaps across
// zero.
proof fn near_offsets_are_routed(layout: Layout, index: Int, own: Int, offset: Int) {
  spec reach = layout.slices.reach

  require 0 <= index < layout.tiles.size,
    layout.edge(index) <= own < layout.edge(index + 1),
    offset.abs() < 1 << 62
  require (offset - own).abs() <= reach
    or (layout.slices.is_ring()
      and 0 <= offset < full_turn
      and full_turn - (offset - own).abs() <= reach)

  claim layout.routes(offset).has(index)

  (home, size) = (layout.home(offset), layout.tiles.size)
  home_facts(layout, offset)
  ends_of_the_tile(layout)
  prove every j in 0..size + 1 {
    every i in 0..j {
      size == 1 or layout.edge(i) + layout.slices.width <= layout.edge(j)
    }
  }
}

spec fn Layout.is_for(self, bands: Bands) -> Bool {
  @slices.finder.bands == bands
    and (not @slices.are_columns or @slices.reach == bands.half_width(@slices.tile.south))
}

proof fn needed_star_is_routed(
  layout: Layout,
  bands: Bands,
  index: Int,
  star: Star,
  other: Star,
  offset: Int,
) {
  require layout.is_for(bands),
    0 <= index < layout.tiles.size,
    layout.tiles[index].needs(bands, star, other)
  require offset == layout.slices.offset(other.ra, other.dec), offset.abs() < 1 << 62

  claim layout.routes(offset).has(index)

  if layout.tiles.size == 1 { return }
  (slices, band) = (layout.slices, bands.band_of(star.dec))
  piece_facts(layout, index, band, star.ra)
  if not slices.are_columns {
    prove band * slices.width <= star.dec + quarter_turn < band * slices.width + slices.width
    near_offsets_are_routed(layout, index, star.dec - slices.origin, offset)
  } else {
    near_offsets_are_routed(layout, index, star.ra - slices.origin, offset)
  }
}

proof fn routes_are_enough(layout: Layout, bands: Bands, other: Star, offset: Int, pieces: [Size]) {
  require layout.is_for(bands),
    offset == layout.slices.offset(other.ra, other.dec),
    pieces == layout.routes(offset)

  claim is_routed(layout, bands, other, pieces)

  prove every index in 0..layout.tiles.size {
    every star: Star {
      if layout.tiles[index].needs(bands, star, other) { pieces.has(index) }
    }
  } by {
    needed_star_is_routed(layout, bands, index, star, other, offset)
  }
}

proof fn height_is_the_offset(layout: Layout, bands: Bands, star: Star) {
  require layout.slices.finder.bands == bands, layout.slices.tile == whole_sky(bands)
  require layout.slices.count == 1 or not layout.slices.are_columns

  spec height = star.dec + quarter_turn
  claim layout.slices.slice_for(height) == bands.band_of(star.dec)
  claim layout.routes(height) == layout.routes(layout.slices.offset(star.ra, star.dec))

  unfold layout.slices.slice_for(height)
  if layout.slices.are_columns {
    prove layout.cuts[1] == 1 and layout.tiles.size == 1
    route_facts(layout, height)
    route_facts(layout, star.ra)
  }
}

// Both ways to route a star over the whole sky reach each piece that needs it.
pub proof fn first_routes_are_enough(layout: Layout, other: Star) {
  require layout.is_whole_sky()

  spec (height, offset) = (other.dec + quarter_turn, layout.slices.offset(other.ra, other.dec))
  claim layout.slices.slice_for(height) == layout.slices.finder.bands.band_of(other.dec)
  claim every piece in 0..layout.tiles.size {
    if layout.needs(piece, other) {
      layout.routes(height).has(piece) and layout.routes(offset).has(piece)
    }
  }

  bands = layout.slices.finder.bands
  height_is_the_offset(layout, bands, other)
  prove every piece in 0..layout.tiles.size {
    every star: Star {
      if layout.tiles[piece].needs(bands, star, other) { layout.routes(offset).has(piece) }
    }
  } by {
    needed_star_is_routed(layout, bands, piece, star, other, offset)
  }
}
