// Cuts the sky into tiles that can each be matched alone, and that are listed one after another.
//
// A tile is a run of whole bands, or part of one band. Besides its own stars, it's given a copy of
// every star that's in reach of them, so a star near an edge goes to two or three tiles.
part proofs/tiles

import ./bands { Band, BandFinder, Bands }
import ./bounds
import ./sky { Dec, Ra, Star, full_turn, quarter_turn }

// The bands from `south` to `north`, from `west` up to but not including `east`.
pub data Tile { south: Band, north: Band, west: Int = 0, east: Int = full_turn }
  where south <= north, 0 <= west < east <= full_turn, south == north or east - west == full_turn

pub fn whole_sky(bands: Bands) -> Tile {
  claim every star: Star { result.owns(bands.band_of(star.dec), star.ra) }

  Tile { south: 0, north: bands.count() - 1 }
}

// Whether a star is the tile's to list.
pub fn Tile.owns(self, band: Band, ra: Ra) -> Bool {
  @south <= band <= @north and @west <= ra < @east
}

// Whether `other` is in reach of one of the tile's own stars, and so may affect its line.
pub spec fn Tile.needs(self, bands: Bands, star: Star, other: Star) -> Bool {
  band = bands.band_of(star.dec)
  @owns(band, star.ra) and bounds.is_in_reach(bands, star, other, bands.half_width(band))
}

// The patch of sky that's in reach of a tile's own stars. It may wrap around at zero.
pub type Reach { south: Int, north: Int, west: Ra, width: Int }

pub fn Tile.reach(self, bands: Bands) -> Reach {
  claim every star: Star {
    every other: Star {
      if @needs(bands, star, other) { result.has(other.ra, other.dec) }
    }
  }

  half_width = bands.half_width(@south)
  Reach {
    south: bands.south_edge(@south) - bands.reach(),
    north: bands.south_edge(@north) + bands.height() + bands.reach(),
    west: (@west - half_width).floor_mod(full_turn),
    width: @east - @west + 2 * half_width,
  }
}

pub inline fn Reach.has(self, ra: Ra, dec: Dec) -> Bool {
  eastward = ra - @west + if ra < @west { full_turn } else { 0 }
  (@south <= dec) & (dec < @north) & (eastward < @width)
}

pub spec fn count_owners(tiles: [Tile], band: Band, ra: Ra) -> Int {
  tiles.count(tile => tile.owns(band, ra))
}

// Whether no star is in reach of both ends, unless they meet. That's so of any piece of a band.
fn Tile.has_distinct_ends(self, reach: Int) -> Bool {
  @east - @west == full_turn or reach <= (full_turn - (@east - @west)) / 2
}

const max_columns = 4096

// The places where a tile may be cut. Its slices are its bands, or columns if it has just one band.
// A star's offset is how far north or east it is of the tile's start.
pub type Slices {
  pub readonly tile: Tile,
  finder: BandFinder,
  are_columns: Bool,
  origin: Int,
  width: Int,
  reach: Int,  // How far apart two offsets can be, if one of the stars affects the other.
  pub readonly count: Size,
} where width > 0, count > 0
  claim @reach >= 0 and @are_columns == (@tile.south == @tile.north)
  claim if @are_columns {
    @origin == @tile.west
      and @width >= 2 * @reach
      and (@count == 1
        or (@count * @width <= @tile.east - @tile.west and @tile.has_distinct_ends(@reach)))
  } else {
    @origin == @finder.bands.south_edge(@tile.south)
      and @width == @finder.bands.height()
      and @reach == @finder.bands.reach()
      and @count == @tile.north - @tile.south + 1
  }

pub fn Slices.new(tile: Tile, bands: Bands) -> Slices {
  if tile.south < tile.north {
    return Slices {
      tile,
      finder: bands.finder(),
      are_columns: false,
      origin: bands.south_edge(tile.south),
      width: bands.height(),
      reach: bands.reach(),
      count: tile.north - tile.south + 1,
    }
  }

  // No column is narrower than a window, so a star is never near both of a column's edges. The last
  // one takes what's left over.
  reach = bands.half_width(tile.south)
  extent = tile.east - tile.west
  width = max(extent / max_columns, 2 * reach)
  Slices {
    tile,
    finder: bands.finder(),
    are_columns: true,
    origin: tile.west,
    width,
    reach,
    count: if tile.has_distinct_ends(reach) { max(extent / width, 1) } else { 1 },
  }
}

// Whether the last slice is next to the first, across zero.
inline fn Slices.is_ring(self) -> Bool { @are_columns and @tile.east - @tile.west == full_turn }

inline fn Slices.offset(self, ra: Ra, dec: Dec) -> Int {
  if not @are_columns { return dec - @origin }
  if @is_ring() { ra } else { (ra - @origin + @reach).floor_mod(full_turn) - @reach }
}

// A star that's outside the tile counts as in the nearest slice.
inline fn Slices.at(self, offset: Int) -> Size { (offset / @width).clamp(0, @count - 1) }

pub inline fn Slices.index_of(self, ra: Ra, dec: Dec) -> Size { @at(@offset(ra, dec)) }

// Returns the tile that's made of the slices from `first` up to but not including `end`.
fn Slices.joined(self, first: Size, end: Size) -> Tile {
  claim @is_joined(result, first, end)

  if not @are_columns {
    return Tile { south: @tile.south + first, north: @tile.south + end - 1 }
  }

  east = if end == @count { @tile.east } else { @origin + end * @width }
  Tile { ..@tile, west: @origin + first * @width, east }
}

// A tile that's been cut into smaller ones.
pub type Layout {
  pub readonly slices: Slices,
  cuts: List<Size>,  // Each tile's first slice, and then the number of slices.
  pub readonly tiles: List<Tile>,
  tile_of_slice: List<u16>,

  // For each tile, a star below the first offset is also in reach of the tile before, and one at or
  // above the second is in reach of the tile after.
  interiors: List<(Int, Int)>,
}
  claim are_cuts(@cuts, @slices.count) and has_tile_of_each(@cuts, @tile_of_slice, @slices.count)
  claim @slices.are_cut_into(@cuts, @tiles, @interiors)

// Joins slices into tiles that weigh at most `limit`. A slice that's heavier gets its own tile.
pub fn Layout.new(slices: Slices, weights: [Int], limit: Int) -> Layout {
  require weights.size == slices.count
  claim identical(result.slices, slices)

  cuts = cuts_for(weights, limit)
  var tiles = List<Tile>(), interiors = List<(Int, Int)>(), tile_of_slice = List<u16>()
  for index in 0..cuts.size - 1 {
    invariant has_tile_of_each(cuts, tile_of_slice, cuts[index])

    (first, end) = (cuts[index], cuts[index + 1])
    tiles.push(slices.joined(first, end))
    interiors.push(slices.interior(first, end))
    tile_of_slice.grow_to(end, u16(index))
  }

  Layout { slices, cuts, tiles, tile_of_slice, interiors }
}

fn cuts_for(weights: [Int], limit: Int) -> List<Size> {
  proved require weights.size > 0
  claim are_cuts(result, weights.size)

  var cuts: List<Size> = [0], total = 0
  for slice, weight in weights {
    invariant is_rising(cuts) and every cut in cuts { cut < max(slice, 1) }

    if slice > 0 and total + weight > limit {
      cuts.push(slice)
      total = 0
    }

    total += weight
  }

  cuts.push(weights.size)
  cuts
}

fn Slices.interior(self, first: Size, end: Size) -> (Int, Int) {
  claim @is_interior(result, first, end)

  wraps = @is_ring() and end - first < @count
  end_offset = if @are_columns and end == @count { @tile.east - @origin } else { end * @width }
  (
    if first > 0 or wraps { first * @width + @reach } else { Int.min_value() },
    if end < @count or wraps { end_offset - @reach } else { Int.max_value() },
  )
}

// What the cut tile owned, exactly one of its pieces owns, and they own nothing else.
pub proof fn one_piece_owns_each_star(layout: Layout, band: Band, ra: Ra) {
  claim count_owners(layout.tiles, band, ra) == Int(layout.slices.tile.owns(band, ra))

  only_one_owns(layout, band, ra)
}

// Nothing calls this. It makes the calls that a spill does, to state a claim about them: however a
// tile is cut, a piece gets one copy of each star that it needs, and never two of any.
pub fn pieces_for(
  tile: Tile,
  bands: Bands,
  weights: [Int],
  limit: Int,
  other: Star,
) -> (Layout, List<Size>) {
  claim is_routed(result.0, bands, other, result.1)

  layout = Layout.new(Slices.new(tile, bands), weights, limit)
  var pieces = List<Size>()
  layout.route(other.ra, other.dec, piece => pieces.push(piece))
  proof routes_are_enough(layout, bands, other, layout.slices.offset(other.ra, other.dec), pieces)
  (layout, pieces)
}

// The same for the quick way to route a star, which is for the whole sky.
pub fn pieces_by_height(
  bands: Bands,
  weights: [Int],
  limit: Int,
  other: Star,
) -> (Layout, List<Size>) {
  claim is_routed(result.0, bands, other, result.1)

  layout = Layout.new(Slices.new(whole_sky(bands), bands), weights, limit)
  var pieces = List<Size>()
  layout.route_by_height(u64(other.dec + quarter_turn), piece => pieces.push(piece))
  proof {
    height_is_the_offset(layout, bands, other)
    routes_are_enough(layout, bands, other, layout.slices.offset(other.ra, other.dec), pieces)
  }

  (layout, pieces)
}

pub spec fn is_routed(layout: Layout, bands: Bands, other: Star, pieces: [Size]) -> Bool {
  (every j in 0..pieces.size {
    every i in 0..j { pieces[i] != pieces[j] }
  })
    and every index, piece in layout.tiles {
      every star: Star {
        if piece.needs(bands, star, other) { pieces.has(index) }
      }
    }
}

pub spec fn Layout.is_whole_sky(self) -> Bool {
  bands = @slices.finder.bands
  @is_for(bands)
    and @slices.tile == whole_sky(bands)
    and (@slices.count == 1 or not @slices.are_columns)
}

// Whether `other` can affect the line of a star that this piece owns.
pub spec fn Layout.needs(self, piece: Int, other: Star) -> Bool {
  opaque

  @tiles.get(piece) is some(tile)
    and any star: Star { tile.needs(@slices.finder.bands, star, other) }
}

// Calls `visit` with the index of each tile that needs a star at this position.
pub inline fn Layout.route(self, ra: Ra, dec: Dec, visit: fn(Size)) {
  offset = @slices.offset(ra, dec)
  @route_from(@slices.at(offset), offset, visit)
}

// The same, more quickly, if it's the whole sky that's been cut. Its slices are then its bands.
pub inline fn Layout.route_by_height(self, height: u64, visit: fn(Size)) {
  @route_from(@slices.finder.band_at(height), Int(height), visit)
}

inline fn Layout.route_from(self, slice: Size, offset: Int, visit: fn(Size)) {
  home = Int(@tile_of_slice[slice])
  visit(home)

  (low, high) = @interiors[home]
  if offset < low {
    visit(if home > 0 { home - 1 } else { @tiles.size - 1 })
  }

  if offset >= high {
    visit(if home < @tiles.size - 1 { home + 1 } else { 0 })
  }
}
