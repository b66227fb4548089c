// Cuts the sky into tiles that can each be matched alone, and that are listed one after another.
//
// A tile is a run of whole bands, or part of one band. Besides its own stars, it's given a copy of
// every star that's in reach of them, so a star near an edge goes to two or three tiles.
import ./bands { Band, BandFinder, Bands }
import ./sky { Dec, Ra, full_turn }

// The bands from `south` to `north`, from `west` up to but not including `east`.
pub data Tile { south: Band, north: Band, west: Int = 0, east: Int = full_turn }
  where south <= north, 0 <= west < east <= full_turn

pub fn whole_sky(bands: Bands) -> Tile { Tile { south: 0, north: bands.count() - 1 } }

// Whether a star is the tile's to list.
pub fn Tile.owns(self, band: Band, ra: Ra) -> Bool {
  @south <= band <= @north and @west <= ra < @east
}

const max_columns = 4096

// The places where a tile may be cut. Its slices are its bands, or columns if it has just one band.
// A star's offset is how far north or east it is of the tile's start.
pub type Slices {
  tile: Tile,
  finder: BandFinder,
  are_columns: Bool,
  origin: Int,
  width: Int,
  reach: Int,  // How far apart two offsets can be, if one of the stars affects the other.
  pub readonly count: Size,
} where width > 0, count > 0

pub fn Slices.new(tile: Tile, bands: Bands) -> Slices {
  if tile.south < tile.north {
    return Slices {
      tile,
      finder: bands.finder(),
      are_columns: false,
      origin: bands.south_edge(tile.south),
      width: bands.height(),
      reach: bands.reach(),
      count: tile.north - tile.south + 1,
    }
  }

  // No column is narrower than a window, so a star is never near both of a column's edges. The last
  // one takes what's left over.
  reach = bands.half_width(tile.south)
  extent = tile.east - tile.west
  width = max(extent / max_columns, 2 * reach)
  Slices {
    tile,
    finder: bands.finder(),
    are_columns: true,
    origin: tile.west,
    width,
    reach,
    count: max(extent / width, 1),
  }
}

// Whether the last slice is next to the first, across zero.
inline fn Slices.is_ring(self) -> Bool { @are_columns and @tile.east - @tile.west == full_turn }

inline fn Slices.offset(self, ra: Ra, dec: Dec) -> Int {
  if not @are_columns { return dec - @origin }
  if @is_ring() { ra } else { (ra - @origin + @reach).floor_mod(full_turn) - @reach }
}

// A star that's outside the tile counts as in the nearest slice.
inline fn Slices.at(self, offset: Int) -> Size { (offset / @width).clamp(0, @count - 1) }

pub inline fn Slices.index_of(self, ra: Ra, dec: Dec) -> Size { @at(@offset(ra, dec)) }

// Returns the tile that's made of the slices from `first` up to but not including `end`.
fn Slices.joined(self, first: Size, end: Size) -> Tile {
  if not @are_columns {
    return Tile { south: @tile.south + first, north: @tile.south + end - 1 }
  }

  east = if end == @count { @tile.east } else { @origin + end * @width }
  Tile { ..@tile, west: @origin + first * @width, east }
}

// A tile that's been cut into smaller ones.
pub type Layout {
  slices: Slices,
  pub readonly tiles: List<Tile> = [],
  tile_of_slice: List<u16> = [],

  // For each tile, a star below the first offset is also in reach of the tile before, and one at or
  // above the second is in reach of the tile after.
  interiors: List<(Int, Int)> = [],
}

// Joins slices into tiles that weigh at most `limit`. A slice that's heavier gets its own tile.
pub fn Layout.new(slices: Slices, weights: [Int], limit: Int) -> Layout {
  require weights.size == slices.count

  var layout = Layout { slices }, first = 0, total = 0
  for slice, weight in weights {
    if slice > first and total + weight > limit {
      layout.add_tile(first, slice)
      (first, total) = (slice, 0)
    }

    total += weight
  }

  layout.add_tile(first, slices.count)
  layout
}

fn Layout.add_tile(edit self, first: Size, end: Size) {
  tile = @slices.joined(first, end)
  wraps = @slices.is_ring() and end - first < @slices.count
  end_offset = if @slices.are_columns { tile.east - @slices.origin } else { end * @slices.width }
  @interiors.push(
    (
      if first > 0 or wraps { first * @slices.width + @slices.reach } else { Int.min_value() },
      if end < @slices.count or wraps { end_offset - @slices.reach } else { Int.max_value() },
    )
  )

  @tile_of_slice.grow_to(end, u16(@tiles.size))
  @tiles.push(tile)
}

// Calls `visit` with the index of each tile that needs a star at this position.
pub inline fn Layout.route(self, ra: Ra, dec: Dec, visit: fn(Size)) {
  offset = @slices.offset(ra, dec)
  @route_from(@slices.at(offset), offset, visit)
}

// The same, more quickly, if it's the whole sky that's been cut. Its slices are then its bands.
pub inline fn Layout.route_by_height(self, height: u64, visit: fn(Size)) {
  @route_from(@slices.finder.band_at(height), Int(height), visit)
}

inline fn Layout.route_from(self, slice: Size, offset: Int, visit: fn(Size)) {
  home = Int(@tile_of_slice[slice])
  visit(home)

  (low, high) = @interiors[home]
  if offset < low {
    visit(if home > 0 { home - 1 } else { @tiles.size - 1 })
  }

  if offset >= high {
    visit(if home < @tiles.size - 1 { home + 1 } else { 0 })
  }
}
