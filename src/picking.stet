// Finds the pairs to pick in a tile that was cut for a match at a radius of `clear`.
//
// One star is enough to rule a pair out. So each search goes outward along the bands, with the
// exact distance test, and stops at the first star that it finds.
import ./bands { Bands }
import ./criteria { Criteria }
import ./magnitudes { Source }
import ./sky { Arc, Star, full_turn }
import ./tiles { Tile }

// The half width of each band's window, worked out once.
type Widths { bands: Bands, halves: List<Arc> }

fn Widths.new(bands: Bands) -> Widths {
  var halves = List<Arc>()
  for band in 0..bands.count() { halves.push(bands.half_width(band)) }
  Widths { bands, halves }
}

fn Widths.half_at(self, star: Star) -> Arc { @halves[@bands.band_of(star.dec)] }

pub type Picker { criteria: Criteria, narrow: Widths, wide: Widths }

pub fn Picker.new(criteria: Criteria) -> Picker {
  Picker {
    criteria,
    narrow: Widths.new(Bands { radius: criteria.radius }),
    wide: Widths.new(criteria.bands()),
  }
}

// The positions of a pair's stars in a list.
pub data Pick { a: Size, b: Size }

// Sorts a tile's stars as `match` lists them, and returns the picks whose A stars are its own.
pub fn Picker.pick(self, edit sources: [Source], tile: Tile) -> List<Pick> {
  bands = @wide.bands
  sources.sort_by_int(source => key_of(source.star, bands))
  field = Field { bands, sources, keys: sources.map(source => key_of(source.star, bands)) }

  var picks = List<Pick>()
  for a, source in sources {
    if tile.owns(bands.band_of(source.star.dec), source.star.ra) and @partner(field, a) is some(b) {
      picks.push(Pick { a, b })
    }
  }

  picks
}

// Returns the star of B that this one is picked with, if there is one.
fn Picker.partner(self, field: Field, a: Size) -> Size? {
  source = field.sources[a]
  if source.star.catalog is :b or not @criteria.is_in_range(source.magnitude) { return none }

  // This finds any other star inside the radius. If there's a second, it spoils the pair.
  alone = Criteria { radius: @criteria.radius, clear: @criteria.radius }
  b = try field.find_spoiler(alone, Pick { a, b: a }, @narrow.half_at(source.star))
  if field.sources[b].star.catalog is :a { return none }

  spoiler = field.find_spoiler(@criteria, Pick { a, b }, @wide.half_at(source.star))
  if spoiler is none { b } else { none }
}

// Keys are in order of band, and then eastward.
fn key_of(star: Star, bands: Bands) -> Int { bands.band_of(star.dec) * full_turn + star.ra }

// A tile's stars in the order of their keys.
type Field { bands: Bands, sources: [Source], keys: List<Int> }

fn Field.find_spoiler(self, criteria: Criteria, pair: Pick, half_width: Arc) -> Size? {
  center = @sources[pair.a].star
  (band, reach) = (@bands.band_of(center.dec), criteria.radius + criteria.clear)
  for beside in [band, band - 1, band + 1] {
    south = @bands.south_edge(band) + (beside - band) * @bands.height()
    if south - reach <= center.dec < south + @bands.height() + reach
        and @find_in_band(criteria, pair, beside, half_width) is some(found) {
      return found
    }
  }

  none
}

fn Field.find_in_band(self, criteria: Criteria, pair: Pick, band: Int, half_width: Arc) -> Size? {
  (start, end) = (band * full_turn, (band + 1) * full_turn)
  middle = start + @sources[pair.a].star.ra
  (west, east) = (middle - half_width, middle + half_width)
  if @find_between(criteria, pair, max(west, start), middle, min(east, end)) is some(found) {
    return found
  }

  // The rest of the window is across zero.
  if west < start {
    return @find_between(criteria, pair, west + full_turn, end, end)
  }

  if east > end {
    @find_between(criteria, pair, start, start, east - full_turn)
  } else {
    none
  }
}

// Tries the stars whose keys are from `low` up to but not including `high`, outward from `middle`.
fn Field.find_between(
  self,
  criteria: Criteria,
  pair: Pick,
  low: Int,
  middle: Int,
  high: Int,
) -> Size? {
  var west: Size = if @keys[pair.a] == middle {
    pair.a
  } else {
    @keys.partition_point(key => key < middle)
  }

  var east = west
  loop {
    goes_east = east < @keys.size and @keys[east] < high
    goes_west = west > 0 and @keys[west - 1] >= low
    if not goes_east and not goes_west { return none }
    if goes_east and @is_spoiler(criteria, pair, east) { return east }
    if goes_west and @is_spoiler(criteria, pair, west - 1) { return west - 1 }
    east += Int(goes_east)
    west -= Int(goes_west)
  }
}

inline fn Field.is_spoiler(self, criteria: Criteria, pair: Pick, other: Size) -> Bool {
  other != pair.a
    and other != pair.b
    and criteria.spoils(@sources[pair.a], @sources[pair.b], @sources[other])
}
