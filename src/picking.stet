// Finds the pairs to pick in a tile that was cut for a match at a radius of `clear`.
//
// One star is enough to rule a pair out. So each search goes outward along the bands, with the
// exact distance test, and stops at the first star that it finds.
part proofs/picking

import ./bands { Bands }
import ./bounds
import ./criteria { Criteria }
import ./list_order { key_in_band, key_of_star }
import ./magnitudes { Source }
import ./pick_rules { bounds_hold_for, is_near, is_pick, is_pick_at, rules_out }
import ./repeats { Thinner }
import ./sky { Arc, Star, full_turn }
import ./tiles { Tile }

// The half width of each band's window, worked out once.
type Widths { bands: Bands, halves: List<Arc> }
  claim @halves.size == @bands.count()
  claim every band in 0..@bands.count() { @halves[band] == @bands.half_width(band) }

fn Widths.new(bands: Bands) -> Widths {
  var halves = List<Arc>()
  for band in 0..bands.count() { halves.push(bands.half_width(band)) }
  Widths { bands, halves }
}

fn Widths.half_at(self, star: Star) -> Arc { @halves[@bands.band_of(star.dec)] }

pub type Picker { criteria: Criteria, narrow: Widths, wide: Widths }
  claim @narrow.bands.radius == @criteria.radius and @wide.bands == @criteria.bands()

pub fn Picker.new(criteria: Criteria) -> Picker {
  claim result.criteria == criteria

  Picker {
    criteria,
    narrow: Widths.new(Bands { radius: criteria.radius }),
    wide: Widths.new(criteria.bands()),
  }
}

// The indexes of a pair's stars in a list.
pub data Pick { a: Size, b: Size }

// `picks` has just the pairs of `rows` that should be picked and whose A stars the tile owns. Each
// is there once, by band and then eastward. Their indexes are into `sources`.
pub spec fn Picker.are_picks(
  self,
  picks: [Pick],
  sources: [Source],
  rows: [Source],
  tile: Tile,
) -> Bool {
  (every pick in picks {
    pick.a < sources.size
      and pick.b < sources.size
      and @owns(tile, sources[pick.a])
      and is_pick(@criteria, rows, sources[pick.a], sources[pick.b])
  })
    and (every a: Source {
      every b: Source {
        if @owns(tile, a) and is_pick(@criteria, rows, a, b) {
          any pick in picks { sources[pick.a] == a and sources[pick.b] == b }
        }
      }
    })
    and every j in 0..picks.size {
      every i in 0..j {
        (first, later) = (sources[picks[i].a], sources[picks[j].a])
        first != later
          and (@wide.bands.band_of(first.star.dec), first.star.ra)
            <= (@wide.bands.band_of(later.star.dec), later.star.ra)
      }
    }
}

fn Picker.owns(self, tile: Tile, source: Source) -> Bool {
  tile.owns(@wide.bands.band_of(source.star.dec), source.star.ra)
}

// Returns the picks whose A stars are the tile's own, and the list that their indexes are into.
pub fn Picker.pick(self, take rows: Thinner, tile: Tile) -> (List<Pick>, List<Source>) {
  claim if bounds_hold_for(@criteria) { @are_picks(result.0, result.1, old rows.added, tile) }

  spec all = rows.added
  var sources = rows.finish()
  spec kept = sources
  bands = @wide.bands
  sources.sort_by_int(source => key_of_star(source.star, bands))
  sorted = SortedTile {
    bands,
    sources,
    keys: sources.map(source => key_of_star(source.star, bands)),
  }

  picks = @pick_sorted(sorted, tile)
  proof if bounds_hold_for(@criteria) {
    order_is_ignored(self, picks, sources, kept, tile)
    prove every a: Source {
      every b: Source {
        is_pick(@criteria, kept, a, b) == is_pick(@criteria, all, a, b)
      }
    } by {
      repeats.picks_are_the_same(@criteria, kept, all, a, b)
    }
  }

  (picks, sources)
}

fn Picker.pick_sorted(self, sorted: SortedTile, tile: Tile) -> List<Pick> {
  proved require sorted.bands == @criteria.bands()
  claim if bounds_hold_for(@criteria) {
    @are_picks_up_to(result, sorted.sources, tile, sorted.sources.size)
  }

  var picks = List<Pick>()
  for a, source in sorted.sources {
    invariant if bounds_hold_for(@criteria) { @are_picks_up_to(picks, sorted.sources, tile, a) }

    if @owns(tile, source) and @partner(sorted, a) is some(b) { picks.push(Pick { a, b }) }
  }

  picks
}

// Returns the star of B that this one is picked with, if there is one.
fn Picker.partner(self, sorted: SortedTile, a: Size) -> Size? {
  proved require sorted.bands == @criteria.bands()
  claim if bounds_hold_for(@criteria) {
    every b: Size { (result == b) == is_pick_at(@criteria, sorted.sources, a, b) }
  }

  source = sorted.sources[a]
  if source.star.catalog is :b or not @criteria.is_in_range(source.magnitude) { return none }

  // This finds any other star inside the radius. If there's a second, it spoils the pair.
  alone = Criteria { radius: @criteria.radius, clear: @criteria.radius }
  b = try sorted.find_spoiler(alone, Pick { a, b: a }, @narrow.half_at(source.star))
  if sorted.sources[b].star.catalog is :a { return none }

  spoiler = sorted.find_spoiler(@criteria, Pick { a, b }, @wide.half_at(source.star))
  if spoiler is none { b } else { none }
}

// A tile's stars in the list's order.
type SortedTile { bands: Bands, sources: [Source], keys: List<Int> }
  claim @keys.size == @sources.size
  claim every i in 0..@keys.size { @keys[i] == key_of_star(@sources[i].star, @bands) }
  claim every j in 0..@keys.size {
    every i in 0..j { @keys[i] <= @keys[j] }
  }

fn SortedTile.find_spoiler(self, criteria: Criteria, pair: Pick, half_width: Arc) -> Size? {
  claim if result is some(found) { @rules_out(criteria, pair, found) }
  claim if result is none and @can_search(criteria, pair, half_width) {
    every other in 0..@sources.size { not @rules_out(criteria, pair, other) }
  }

  center = @sources[pair.a].star
  (band, reach) = (@bands.band_of(center.dec), criteria.radius + criteria.clear)
  prove every other in 0..@sources.size {
    if @can_search(criteria, pair, half_width) and @rules_out(criteria, pair, other) {
      star = @sources[other].star
      (center.dec - star.dec).abs() <= reach
        and (@bands.band_of(star.dec) - band).abs() <= 1
        and @is_in_window(center, @bands.band_of(star.dec), half_width, star)
    }
  } by {
    spoiler_is_in_reach(criteria, @sources[pair.a], @sources[pair.b], @sources[other])
    bands.three_bands_are_enough(@bands, center.dec, @sources[other].star.dec)
  }

  for beside in [band, band - 1, band + 1] {
    south = @bands.south_edge(band) + (beside - band) * @bands.height()
    if south - reach <= center.dec < south + @bands.height() + reach
        and @find_in_band(criteria, pair, beside, half_width) is some(found) {
      return found
    }
  }

  none
}

fn SortedTile.find_in_band(
  self,
  criteria: Criteria,
  pair: Pick,
  band: Int,
  half_width: Arc,
) -> Size? {
  claim if result is some(found) { @rules_out(criteria, pair, found) }
  claim if result is none {
    every other in 0..@sources.size {
      if @is_in_window(@sources[pair.a].star, band, half_width, @sources[other].star) {
        not @rules_out(criteria, pair, other)
      }
    }
  }

  (start, end) = (key_in_band(band, 0), key_in_band(band + 1, 0))
  middle = key_in_band(band, @sources[pair.a].star.ra)
  (west, east) = (middle - half_width, middle + half_width)
  if @find_between(criteria, pair, max(west, start), middle, min(east, end)) is some(found) {
    return found
  }

  // The rest of the window is across zero.
  if west < start {
    return @find_between(criteria, pair, west + full_turn, end, end)
  }

  if east > end {
    @find_between(criteria, pair, start, start, east - full_turn)
  } else {
    none
  }
}

// Tries the stars whose keys are from `low` up to but not including `high`, outward from `middle`.
fn SortedTile.find_between(
  self,
  criteria: Criteria,
  pair: Pick,
  low: Int,
  middle: Int,
  high: Int,
) -> Size? {
  claim if result is some(found) { @rules_out(criteria, pair, found) }
  claim if result is none {
    every other in 0..@keys.size {
      if low <= @keys[other] < high { not @rules_out(criteria, pair, other) }
    }
  }

  var west: Size = if @keys[pair.a] == middle {
    pair.a
  } else {
    @keys.partition_point(key => key < middle)
  }

  var east = west
  loop {
    invariant every other in west..east { not @rules_out(criteria, pair, other) }

    goes_east = east < @keys.size and @keys[east] < high
    goes_west = west > 0 and @keys[west - 1] >= low
    if not goes_east and not goes_west { return none }
    if goes_east and @is_spoiler(criteria, pair, east) { return east }
    if goes_west and @is_spoiler(criteria, pair, west - 1) { return west - 1 }
    east += Int(goes_east)
    west -= Int(goes_west)
  }
}

inline fn SortedTile.is_spoiler(self, criteria: Criteria, pair: Pick, other: Size) -> Bool {
  claim result == @rules_out(criteria, pair, other)

  other != pair.a
    and other != pair.b
    and criteria.spoils(@sources[pair.a], @sources[pair.b], @sources[other])
}
