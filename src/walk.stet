// Walks each band of a tile beside its two neighbors, and finds every star's match.
//
// A band is sorted, then screened once the next band is sorted, and then settled once the next band
// is screened, since a star's status depends on what's around its counterpart too.
import hint
import ./bands { Band, Bands }
import ./records { Record }
import ./rows { Row, index_of, lanes, to_ticks }
import ./screening { Limits, Status }
import ./separations
import ./sky { Star, dec_gap, half_turn, quarter_turn }
import ./sorting { Banded }
import ./tiles { Tile }
import ./verdicts { find_match }

// Stars are indexes of records. An unmatched star is its own counterpart.
pub data Pairing { star: u32, counterpart: u32, status: Status }

const batch_size = separations.max_pairs

// It keeps its buffers from one tile to the next.
pub type Walker {
  bands: Bands,
  tile: Tile = Tile { south: 0, north: 0 },
  banded: Banded,
  rows: List<Row> = List.filled(4, Row {}),  // The last four bands that were sorted.
  nearest_tags: List<List<u32>> = [[], []],  // For the last two that were screened.
  south_strip: Row = Row {},
  north_strip: Row = Row {},
  findings: List<u8> = [],
}

pub fn Walker.new(bands: Bands) -> Walker { Walker { bands, banded: Banded.new() } }

pub fn Walker.load(edit self, tile: Tile, spilled: [u8]) {
  @tile = tile
  @banded.load(tile, @bands, spilled)
  @findings.grow_to(spilled.size / records.record_size, 0)
}

// Passes `visit` the tile's records, and the pairings of its own stars in order, a batch at a time.
pub fn Walker.walk(edit self, visit: fn([u8], [Pairing])) {
  for band in @tile.south - 2..=@tile.north + 2 {
    @banded.sort_band(band, edit @rows[band.floor_mod(4)])
    if band >= @tile.south and @row(band - 1).count > 0 { @screen(band - 1) }
    if band - 2 >= @tile.south { @settle(band - 2, visit) }
  }
}

inline fn Walker.row(self, band: Int) -> read Row { @rows[band.floor_mod(4)] }

fn Walker.screen(edit self, band: Band) {
  // Only the near edge of a neighboring band can be inside a star's radius.
  bottom = @bands.south_edge(band) + quarter_turn
  low = to_ticks(max(bottom - @bands.inner_reach(), 0))
  high = to_ticks(min(bottom + @bands.height() + @bands.inner_reach(), half_turn))
  @south_strip.take_strip(@rows[(band - 1).floor_mod(4)], low, high)
  @north_strip.take_strip(@rows[(band + 1) % 4], low, high)

  row = @rows[band % 4]
  edit nearest_tags = @nearest_tags[band % 2]
  nearest_tags.grow_to(row.count + lanes, 0)
  limits = Limits.new(@bands, band)
  screening.screen(row, @south_strip, @north_strip, limits, edit nearest_tags, edit @findings)
}

fn Walker.settle(self, band: Band, visit: fn([u8], [Pairing])) {
  row = @row(band)
  tags = row.tags[..row.count]
  start = tags.partition_point(tag => Int(@record(tag).ra()) < @tile.west)
  end = tags.partition_point(tag => Int(@record(tag).ra()) < @tile.east)

  var batch = [Pairing { star: 0, counterpart: 0, status: :unmatched }; batch_size]
  var search = Search {}
  for first in start..end by batch_size {
    count = min(batch_size, end - first)
    nearest_tags = @nearest_tags[band % 2][first..][..count]
    for i, tag in tags[first..][..count] {
      (star, nearest) = (index_of(tag), index_of(nearest_tags[i]))
      batch[i] = if screening.status_of(@findings[star], @findings[nearest]) is some(status) {
        Pairing {
          star: u32(star),
          counterpart: u32(if status is :unmatched { star } else { nearest }),
          status,
        }
      } else {
        search.settle(self, band, tag)
      }
    }

    visit(@banded.records, batch[..count])
  }
}

inline fn Walker.record(self, tag: u32) -> Record { records.at(@banded.records, index_of(tag)) }

// Settles a star that the screening was unsure of, with the exact distance test.
type Search { nearby: List<Star> = [], indexes: List<u32> = [], last: (Star, Pairing)? = none }

fn Search.settle(edit self, walker: Walker, band: Band, tag: u32) -> Pairing {
  hint.no_inline()
  bands = walker.bands
  star = walker.record(tag).star()
  index = u32(index_of(tag))

  // A match doesn't depend on the star's own id, so one search does for all the rows at a position.
  if @last is some((before, pairing)) and star == Star { ..before, id: star.id } {
    return if pairing.status is :unmatched {
      unmatched(index)
    } else {
      Pairing { ..pairing, star: index }
    }
  }

  @nearby.clear()
  @indexes.clear()
  x = Int(to_ticks(star.ra))
  half_width = Int(to_ticks(bands.half_width(band))) + 2
  for beside in max(band - 1, 0)..min(band + 2, bands.count()) {
    if not bands.is_in_reach(beside, star.dec) { continue }
    row = walker.row(beside)
    row.each_range(x - half_width, x + half_width, (first, end) => {
      for other_tag in row.tags[first..end] {
        other = walker.record(other_tag).star()
        if dec_gap(star, other) > bands.reach() { continue }
        @nearby.push(other)
        @indexes.push(u32(index_of(other_tag)))
      }
    })
  }

  var pairing = unmatched(index)
  if find_match(star, @nearby, bands.radius) is some(found) {
    pairing.counterpart = @indexes[@nearby.find(found.counterpart) else never]
    pairing.status = match found.quality {
      :unambiguous => :unambiguous
      :crowded => :crowded
      :ambiguous => :ambiguous
    }
  }

  @last = (star, pairing)
  pairing
}

fn unmatched(star: u32) -> Pairing { Pairing { star, counterpart: star, status: :unmatched } }
