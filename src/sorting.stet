// Sorts a tile's stars into bands, and a band by right ascension. Stars that tie stay in the order
// that they came in.
import sorted/numbers
import ./bands { Bands }
import ./records { record_size }
import ./rows { Row, catalog_b_tag, index_of, to_ticks }
import ./tiles { Tile }

// A tile's records, with each band's together. They begin with the band south of the tile.
pub type Banded {
  pub readonly records: List<u8> = [],
  first_band: Int = 0,
  starts: List<Size> = [],
  keys: List<u64> = [],
}

pub fn Banded.new() -> Banded { Banded {} }

pub fn Banded.load(edit self, tile: Tile, bands: Bands, spilled: [u8]) {
  @first_band = tile.south - 1
  count = spilled.size / record_size
  finder = bands.finder()
  var next = List.filled(tile.north - tile.south + 3, 0)
  for index in 0..count {
    next[finder.band_at(records.height_at(spilled, index)) - @first_band] += 1
  }

  @starts = [0]
  for band, edit slot in next {
    @starts.push(@starts[band] + slot)
    slot = @starts[band]
  }

  @records.grow_to(spilled.size, 0)
  for index in 0..count {
    edit slot = next[finder.band_at(records.height_at(spilled, index)) - @first_band]
    records.at(spilled, index).store(edit @records[slot * record_size..][..record_size])
    slot += 1
  }
}

// Returns the indexes of a band's records, from the first up to but not including the second.
pub fn Banded.range_of(self, band: Int) -> (Size, Size) {
  slot = band - @first_band
  if 0 <= slot < @starts.size - 1 { (@starts[slot], @starts[slot + 1]) } else { (0, 0) }
}

pub fn Banded.sort_band(edit self, band: Int, edit row: Row) {
  (first, end) = @range_of(band)
  count = end - first
  @keys.grow_to(count, 0)
  edit keys = @keys[..count]
  for i, edit key in keys {
    record = records.at(@records, first + i)
    tag = u32(first + i) + u32(record.catalog()) * catalog_b_tag
    key = (u64(to_ticks(Int(record.ra()))) << 32) | u64(tag)
  }

  numbers.sort_u64s(edit keys)
  sort_within_ticks(edit keys, @records)

  row.make_room(count)
  for i, key in keys {
    row.xs[i] = u32(key >> 32)
    row.tags[i] = u32.wrap(key)
    row.ys[i] = to_ticks(Int(records.height_at(@records, index_of(u32.wrap(key)))))
  }

  rows.set_cosines(row.ys[..count], edit row.cosines[..count])
  row.end_at(count)
}

// A key has only the tick, so the few stars that share one are put in order by their records.
fn sort_within_ticks(edit keys: [u64], bytes: [u8]) {
  var at = 1
  while at < keys.size {
    first = at - 1
    while at < keys.size and keys[at] >> 32 == keys[first] >> 32 { at += 1 }
    if at - first > 1 {
      keys[first..at].sort_by(key => records.at(bytes, index_of(u32.wrap(key))).ra())
    }

    at += 1
  }
}
