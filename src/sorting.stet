// Sorts a tile's stars into bands, and a band by right ascension. Stars that tie stay in the order
// that they came in.
//
// It's keys that are sorted. A key is a star's right ascension, above the index of its record.
import sorted/numbers
import ./bands { BandFinder, Bands }
import ./records { Record, ra_shift, record_size }
import ./sizes { Sizes }
import ./spills { Pile, Spill }

const ra_bits = u64.max_value() <<% ra_shift

inline fn key_of(record: Record, index: u64, ra_mask: u64) -> u64 {
  (record.high & ra_mask) | index
}

pub proof fn keys_sort_eastward_and_then_by_index(one: Record, i: u64, other: Record, j: u64) {
  require i < 1 << ra_shift, j < 1 << ra_shift

  claim (key_of(one, i, ra_bits) < key_of(other, j, ra_bits))
    == (one.ra() < other.ra() or (one.ra() == other.ra() and i < j)) by bits
  claim key_of(one, i, ra_bits) & ~ra_bits == i by bits
}

pub type Sorter {
  bands: Bands,
  sizes: Sizes,
  records: List<u8> = [],
  keys: List<u64> = [],  // Each band's are together, beginning with the band south of the tile.
  ra_mask: u64 = 0,      // This is 0 for a tile whose indexes need more bits than are left.
  first_band: Int = 0,
  starts: List<Size> = [],
}

// Lists that grew from tile to tile would leave their old memory behind.
pub fn Sorter.new(bands: Bands, sizes: Sizes, usual_count: Size) -> Sorter {
  var sorter = Sorter { bands, sizes }
  sorter.records.reserve_exact(usual_count * record_size)
  sorter.keys.reserve_exact(usual_count)
  sorter
}

pub fn Sorter.load(edit self, spill: Spill, pile: Pile) {
  @records.grow_to(pile.count * record_size, 0)
  spill.read(pile, edit @records[..pile.count * record_size])
  spilled = @records[..pile.count * record_size]

  @first_band = pile.tile.south - 1
  var next = List.filled(pile.tile.north - pile.tile.south + 3, u32(0))
  count_bands(spilled, @bands.finder(), @first_band, edit next)

  @starts = [0]
  for band, edit slot in next {
    @starts.push(@starts[band] + slot)
    slot = u32(@starts[band])
  }

  @ra_mask = if pile.count <= @sizes.max_keyed_stars { ra_bits } else { 0 }
  @keys.grow_to(pile.count, 0)
  deal_keys(spilled, @bands.finder(), @first_band, @ra_mask, edit next, edit @keys)
}

// Visits the indexes below `count`, four far-apart ones at a time. Neighbors in a sorted catalog
// are in the same band, so each would have to wait for the last to update that band's count.
inline fn each_interleaved(count: Size, visit: fn(Size)) {
  quarter = count / 4
  for step in 0..quarter {
    for part in 0..4 { visit(part * quarter + step) }
  }

  for index in 4 * quarter..count { visit(index) }
}

// The loops here aren't vectorized. `simd` keeps each one a function, with the registers to itself.
simd fn count_bands(spilled: [u8], finder: BandFinder, first_band: Int, edit counts: [u32]) {
  each_interleaved(spilled.size / record_size, index => {
    counts[finder.band_at(records.height_at(spilled, index)) - first_band] += 1
  })
}

simd fn deal_keys(
  spilled: [u8],
  finder: BandFinder,
  first_band: Int,
  ra_mask: u64,
  edit next: [u32],
  edit keys: [u64],
) {
  each_interleaved(spilled.size / record_size, index => {
    edit slot = next[finder.band_at(records.height_at(spilled, index)) - first_band]
    keys[slot] = key_of(records.at(spilled, index), u64(index), ra_mask)
    keys.prefetch(Int(slot) + 16)
    slot += 1
  })
}

pub fn Sorter.band_size(self, band: Int) -> Size {
  slot = band - @first_band
  if 0 <= slot < @starts.size - 1 { @starts[slot + 1] - @starts[slot] } else { 0 }
}

// Sets the columns to the fields of a band's records, from west to east.
pub fn Sorter.sort_band(
  edit self,
  band: Int,
  edit lows: [u64],
  edit middles: [u32],
  edit highs: [u64],
) {
  require lows.size == @band_size(band), middles.size == lows.size, highs.size == lows.size

  if lows.is_empty() { return }
  edit keys = @keys[@starts[band - @first_band]..][..lows.size]
  numbers.sort_u64s(edit keys)
  if @ra_mask == 0 {
    keys.sort_by_int(key => Int(records.at(@records, Int(key)).ra()))
  }

  gather(@records, keys, ~@ra_mask, edit lows, edit middles, edit highs)
}

simd fn gather(
  spilled: [u8],
  keys: [u64],
  index_mask: u64,
  edit lows: [u64],
  edit middles: [u32],
  edit highs: [u64],
) {
  require lows.size == keys.size, middles.size == keys.size, highs.size == keys.size

  for i, key in keys {
    record = records.at(spilled, Int(u32(key & index_mask)))
    (lows[i], middles[i], highs[i]) = (record.low, record.middle, record.high)
  }
}
