// Sorts a tile's stars into bands, and a band by right ascension. Stars that tie stay in the order
// that they came in.
//
// It's keys that are sorted. A key is a star's right ascension, above the index of its record.
part proofs/sorting

import sorted/numbers
import ./bands { BandFinder, Bands }
import ./records { Record, ra_shift, record_size }
import ./sizes { Sizes }
import ./spills { Pile, Spill }
import ./tiles { Tile }

const ra_bits = u64.max_value() <<% ra_shift

inline fn key_of(record: Record, index: u64, ra_mask: u64) -> u64 {
  (record.high & ra_mask) | index
}

pub proof fn keys_sort_eastward_and_then_by_index(one: Record, i: u64, other: Record, j: u64) {
  require i < 1 << ra_shift, j < 1 << ra_shift

  claim (key_of(one, i, ra_bits) < key_of(other, j, ra_bits))
    == (one.ra() < other.ra() or (one.ra() == other.ra() and i < j)) by bits
  claim key_of(one, i, ra_bits) & ~ra_bits == i by bits
}

// A tile's records in the order that they came in, and what it takes to make their keys.
data Spilled {
  bytes: List<u8> = [],
  count: Size = 0,
  finder: BandFinder,
  first_band: Int = 0,          // This is the one south of the tile. A slot counts bands from it.
  has_ra_in_keys: Bool = true,  // It's false for a tile whose indexes need more bits than are left.
}

inline fn Spilled.ra_mask(self) -> u64 {
  if @has_ra_in_keys { ra_bits } else { 0 }
}

pub type Sorter {
  sizes: Sizes,
  spilled: Spilled,
  keys: List<u64> = [],
  starts: List<Size> = [0],  // Where each band's keys begin, and where the last one's end.
}

// Lists that grew from tile to tile would leave their old memory behind.
pub fn Sorter.new(bands: Bands, sizes: Sizes, usual_count: Size) -> Sorter {
  claim result.bands() == bands

  var sorter = Sorter { sizes, spilled: Spilled { finder: bands.finder() } }
  sorter.spilled.bytes.reserve_exact(usual_count * record_size)
  sorter.keys.reserve_exact(usual_count)
  sorter
}

pub spec fn Sorter.bands(self) -> Bands { @spilled.finder.bands }

// The tile's records in their sorted order. A record's rank is its position here.
pub spec fn Sorter.sorted(self) -> [Record] {
  opaque

  claim result.size == @spilled.count

  range_list(0, @spilled.count).map(rank => @spilled.record(@index(rank)))
}

// Where the record of this rank was, in the order that they came in.
spec fn Sorter.index(self, rank: Int) -> Int { @spilled.index_in(@keys.get(rank) else 0) }

// The number of records that are south of a band.
pub spec fn Sorter.start(self, band: Int) -> Int {
  opaque

  @starts.get(max(min(band - @spilled.first_band, @starts.size - 1), 0)) else 0
}

// The records are in order of band, and then eastward.
pub spec fn Sorter.is_sorted(self) -> Bool {
  opaque

  is_by_band_and_eastward(@sorted(), @bands()) and every band: Int { @starts_at(band) }
}

pub spec fn Sorter.starts_at(self, band: Int) -> Bool {
  0 <= @start(band) <= @sorted().size and every rank in 0..@sorted().size {
    (rank < @start(band)) == (band_of(@sorted()[rank], @bands()) < band)
  }
}

pub spec fn band_of(record: Record, bands: Bands) -> Int {
  opaque

  Int(record.height()) / bands.height()
}

pub spec fn is_by_band_and_eastward(sorted: [Record], bands: Bands) -> Bool {
  every j in 0..sorted.size {
    every i in 0..j {
      band_of(sorted[i], bands) < band_of(sorted[j], bands)
        or (band_of(sorted[i], bands) == band_of(sorted[j], bands)
          and sorted[i].ra() <= sorted[j].ra())
    }
  }
}

pub fn Sorter.load(edit self, spill: Spill, pile: Pile) {
  claim @bands() == (old self).bands()
  claim if succeeds { @is_sorted() and @sorted().size == pile.count }

  @spilled.bytes.grow_to(pile.count * record_size, 0)
  spill.read(pile, edit @spilled.bytes[..pile.count * record_size])
  @sort(pile.tile, pile.count)
}

// The tile's records in the order that they came in.
pub fn Sorter.bytes(self) -> [u8] { @spilled.bytes[..@spilled.count * record_size] }

pub fn Sorter.count(self) -> Size {
  claim result == @sorted().size

  @spilled.count
}

pub fn Sorter.record(self, rank: Size) -> Record {
  require rank < @count()
  claim result == @sorted()[rank]

  records.at(@spilled.bytes, Int(@keys[rank] & ~@spilled.ra_mask()))
}

pub fn Sorter.load_records(edit self, tile: Tile, unsorted: [Record]) {
  claim @bands() == (old self).bands() and @is_sorted()
  claim is_permutation(@sorted(), unsorted)

  @spilled.bytes.grow_to(unsorted.size * record_size, 0)
  for index, record in unsorted { record.store_at(edit @spilled.bytes, index) }

  prove records_in(@spilled.bytes, unsorted.size) == unsorted
  @sort(tile, unsorted.size)
}

fn Sorter.sort(edit self, tile: Tile, count: Size) {
  proved require count * record_size <= @spilled.bytes.size
  claim @is_sorted() and @bands() == (old self).bands()

  // Every record is there, and so none is there twice.
  claim @spilled.bytes == old @spilled.bytes and @sorted().size == count
  claim every index in 0..count {
    any rank in 0..count { @index(rank) == index }
  }

  claim is_permutation(@sorted(), records_in(@spilled.bytes, count))

  // Ties stay in the order that they came in.
  claim every j in 0..count {
    every i in 0..j { @spilled.is_in_order(@index(i), @index(j)) }
  }

  @spilled.count = count
  @spilled.first_band = tile.south - 1
  @spilled.has_ra_in_keys = count <= @sizes.max_keyed_stars
  @starts = starts_for(@spilled.count_bands(tile.north - tile.south + 3))
  @keys.grow_to(count, 0)
  @spilled.deal_keys(@starts, edit @keys[..count])
  @spilled.sort_bands(@starts, edit @keys[..count])
  proof {
    bands_join_up(self, @keys[..count])
    each_is_there_once(self)
  }
}

// Visits the indexes below `count`, four far-apart ones at a time, and says whose turn each is.
// Neighbors in a sorted catalog are in the same band, so each would have to wait for the last to
// update that band's count.
inline fn each_interleaved(count: Size, visit: fn(Int, Size)) {
  quarter = count / 4
  for step in 0..quarter {
    for part in 0..4 { visit(4 * step + part, part * quarter + step) }
  }

  for index in 4 * quarter..count { visit(index, index) }
}

inline fn slot_at(bytes: [u8], finder: BandFinder, first_band: Int, index: Size) -> Int {
  claim if (index + 1) * record_size <= bytes.size {
    result == band_of(records.record_in(bytes, index), finder.bands) - first_band
  }

  finder.band_at(records.height_at(bytes, index)) - first_band
}

// The loops here aren't vectorized. `simd` keeps each one a function, with the registers to itself.
simd fn Spilled.count_bands(self, slots: Size) -> List<u32> {
  require @count * record_size <= @bytes.size
  claim result.size == slots and result.sum() == @count
  claim every slot in 0..slots { result[slot] == @dealt(slot, @count) }

  var counts = List.filled(slots, u32(0))
  (bytes, finder, first_band) = (@bytes[..], @finder, @first_band)
  each_interleaved(@count, (_turn, index) => {
    invariant counts.size == slots and counts.sum() == _turn
    invariant every slot in 0..slots { counts[slot] == @dealt(slot, _turn) }

    counts[slot_at(bytes, finder, first_band, index)] += 1
  })

  counts
}

fn starts_for(counts: [u32]) -> List<Size> {
  claim result.size == counts.size + 1 and rises_to(result, counts.sum())
  claim every slot in 0..counts.size { result[slot + 1] == result[slot] + counts[slot] }

  var starts: List<Size> = [0]
  for slot, count in counts { starts.push(starts[slot] + count) }

  starts
}

simd fn Spilled.deal_keys(self, starts: [Size], edit keys: [u64]) {
  require @count * record_size <= @bytes.size
  proved require @indexes_fit()
  proved require keys.size == @count, rises_to(starts, @count), @has_room(starts)
  claim @is_dealt(starts, keys)

  var next = starts[..starts.size - 1].map(start => u32(start))
  (bytes, finder, first_band, ra_mask) = (@bytes[..], @finder, @first_band, @ra_mask())
  each_interleaved(@count, (_turn, index) => {
    // Each band has the keys that it's been dealt so far, and room for the rest.
    invariant keys.size == @count and @is_dealt_up_to(_turn, starts, next, keys)

    spec (last_next, last_keys) = (next, keys)
    prove index == index_for_turn(@count, _turn)
    slot = slot_at(bytes, finder, first_band, index)
    at = next[slot]
    keys[at] = key_of(records.at(bytes, index), u64(index), ra_mask)
    keys.prefetch(Int(at) + 16)
    next[slot] = at + 1
    proof deal_one(self, _turn, starts, last_next, last_keys, next, keys)
  })

  proof all_are_dealt(self, starts, next, keys)
}

fn Spilled.sort_bands(self, starts: [Size], edit keys: [u64]) {
  proved require @indexes_fit(), @is_dealt(starts, keys)
  claim @is_dealt(starts, keys) and @are_sorted(starts, starts.size - 1, keys)

  for slot in 0..starts.size - 1 {
    spec before = keys
    @sort_band(slot, edit keys[starts[slot]..starts[slot + 1]])
    proof sort_one(self, starts, slot, before, keys)
  }
}

fn Spilled.sort_band(self, _slot: Int, edit keys: [u64]) {
  proved require @indexes_fit(), every key in keys { @is_key_for(_slot, key) }
  claim is_permutation(keys, old keys) and @is_band_sorted(keys)

  numbers.sort_u64s(edit keys)
  prove every j in 0..keys.size {
    every i in 0..j { keys[i] <= keys[j] }
  }

  prove every key in keys { @is_key_for(_slot, key) }
  if not @has_ra_in_keys {
    keys.sort_by_int(key => Int(records.at(@bytes, Int(key)).ra()))
  }
}

// Returns the first band that may have stars, and the one after the last.
pub fn Sorter.band_range(self) -> (Int, Int) {
  claim every band: Int {
    result.0 <= band < result.1 or @start(band + 1) == @start(band)
  }

  (@spilled.first_band, @spilled.first_band + @starts.size - 1)
}

pub fn Sorter.band_size(self, band: Int) -> Size {
  claim result == @start(band + 1) - @start(band)

  slot = band - @spilled.first_band
  if 0 <= slot < @starts.size - 1 { @starts[slot + 1] - @starts[slot] } else { 0 }
}

// Sets the columns to the fields of a band's records, from west to east.
pub fn Sorter.copy_band(self, band: Int, edit lows: [u64], edit middles: [u32], edit highs: [u64]) {
  require lows.size == @band_size(band), middles.size == lows.size, highs.size == lows.size
  claim every i in 0..lows.size {
    if @sorted().get(@start(band) + i) is some(record) {
      record == Record { low: lows[i], middle: middles[i], high: highs[i] }
    }
  }

  if lows.is_empty() { return }
  keys = @keys[@starts[band - @spilled.first_band]..][..lows.size]

  @spilled.gather(keys, edit lows, edit middles, edit highs)
}

simd fn Spilled.gather(
  self,
  keys: [u64],
  edit lows: [u64],
  edit middles: [u32],
  edit highs: [u64],
) {
  require lows.size == keys.size, middles.size == keys.size, highs.size == keys.size
  claim every i in 0..keys.size {
    Record { low: lows[i], middle: middles[i], high: highs[i] } == @record(@index_in(keys[i]))
  }

  (bytes, index_mask) = (@bytes[..], ~@ra_mask())
  for i, key in keys {
    record = records.at(bytes, Int(u32(key & index_mask)))
    (lows[i], middles[i], highs[i]) = (record.low, record.middle, record.high)
  }
}
