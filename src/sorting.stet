// Loads a tile's stars, and sorts them by band and then by right ascension. Stars that tie stay in
// the order that they came in.
import ./bands { Bands }
import ./records { record_size }
import ./sky { Star }
import ./spills { Pile, Spill }
import ./tiles { Tile }

pub type SortedTile {
  pub readonly bands: Bands,
  pub readonly tile: Tile = Tile { south: 0, north: 0 },
  stars: List<Star> = [],
}

pub fn SortedTile.new(bands: Bands) -> SortedTile { SortedTile { bands } }

pub fn SortedTile.load(edit self, spill: Spill, pile: Pile) {
  var bytes = List.filled(pile.count * record_size, u8(0))
  spill.read(pile, edit bytes)
  @tile = pile.tile
  @stars = bytes.chunks(record_size).map(record => records.decode(record))
  bands = @bands
  @stars.sort_by_int(star => bands.key(star))
}

// Returns a band's stars from west to east.
pub fn SortedTile.band(self, band: Int) -> [Star] {
  first = @stars.partition_point(star => @bands.band_of(star.dec) < band)
  @stars[first..@stars.partition_point(star => @bands.band_of(star.dec) <= band)]
}
