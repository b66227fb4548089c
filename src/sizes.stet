// How much is held in memory at each stage. No answer depends on these. Tests shrink them, so that
// a few dozen stars take the same paths as a billion.
pub type Count = Int where 1 <= it <= 1 << 30

pub data Sizes {
  batch_bytes: Count = 1 << 19,    // input that one core parses at a time
  piles: Count = 256,              // piles that a spill is divided into
  block_stars: Count = 2048,       // stars that a pile collects before it writes them
  sort_stars: Count = 1 << 18,     // stars that one core sorts at a time
  page_stars: Count = 256,         // stars that a window reads at a time
  stretch_stars: Count = 1 << 14,  // stars that one core matches at a time
  tile_stars: Count = 40_000,
  max_tile_stars: Count = 1 << 18,
  write_bytes: Count = 1 << 18,
} where piles >= 2
