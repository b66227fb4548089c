// How much is held in memory at each stage. No answer depends on these. Tests shrink them, so that
// a few dozen stars take the same paths as a billion.
pub type Count = Int where 1 <= it <= 1 << 30
pub type SmallCount = Int where 1 <= it <= 1 << 14

pub data Sizes {
  min_part_bytes: Count = 1 << 22,  // how much of a catalog one core reads as one job
  max_part_bytes: Count = 1 << 26,
  batch_bytes: Count = 1 << 16,      // input that it parses at a time
  piles: SmallCount = 1024,          // roughly the most piles that a spill is divided into
  block_stars: SmallCount = 192,     // stars that a pile collects before they're written
  write_bytes: Count = 1 << 17,      // blocks that are written together
  tile_stars: Count = 26_000,        // stars that a tile is planned to have
  max_tile_stars: Count = 1 << 18,   // stars that it may have before it's split
  max_repeats: Size = 32,            // repeats that its average row may have, or it's a clump
  max_rereads: Size = 16,            // times that searches may read it, or it gets trees
  max_screened: Count = 2048,        // stars in half a window, or it isn't screened
  max_keyed_stars: Count = 1 << 23,  // stars whose indexes fit in a sort key
  chunk_bytes: Count = 500_000,      // lines that are printed together
  waiting_chunks: Size = 3,          // chunks that may wait to be printed, for each core
} where piles >= 2, max_keyed_stars <= 1 << 23
