// Helpers that several modules' tests share.
import io
import ./bands { Bands }
import ./sizes { Sizes }
import ./sky { Star }
import ./sorting { Sorted, Sorter }

pub type Few = Int where 1 <= it <= 5

pub fn sort_on_disk(stars: [Star], bands: Bands, sizes: Sizes) -> Sorted {
  io.make_folders(io.temp_folder())
  var sorter = Sorter.new(bands, sizes)
  for batch in stars.chunks(7) { sorter.add(batch) }
  sorter.finish()
}
