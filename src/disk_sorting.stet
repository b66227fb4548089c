// Reads a pile in the list's order, when it has too many rows to be sorted in memory.
import io
import ./bands { Bands }
import ./list_order { key_in_band, key_of_record }
import ./records { Record }
import ./sizes { Sizes }
import ./spills { Pile, Spill }

pub type DiskSorter { spill: read Spill, pile: read Pile, bands: Bands, max_held: Size }

pub fn DiskSorter.new(spill: Spill, pile: Pile, bands: Bands, sizes: Sizes) -> DiskSorter {
  DiskSorter { spill, pile, bands, max_held: sizes.max_tile_stars / 2 }
}

// Passes `visit` the tile's own rows in order.
pub fn DiskSorter.each_own(self, visit: fn(Record) fails io.Error) {
  // A tile is whole bands or part of one, so there's no gap in its keys.
  tile = @pile.tile
  own = Stretch {
    first: key_in_band(tile.south, tile.west),
    last: key_in_band(tile.north, tile.east - 1),
    count: @pile.count,
  }

  @each_in_order(own, visit)
}

// The rows whose keys are from `first` to `last`. There are at most `count` of them.
data Stretch { first: Int, last: Int, count: Size }

fn Stretch.joined(self, other: Stretch) -> Stretch {
  Stretch {
    first: min(@first, other.first),
    last: max(@last, other.last),
    count: @count + other.count,
  }
}

// The stretches have to be in order.
fn find_stretch(stretches: [Stretch], key: Int) -> Size? {
  index = stretches.partition_point(stretch => stretch.last < key)
  if (try stretches.get(index)).first <= key { index } else { none }
}

fn DiskSorter.each_in(self, stretch: Stretch, visit: fn(Record) fails io.Error) {
  @spill.each_record(@pile, record => {
    key = key_of_record(record, @bands)
    if stretch.first <= key <= stretch.last { visit(record) }
  })
}

const buckets_in_stretch = 4096

// Cuts a stretch into ones that are each few enough rows to sort in memory, or else far narrower.
fn DiskSorter.divide(self, whole: Stretch) -> List<Stretch> {
  width = (whole.last - whole.first) / buckets_in_stretch + 1
  var buckets =
    List.filled(buckets_in_stretch, Stretch { first: whole.last, last: whole.first, count: 0 })
  @each_in(whole, record => {
    key = key_of_record(record, @bands)
    edit bucket = buckets[(key - whole.first) / width]
    bucket = bucket.joined(Stretch { first: key, last: key, count: 1 })
  })

  var stretches = List<Stretch>()
  for bucket in buckets.filter(bucket => bucket.count > 0) {
    if edit stretches.last() is some(last) and last.count + bucket.count <= @max_held {
      last = last.joined(bucket)
    } else {
      stretches.push(bucket)
    }
  }

  stretches
}

// Passes `visit` a stretch's rows in order. Those that tie stay in the order that they came in.
fn DiskSorter.each_in_order(self, whole: Stretch, visit: fn(Record) fails io.Error) fails io.Error {
  if whole.first == whole.last {
    @each_in(whole, visit)
  } else if whole.count <= @max_held {
    var held = List<Record>()
    @each_in(whole, record => held.push(record))
    held.sort_by_int(record => key_of_record(record, @bands))
    for record in held { visit(record) }
  } else {
    // Each small stretch gets a pile of its own, so that listing it doesn't read the others too.
    stretches = @divide(whole)
    max_copied = @pile.max_worth_copying()
    small = stretches.filter(stretch => stretch.count <= max_copied)
    (copies, piles) =
      @spill.deal(@pile, small.size, record => find_stretch(small, key_of_record(record, @bands)))
    for stretch in stretches {
      if small.find(stretch) is some(index) {
        copied = DiskSorter { ..self, spill: copies, pile: piles[index] }
        copied.each_in_order(stretch, visit)
      } else {
        @each_in_order(stretch, visit)
      }
    }
  }
}
