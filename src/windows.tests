import system { FakeDisk, FakeEnv }
import ./bands { Bands }
import ./fixtures { Few, sort_on_disk }
import ./sizes { Sizes }
import ./sky { degree, half_turn }

with Fs, Disk, FileInfo, FileControl = FakeDisk.new(), Env = FakeEnv.new()

// There are only twelve positions, so stars often tie, or sit just on a window's edge.
type Hour = Int where 0 <= it < 12
type HalfWidth = Int where 1 <= it <= 6

const hour = 30 * degree

// With the largest radius, the whole sky is band 0.
fn one_band(ras: [Int]) -> Sorted {
  stars = List.filled_by(ras.size, id => Star { catalog: :a, id, ra: ras[id], dec: 0 })
  sort_on_disk(stars, Bands { radius: half_turn }, Sizes {})
}

test "a window holds each star in its range once, across zero too" (
  hours: List<Hour>,
  centers: List<Hour>,
  half_width: HalfWidth,
  page_stars: Few,
) {
  sorted = one_band(hours.map(at => at * hour))
  wests = centers.sorted().map(center => center - half_width)
  first = wests.first() else return
  var window = Window.open(sorted, 0, first * hour, page_stars) else {
    expect hours.is_empty()
    return
  }

  for west in wests {
    var seen = List<Int>(), expected = List<Int>()
    window.slide(
      sorted.file,
      west * hour,
      (west + 2 * half_width) * hour,
      star => seen.push(star.id),
    )
    for id, at in hours {
      if (at - west).floor_mod(12) < 2 * half_width { expected.push(id) }
    }

    expect seen.sorted() == expected
  }
}

test "a window holds its own range and two pages at most, however far it jumps" {
  sorted = one_band(List.filled_by(360, at => at * degree))
  var window = Window.open(sorted, 0, -2 * degree, 4) else panic("the band has stars")
  for west in [-2, -1, 0, 100, 101, 358] {
    window.slide(sorted.file, west * degree, (west + 5) * degree, _ => {})
    expect window.stars.size <= 5 + 2 * 4
  }
}
