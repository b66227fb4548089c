import ./bands { Bands }
import ./sizes { Sizes }
import ./sky { Star, degree }

// There are only twelve positions, so stars often tie, or sit just on a window's edge.
type Hour = Int where 0 <= it < 12
type HalfWidth = Int where 1 <= it <= 6

const hour = 30 * degree

test "a window holds each star in its range once, across zero too" (
  hours: List<Hour>,
  center: Hour,
  half_width: HalfWidth,
) {
  sorted = hours.sorted()
  window = Window {
    counts: [sorted.size, 0, 0, 0],
    highs: sorted.map(at => Record.of(Star { catalog: :b, id: 0, ra: at * hour, dec: 0 }).high),
  }

  _sorter = Sorter.new(Bands { radius: 0 }, Sizes {}, 0)
  scene: ProofOnly<Scene> = proof_only(Scene { sorter: _sorter, slots: window.starts })
  west = center - half_width
  seen = window.ranges(0, west * hour, 2 * half_width * hour, scene)
    .flat_map(((first, end)) => List.filled_by(end - first, step => first + step))
  expect seen.sorted() == List
    .filled_by(sorted.size, place => place)
    .filter(place => (sorted[place] - west).floor_mod(12) < 2 * half_width)
}
