import ./sky { Star, degree }

// There are only twelve positions, so stars often tie, or sit just on a window's edge.
type Hour = Int where 0 <= it < 12
type HalfWidth = Int where 1 <= it <= 6

const hour = 30 * degree

test "a window holds each star in its range once, across zero too" (
  hours: List<Hour>,
  center: Hour,
  half_width: HalfWidth,
) {
  sorted = hours.sorted()
  var window = Window {}
  window.reset(Tile { south: 0, north: 0 }, _ => sorted.size)
  window.counts[0] = sorted.size
  for place, at in sorted {
    window.highs[place] = Record.of(Star { catalog: :b, id: 0, ra: at * hour, dec: 0 }).high
  }

  west = center - half_width
  var seen = List<Int>()
  window.each_place(0, west * hour, 2 * half_width * hour, place => seen.push(place))
  expect seen.sorted() == List
    .filled_by(sorted.size, place => place)
    .filter(place => (sorted[place] - west).floor_mod(12) < 2 * half_width)
}
