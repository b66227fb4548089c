// There are only sixteen positions, so stars often tie, or sit just on a window's edge.
type Step = Int where 0 <= it < 16
type HalfWidth = Int where 0 <= it <= 9

const step = turn_ticks / 16

test "a window holds each star in its range once, across zero too" (
  steps: List<Step>,
  center: Step,
  half_width: HalfWidth,
) {
  xs = steps.sorted().map(at => u32(at * step))
  row = Row { end: lanes + xs.size, xs: List.filled(lanes, u32(0)) + xs }
  west = center - half_width
  seen = row.ranges(west * step, (center + half_width) * step)
    .flat_map(((first, end)) => row.xs[first..end].list())
  expect seen.sorted() == xs.filter(x => (Int(x) / step - west).floor_mod(16) <= 2 * half_width)
}
