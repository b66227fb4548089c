import ./sky { Star, arcsecond }

fn has_many_at(count: Size, ra: fn(Int) -> Int, dec: fn(Int) -> Int) -> Bool {
  var bytes = List.filled(count * record_size, u8(0))
  for id in 0..count {
    star = Star { catalog: :a, id, ra: ra(id), dec: dec(id) }
    Record.of(star).store(edit bytes.chunk(id, record_size))
  }

  has_many_repeats(bytes, Sizes {})
}

// A clump costs more for each row than a plain walk, so an ordinary tile mustn't be taken for one.
test "stars on a grid aren't repeats, and nor are a few rows at a placeholder" {
  (step, columns) = (each(1, 36, 1 << 20, arcsecond), each(1, 64, 5000))
  expect not has_many_at(5000, id => id % columns * step, id => id / columns * step)
  expect not has_many_at(5000, id => max(id - 300, 0) * step, _ => 0)
}

test "over 65 rows at a position are many, in any order" {
  expect not has_many_at(each(0, 1, 65), _ => 0, _ => 0)
  expect has_many_at(66, _ => 0, _ => 0)
  expect has_many_at(66, id => id, _ => quarter_turn)
  expect has_many_at(660, _ => 0, id => id % 10)
}
