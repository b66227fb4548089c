import ./sky { Star, quarter_turn }

test "two rows of each catalog are kept at a position or a pole, whatever their magnitudes" {
  dec = each(0, quarter_turn, -quarter_turn)
  var thinner = Thinner.new(0)
  for id in 0..100 {
    star = Star { catalog: sky.Catalog.all[id % 2], id, ra: if dec == 0 { 0 } else { id }, dec }
    thinner.add(Source { star, magnitude: 1000 - id })
  }

  expect thinner.finish().map(source => source.star.id) == [0, 1, 98, 99]
}
