import ./sky { quarter_turn }

test "right ascension counts everywhere but at a pole" {
  pole = each(quarter_turn, -quarter_turn)
  expect Position.new(1, pole) == Position.new(2, pole)
  expect Position.new(1, pole) != Position.new(1, -pole)

  beside = pole - pole.sign()
  expect Position.new(1, beside) != Position.new(2, beside)
}

test "a star has its record's key, which keeps the catalogs apart" (star: Star) {
  expect PositionKey.of_star(star) == PositionKey.of(Record.of(star))
  expect PositionKey.of_star(Star { ..star, catalog: :a })
    != PositionKey.of_star(Star { ..star, catalog: :b })
}
