import random { Rng }
import ./made_up { scatter }
import ./sky { Star, arcsecond, degree, quarter_turn }

test "slices are joined up to the limit, and a heavy one is alone" {
  slices = Slices.new(Tile { south: 10, north: 16 }, Bands { radius: arcsecond })
  tiles = Layout.new(slices, [2, 2, 1, 0, 9, 0, 4], 4).tiles
  expect tiles.map(tile => (tile.south, tile.north)) == [(10, 11), (12, 13), (14, 14), (15, 16)]
}

test "a band that's all in one window can't be cut" {
  bands = Bands { radius: arcsecond }
  expect Slices.new(Tile { south: 0, north: 0 }, bands).count == 1
  expect Slices.new(Tile { south: 5400, north: 5400, east: 7 * arcsecond }, bands).count == 1
  expect Slices.new(Tile { south: 5400, north: 5400 }, bands).count == max_columns
}

// Cuts a tile as far as it will go, and returns each piece that has stars, with those stars.
fn cut_finely(tile: Tile, bands: Bands, stars: [Star]) -> List<(Tile, List<Star>)> {
  slices = Slices.new(tile, bands)
  if stars.is_empty() { return [] }
  if slices.count == 1 { return [(tile, stars.list())] }

  var weights = List.filled(slices.count, 0)
  for star in stars { weights[slices.index_of(star.ra, star.dec)] += 1 }
  layout = Layout.new(slices, weights, 0)

  var piles = List.filled(layout.tiles.size, List<Star>()), pieces = List<(Tile, List<Star>)>()
  for star in stars {
    layout.route(star.ra, star.dec, index => piles[index].push(star))
  }

  for index, pile in piles { pieces.append(cut_finely(layout.tiles[index], bands, pile)) }
  pieces
}

fn cluster(edit rng: Rng, spread: Int) -> List<Star> {
  center = rng.choice([0, 70 * degree, quarter_turn - 3 * spread, -quarter_turn]) else never
  List.filled_by(12, id => {
    (ra, dec) = scatter(edit rng, 0, center, spread)
    Star { catalog: :a, id, ra, dec }
  })
}

test "one tile owns each star, and has one copy of all that's in its reach" (seed: Int) {
  var rng = random.new(seed)
  radius = rng.choice([3, arcsecond, 30 * arcsecond, degree, 10 * degree]) else never
  bands = Bands { radius }
  stars = cluster(edit rng, 4 * radius)
  pieces = cut_finely(whole_sky(bands), bands, stars)

  expect pieces.is_sorted_by(((tile, _)) => (tile.south, tile.west))
  for star in stars {
    owners = pieces.filter(((tile, _)) => tile.owns(bands.band_of(star.dec), star.ra))
    expect owners.size == 1
    for other in stars {
      copies = owners[0].1.count(held => held == other)
      expect copies == 1 or (copies == 0 and sky.separation(star, other) > 2 * radius + 1)
    }
  }
}
