import ./sky { Id, Ra }

// These stars are on the equator, where a separation is a difference in right ascension.
fn a(id: Id, ra: Ra) -> Star { Star { catalog: :a, id, ra, dec: 0 } }
fn b(id: Id, ra: Ra) -> Star { Star { catalog: :b, id, ra, dec: 0 } }

// Describes the first star's match, for a radius of 10.
fn verdict(stars: [Star]) -> Text {
  (at, separation) = find_nearest(stars[0], stars, 10) else return "unmatched"
  "{stars[at].id} at {separation}, {status_among(stars[0], stars[at], stars, 10).name}"
}

test "a counterpart is in the other catalog, and inside the radius" {
  expect verdict([a(1, 50)]) == "unmatched"
  expect verdict([a(1, 50), a(2, 50), b(3, 61)]) == "unmatched"
  expect verdict([a(1, 50), b(2, 60)]) == "2 at 10, unambiguous"
  expect verdict([b(1, 50), a(2, 50), a(3, 61), b(4, 39)]) == "2 at 0, unambiguous"
}

test "two counterparts are ambiguous, and the nearer is listed" {
  expect verdict([a(1, 50), b(2, 40), b(3, 51)]) == "3 at 1, ambiguous"
  expect verdict([a(1, 50), b(3, 51), b(2, 40)]) == "3 at 1, ambiguous"
}

test "a tie goes to the lower id" {
  expect verdict([a(1, 50), b(2, 45), b(3, 55)]) == "2 at 5, ambiguous"
  expect verdict([a(1, 50), b(3, 45), b(2, 55)]) == "2 at 5, ambiguous"
}

test "a counterpart that's shared with another star is ambiguous" {
  expect verdict([a(1, 50), b(2, 60), a(3, 70)]) == "2 at 10, ambiguous"
}

test "a repeated row counts as a second star" {
  expect verdict([a(1, 50), a(1, 50), b(2, 51)]) == "2 at 1, ambiguous"
}

test "a neighbor in either star's own catalog makes a match crowded" {
  expect verdict([a(1, 50), b(2, 55), a(3, 42)]) == "2 at 5, crowded"
  expect verdict([a(1, 50), b(2, 55), b(3, 63)]) == "2 at 5, crowded"
}
