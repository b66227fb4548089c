import random
import ./all_pairs { pick_all_pairs }
import ./hard_skies { any_criteria, pairs_at_hard_places }

fn expect_same_as_all_pairs(sources: [Source], criteria: Criteria) {
  var sorted = copy sources
  picks = Picker.new(criteria).pick(edit sorted, tiles.whole_sky(Bands { radius: criteria.clear }))
  expect picks.map(pick => (sorted[pick.a], sorted[pick.b])) == pick_all_pairs(sources, criteria)
}

test "any stars are picked as all pairs are" (sources: List<Source>, criteria: Criteria) {
  expect_same_as_all_pairs(sources, criteria)
}

test "pairs at the poles, across zero and across bands are picked as all pairs are" (seed: Int) {
  var rng = random.new(seed)
  criteria = any_criteria(edit rng)
  expect_same_as_all_pairs(pairs_at_hard_places(edit rng, criteria), criteria)
}
