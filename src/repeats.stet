// Collects a tile's stars for `pick`, but keeps at most two rows of a catalog at each position.
//
// Two rows at a position are as unfit to pick as a million. And if any of them spoils a pair, the
// brightest does. So the two are the first row, and the brightest of the rest.
part proofs/repeats

import ./bands { Bands }
import ./bounds
import ./criteria { Criteria }
import ./magnitudes { Source }
import ./pick_rules { bounds_hold_for, is_pick, rules_out }
import ./positions { PositionKey }
import ./sky

pub type Thinner {
  kept: List<Source> = [],
  seconds: Map<PositionKey, Size?> = Map(),  // Where each position's second row is, if it has one.
  pub readonly added: ProofOnly<List<Source>> = proof_only([]),
}
  claim has_seconds(@seconds, @kept) and stand_for(@kept, @added)

pub fn Thinner.new(usual_count: Size) -> Thinner {
  var thinner = Thinner {}
  thinner.kept.reserve_exact(usual_count)
  thinner.seconds.reserve(usual_count)
  thinner
}

pub fn Thinner.add(edit self, source: Source) {
  claim @added == old @added + [source]

  @added = proof_only(@added + [source])
  position = PositionKey.of_star(source.star)
  match @seconds.get(position) {
    none => {
      @seconds[position] = none
      @kept.push(source)
    }
    some(none) => {
      @seconds[position] = @kept.size
      @kept.push(source)
    }
    some(some(second)) => if not is_as_bright(@kept[second], source) { @kept[second] = source }
  }
}

// Rows that are alone at their positions stay in the order that they were added.
pub fn Thinner.finish(take self) -> List<Source> {
  claim stand_for(result, old @added)

  take @kept
}

// An unknown magnitude is never harmless, so it counts as the brightest.
fn is_as_bright(one: Source, other: Source) -> Bool {
  known = one.magnitude else return true
  other.magnitude is some(rival) and known <= rival
}
