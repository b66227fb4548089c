// A batch of stars with their verdicts, in columns, on the way from the walk to the list.
import ./fields { Field }
import ./records { Record }
import ./sky { quarter_turn }
import ./verdicts { Status, Verdict }

pub const max_pairings = 128

pub data Column {
  lows: [u64; max_pairings] = [0; max_pairings],
  middles: [u32; max_pairings] = [0; max_pairings],
  highs: [u64; max_pairings] = [0; max_pairings],
}

pub inline fn Column.get(self, index: Size) -> Record {
  Record { low: @lows[index], middle: @middles[index], high: @highs[index] }
}

pub inline fn Column.set(edit self, index: Size, record: Record) {
  (@lows[index], @middles[index], @highs[index]) = (record.low, record.middle, record.high)
}

// The verdicts are taken apart into columns, which suit vector instructions.
pub data Pairings {
  count: Int = 0,
  stars: Column = Column {},
  counterparts: Column = Column {},
  statuses: [u8; max_pairings] = [0; max_pairings],  // Each is a Status's position.
} where 0 <= count <= max_pairings

pub spec fn Pairings.has_verdict(self, index: Int, verdict: Verdict) -> Bool {
  0 <= index < max_pairings
    and @counterparts.get(index) == verdict.counterpart
    and @statuses[index] == Int(verdict.status)
}

pub inline fn Pairings.verdict(self, index: Size) -> Verdict {
  claim @has_verdict(index, result)

  Verdict { counterpart: @counterparts.get(index), status: Status.all[@statuses[index]] }
}

pub inline fn Pairings.set_verdict(edit self, index: Size, verdict: Verdict) {
  @counterparts.set(index, verdict.counterpart)
  @statuses[index] = u8(Int(verdict.status))
}

// The first `end` stars, each with its counterpart and status.
spec fn Pairings.up_to(self, end: Int) -> [(Record, Record, u8)] {
  claim if 0 <= end <= max_pairings {
    result.size == end and every i in 0..end {
      result[i] == (@stars.get(i), @counterparts.get(i), @statuses[i])
    }
  }

  if not (0 < end <= max_pairings) { return [] }
  @up_to(end - 1) + [(@stars.get(end - 1), @counterparts.get(end - 1), @statuses[end - 1])]
}

spec fn is_in(field: Field, star: Record) -> Bool {
  (ra, dec) = (Int(star.ra()), Int(star.height()) - quarter_turn)
  ra < sky.full_turn and dec <= quarter_turn and field.has(ra, dec)
}

// Returns the pairings of just the stars that are in a field, wherever their counterparts are.
pub fn Pairings.inside(self, field: Field) -> Pairings {
  claim result.up_to(result.count) == @up_to(@count).filter(((star, _, _)) => is_in(field, star))

  var kept = Pairings {}
  for i in 0..@count {
    invariant kept.count <= i
    invariant kept.up_to(kept.count) == @up_to(i).filter(((star, _, _)) => is_in(field, star))

    star = @stars.get(i)
    if not field.has(Int(star.ra()), star.dec()) { continue }
    kept.stars.set(kept.count, star)
    kept.counterparts.set(kept.count, @counterparts.get(i))
    kept.statuses[kept.count] = @statuses[i]
    kept.count += 1
  }

  kept
}
