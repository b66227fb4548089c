// Matches a tile in which many rows share a position, as they do at a placeholder such as 0,0. No
// cut can part those, so a walk would have to hold them all, and measure each against the others.
//
// A line doesn't depend on its star's own id, and a third row at a position changes no other line.
// So two rows stand in for each position's on the walk, and every row then gets its position's
// verdict. The rows are listed from memory if the tile is held there, and otherwise from the disk.
part proofs/clumps

import io
import ./bounds
import ./disk_sorting { DiskSorter }
import ./pairings { Pairings, max_pairings }
import ./positions { PositionKey, right_for_a_twin, same_position_makes_twins }
import ./records { Record, record_size }
import ./rules { arc_to, has_one, has_two, is_around, is_nearest, is_right }
import ./scenes { Scene, is_as_assumed, record_facts }
import ./sizes { Sizes }
import ./sky { Catalog, Star, quarter_turn }
import ./sorting { Sorter }
import ./spills { Pile, Spill }
import ./verdicts { Status, Verdict }

// Whether the average record has too many before it at the same position. PositionKeys whose hashes
// collide count as the same, which adds about 2 to that average.
pub fn has_many_repeats(bytes: [u8], sizes: Sizes) -> Bool {
  count = bytes.size / record_size
  var seen = List.filled(count / 4 + 1, u32(0)), repeats = 0
  for index in 0..count {
    edit earlier =
      seen[Int(PositionKey.of(records.at(bytes, index)).hash().mul_high(u64(seen.size)))]
    repeats += earlier
    earlier += 1
  }

  repeats > sizes.max_repeats * count
}

// The rows at one position.
data Rows { count: Size = 0, lowest_id: Record }

pub type Clump {
  positions: Map<PositionKey, Rows> = Map(),
  pub readonly added: ProofOnly<List<Record>> = proof_only([]),
}
  claim sums_up(@positions, @added)

pub fn Clump.of(rows: Sorter) -> Clump {
  claim result.added == rows.sorted()

  var clump = Clump {}
  for rank in 0..rows.count() { clump.add(rows.record(rank)) }

  clump
}

// Returns none if the pile fits in memory as it is, or wouldn't with two rows for each position.
pub fn Clump.read_if_needed_to_fit(spill: Spill, pile: Pile, sizes: Sizes) -> Clump? {
  claim if pile.count <= sizes.max_tile_stars { succeeds and result is none }

  if pile.count <= sizes.max_tile_stars { return none }
  max_held = sizes.max_tile_stars / 2
  var clump = Clump {}
  spill.each_record(pile, record => if clump.positions.size <= max_held { clump.add(record) })
  if clump.positions.size <= max_held { clump } else { none }
}

fn Clump.add(edit self, record: Record) {
  claim @added == old @added + [record]

  @added = proof_only(@added + [record])
  edit rows = @positions.get_or_insert(PositionKey.of(record), Rows { lowest_id: record })
  rows.count += 1
  if record.star().id < rows.lowest_id.star().id { rows.lowest_id = record }
}

// Each position has as many stand-ins as rows, up to two, and they're its row with the lowest id.
pub spec fn stand_for(stand_ins: [Record], rows: [Record]) -> Bool {
  opaque

  (every position: PositionKey {
    count_at(stand_ins, position) == min(count_at(rows, position), 2)
  }) and every record in stand_ins { has_lowest_id(record, rows) }
}

spec fn count_at(rows: [Record], position: PositionKey) -> Int {
  rows.count(row => PositionKey.of(row) == position)
}

spec fn has_lowest_id(record: Record, rows: [Record]) -> Bool {
  rows.has(record)
    and if every row in rows { row.is_star() } {
      every row in rows {
        if PositionKey.of(row) == PositionKey.of(record) { record.decoded().id <= row.decoded().id }
      }
    }
}

// Returns the records to walk. Ties go to the lowest id, so that's the row that's kept.
pub fn Clump.stand_ins(take self) -> List<Record> {
  claim stand_for(result, old @added)

  var records = List<Record>()
  for _, rows in @positions {
    invariant every record in records { has_lowest_id(record, @added) }
    invariant every position: PositionKey {
      count_at(records, position)
        == if _rest.has(position) { 0 } else { min(count_at(@added, position), 2) }
    }

    records.grow_by(min(rows.count, 2), rows.lowest_id)
  }

  records
}

// What a walk of the stand-ins found for each of the tile's own positions.
pub type ClumpVerdicts { positions: Map<PositionKey, Verdict> }

pub fn ClumpVerdicts.new() -> ClumpVerdicts { ClumpVerdicts { positions: Map() } }

pub spec fn is_right_for(row: Record, verdict: Verdict, scene: Scene) -> Bool {
  is_right(scene, row.decoded(), verdict.counterpart, verdict.status)
}

// Each verdict is right for any row at its position.
pub spec fn ClumpVerdicts.are_right(self, scene: Scene) -> Bool {
  opaque

  every row: Record {
    if row.is_star() and @positions.get(PositionKey.of(row)) is some(verdict) {
      is_right_for(row, verdict, scene)
    }
  }
}

// Each of a batch's verdicts is right for its row.
pub spec fn are_all_right(pairings: Pairings, scene: Scene) -> Bool {
  opaque

  every i in 0..pairings.count {
    pairings.stars.get(i).is_star() and every verdict: Verdict {
      if pairings.has_verdict(i, verdict) { is_right_for(pairings.stars.get(i), verdict, scene) }
    }
  }
}

pub fn ClumpVerdicts.keep_all(edit self, pairings: Pairings, scene: ProofOnly<Scene>) {
  spec is_sound =
    is_as_assumed(scene.sorter) and are_all_right(pairings, scene) and (old self).are_right(scene)
  claim if is_sound { @are_right(scene) }

  for i in 0..pairings.count { @keep(pairings.stars.get(i), pairings.verdict(i), scene) }
}

fn ClumpVerdicts.keep(edit self, star: Record, verdict: Verdict, _scene: ProofOnly<Scene>) {
  spec is_sound =
    is_as_assumed(_scene.sorter) and star.is_star() and is_right_for(star, verdict, _scene)
  claim if is_sound and (old self).are_right(_scene) { @are_right(_scene) }

  prove every row: Record {
    if is_sound and row.is_star() and PositionKey.of(row) == PositionKey.of(star) {
      is_right_for(row, verdict, _scene)
    }
  } by {
    same_position_makes_twins(star, row)
    right_for_a_twin(_scene, star.decoded(), row.decoded(), verdict.counterpart, verdict.status)
  }

  @positions[PositionKey.of(star)] = verdict
}

// Whether pairing `i` has the verdict for this row's position.
pub spec fn ClumpVerdicts.gives(self, row: Record, pairings: Pairings, i: Int) -> Bool {
  @positions.get(PositionKey.of(row)) is some(verdict) and pairings.has_verdict(i, verdict)
}

// Adds a row to a batch, with the verdict for its position.
pub fn ClumpVerdicts.pair(self, row: Record, edit pairings: Pairings) {
  spec at = old pairings.count
  claim pairings.count == at + 1 and pairings.stars.get(at) == row
  claim @gives(row, pairings, at)
  claim every i in 0..at {
    pairings.stars.get(i) == (old pairings).stars.get(i)
      and pairings.counterparts.get(i) == (old pairings).counterparts.get(i)
      and pairings.statuses[i] == (old pairings).statuses[i]
  }

  verdict = @positions.get(PositionKey.of(row))
    else panic("a tile owns all the rows at a position or none, since a polar band is never cut")

  pairings.stars.set(pairings.count, row)
  pairings.set_verdict(pairings.count, verdict)
  pairings.count += 1
}

// Passes `visit` the pairings of all the tile's own rows in order, a batch at a time.
pub fn ClumpVerdicts.list(self, rows: DiskSorter, visit: fn(Pairings) fails io.Error) {
  var pairings = Pairings {}
  rows.each_own(row => {
    @pair(row, edit pairings)
    if pairings.count == max_pairings {
      visit(pairings)
      pairings.count = 0
    }
  })

  if pairings.count > 0 { visit(pairings) }
}
