// Matches a tile that's too full for memory because many of its rows share a position, as they do
// at a placeholder such as 0,0. No cut can part those.
//
// A line doesn't depend on its star's own id, and a third row at a position changes no other line.
// So two rows stand in for each position's on the walk, and the rest are listed from the disk.
import io
import ./pairings { Pairings, max_pairings }
import ./records { Record }
import ./sizes { Sizes }
import ./spills { Pile, Spill }

// The two catalogs are kept apart.
data Position { catalog: u64, ra: u64, height: u64 }

fn Position.of(record: Record) -> Position {
  Position { catalog: record.catalog(), ra: record.ra(), height: record.height() }
}

data Verdict { counterpart: Record, status: u8 }

// The rows at one position. Only the tile's own get a verdict.
data Rows { count: Size = 0, lowest_id: Record, verdict: Verdict? = none }

// The tile's own rows from `west` to `east`, which are listed in one pass over the pile.
data Stretch { west: u64, east: u64, count: Size }

pub type Clump { positions: Map<Position, Rows>, max_held: Size }

// Returns none if the pile fits in memory as it is, or wouldn't with two rows for each position.
pub fn Clump.read(spill: Spill, pile: Pile, sizes: Sizes) -> Clump? {
  claim if pile.count <= sizes.max_tile_stars { succeeds and result is none }

  if pile.count <= sizes.max_tile_stars { return none }
  var clump = Clump { positions: Map(), max_held: sizes.max_tile_stars / 2 }
  spill.each_record(pile, record => if clump.positions.size <= clump.max_held { clump.add(record) })
  if clump.positions.size <= clump.max_held { clump } else { none }
}

fn Clump.add(edit self, record: Record) {
  edit rows = @positions.get_or_insert(Position.of(record), Rows { lowest_id: record })
  rows.count += 1
  if record.star().id < rows.lowest_id.star().id { rows.lowest_id = record }
}

// Returns the records to walk. Ties go to the lowest id, so that's the row that's kept.
pub fn Clump.stand_ins(self) -> List<Record> {
  var records = List<Record>()
  for _, rows in @positions { records.grow_by(min(rows.count, 2), rows.lowest_id) }
  records
}

pub fn Clump.keep_verdicts(edit self, pairings: Pairings) {
  for i in 0..pairings.count {
    @positions[Position.of(pairings.stars.get(i))].verdict = Verdict {
      counterpart: pairings.counterparts.get(i),
      status: pairings.statuses[i],
    }
  }
}

// Each is few enough rows to sort in memory, or else is all at one right ascension.
fn Clump.stretches(self) -> List<Stretch> {
  var counts = Map<u64, Int>(), stretches = List<Stretch>()
  for position, rows in @positions {
    if rows.verdict is not none { counts.get_or_insert(position.ra, 0) += rows.count }
  }

  for ra in counts.keys().sorted() {
    if edit stretches.last() is some(last) and last.count + counts[ra] <= @max_held {
      (last.east, last.count) = (ra, last.count + counts[ra])
    } else {
      stretches.push(Stretch { west: ra, east: ra, count: counts[ra] })
    }
  }

  stretches
}

// Passes `visit` the pairings of all the tile's own rows in order, a batch at a time.
pub fn Clump.list(self, spill: Spill, pile: Pile, visit: fn(Pairings) fails io.Error) {
  require pile.tile.south == pile.tile.north

  var pairings = Pairings {}
  for stretch in @stretches() {
    var held = List<Record>()
    spill.each_record(pile, record => {
      if not (stretch.west <= record.ra() <= stretch.east) { return }
      verdict = @positions[Position.of(record)].verdict else return
      if stretch.west == stretch.east {
        add_pairing(edit pairings, record, verdict, visit)
      } else {
        held.push(record)
      }
    })

    held.sort_by_int(record => Int(record.ra()))
    for record in held {
      add_pairing(edit pairings, record, @positions[Position.of(record)].verdict else never, visit)
    }
  }

  if pairings.count > 0 { visit(pairings) }
}

fn add_pairing(
  edit pairings: Pairings,
  star: Record,
  verdict: Verdict,
  visit: fn(Pairings) fails io.Error,
) {
  pairings.stars.set(pairings.count, star)
  pairings.counterparts.set(pairings.count, verdict.counterpart)
  pairings.statuses[pairings.count] = verdict.status
  pairings.count += 1
  if pairings.count == max_pairings {
    visit(pairings)
    pairings.count = 0
  }
}
