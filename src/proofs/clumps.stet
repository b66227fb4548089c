// Why a line that's right for a clump's stand-ins is right for all of its rows.
part of clumps

spec fn sums_up(positions: Map<Position, Rows>, added: [Record]) -> Bool {
  every position: Position {
    if positions.get(position) is some(rows) {
      rows.count == count_at(added, position)
        and Position.of(rows.lowest_id) == position
        and has_lowest_id(rows.lowest_id, added)
    } else {
      count_at(added, position) == 0
    }
  }
}
