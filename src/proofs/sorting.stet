// Why dealing keys into bands, and then sorting each band, puts every record in order.
part of sorting

spec fn Spilled.record(self, index: Int) -> Record { records.record_in(@bytes, index) }

spec fn Spilled.slot(self, index: Int) -> Int {
  band_of(@record(index), @finder.bands) - @first_band
}

spec fn Spilled.index_in(self, key: u64) -> Int {
  Int(if @has_ra_in_keys { key & ~ra_bits } else { key })
}

spec fn Spilled.indexes_fit(self) -> Bool { not @has_ra_in_keys or @count <= 1 << ra_shift }

spec fn Spilled.is_key_for(self, slot: Int, key: u64) -> Bool {
  index = @index_in(key)
  0 <= index < @count
    and @slot(index) == slot
    and (not @has_ra_in_keys or key == key_of(@record(index), u64(index), ra_bits))
}

spec fn Spilled.is_in_order(self, index: Int, later: Int) -> Bool {
  (@slot(index), @record(index).ra(), index) <= (@slot(later), @record(later).ra(), later)
}

spec fn index_for_turn(count: Int, turn: Int) -> Int {
  claim if 0 <= turn < count { 0 <= result < count }

  quarter = count / 4
  if turn < 4 * quarter { turn % 4 * quarter + turn / 4 } else { turn }
}

spec fn turn_for_index(count: Int, index: Int) -> Int {
  claim if 0 <= index < count {
    0 <= result < count and index_for_turn(count, result) == index
  }

  quarter = count / 4
  if index < quarter { return 4 * index }
  if index < 2 * quarter { return 4 * (index - quarter) + 1 }
  if index < 3 * quarter { return 4 * (index - 2 * quarter) + 2 }
  if index < 4 * quarter { 4 * (index - 3 * quarter) + 3 } else { index }
}

// How many keys a slot has after some turns.
spec fn Spilled.dealt(self, slot: Int, turns: Int) -> Int {
  claim result >= 0

  if turns <= 0 { return 0 }
  @dealt(slot, turns - 1) + Int(@slot(index_for_turn(@count, turns - 1)) == slot)
}

proof fn dealt_grows(spilled: Spilled, slot: Int, turns: Int, more: Int) {
  require 0 <= turns <= more

  claim spilled.dealt(slot, turns) <= spilled.dealt(slot, more)

  if turns < more { dealt_grows(spilled, slot, turns, more - 1) }
}

spec fn rises_to(starts: [Size], total: Int) -> Bool {
  starts.size > 0
    and starts[0] == 0
    and starts[starts.size - 1] == total
    and every j in 0..starts.size {
      every i in 0..j { starts[i] <= starts[j] }
    }
}

spec fn Spilled.has_room(self, starts: [Size]) -> Bool {
  every slot in 0..starts.size - 1 { starts[slot + 1] == starts[slot] + @dealt(slot, @count) }
}

spec fn Spilled.is_dealt_up_to(self, turns: Int, starts: [Size], next: [u32], keys: [u64]) -> Bool {
  next.size == starts.size - 1
    and (every slot in 0..starts.size - 1 { next[slot] == starts[slot] + @dealt(slot, turns) })
    and (every slot in 0..starts.size - 1 {
      every at in 0..keys.size {
        if starts[slot] <= at < next[slot] { @is_key_for(slot, keys[at]) }
      }
    })
    and every turn in 0..turns {
      index = index_for_turn(@count, turn)
      slot = @slot(index)
      0 <= slot < starts.size - 1 and any at in 0..keys.size {
        starts[slot] <= at < next[slot] and @index_in(keys[at]) == index
      }
    }
}

spec fn Spilled.has_every_key(self, keys: [u64]) -> Bool {
  every index in 0..@count { @has_key(keys, index) }
}

spec fn Spilled.has_key(self, keys: [u64], index: Int) -> Bool {
  any key in keys { @index_in(key) == index }
}

// Whether position `at` is among a slot's keys.
spec fn is_in_slot(starts: [Size], slot: Int, at: Int) -> Bool {
  0 <= slot < starts.size - 1 and starts[slot] <= at < starts[slot + 1]
}

spec fn Spilled.is_dealt(self, starts: [Size], keys: [u64]) -> Bool {
  keys.size == @count
    and rises_to(starts, @count)
    and @has_every_key(keys)
    and every slot in 0..starts.size - 1 {
      every at in 0..keys.size {
        if is_in_slot(starts, slot, at) { @is_key_for(slot, keys[at]) }
      }
    }
}

spec fn Spilled.is_band_sorted(self, keys: [u64]) -> Bool {
  every j in 0..keys.size {
    every i in 0..j { @is_in_order(@index_in(keys[i]), @index_in(keys[j])) }
  }
}

spec fn Spilled.are_sorted(self, starts: [Size], slots: Int, keys: [u64]) -> Bool {
  every slot in 0..slots {
    every j in 0..keys.size {
      every i in 0..j {
        if is_in_slot(starts, slot, i) and is_in_slot(starts, slot, j) {
          @is_in_order(@index_in(keys[i]), @index_in(keys[j]))
        }
      }
    }
  }
}

proof fn deal_one(
  spilled: Spilled,
  turn: Int,
  starts: [Size],
  last_next: [u32],
  last_keys: [u64],
  next: [u32],
  keys: [u64],
) {
  spec index = index_for_turn(spilled.count, turn)
  spec slot = spilled.slot(index)

  require 0 <= turn < spilled.count, spilled.indexes_fit(), last_keys.size == spilled.count
  require rises_to(starts, spilled.count), spilled.has_room(starts)
  require spilled.is_dealt_up_to(turn, starts, last_next, last_keys)
  require 0 <= slot < starts.size - 1,
    last_next[slot] < last_keys.size,
    last_next[slot] < u32.max_value()
  require next == last_next.with_item_at(slot, u32(last_next[slot] + 1))
  require keys == last_keys.with_item_at(
    last_next[slot],
    key_of(spilled.record(index), u64(index), spilled.ra_mask()),
  )

  claim spilled.is_dealt_up_to(turn + 1, starts, next, keys)

  at = Int(last_next[slot])
  if spilled.has_ra_in_keys {
    keys_sort_eastward_and_then_by_index(
      spilled.record(index),
      u64(index),
      spilled.record(index),
      0,
    )
  }

  prove spilled.index_in(keys[at]) == index and spilled.is_key_for(slot, keys[at])

  dealt_grows(spilled, slot, turn + 1, spilled.count)
  prove every other in 0..starts.size - 1 { not (starts[other] <= at < last_next[other]) } by {
    dealt_grows(spilled, other, turn, spilled.count)
  }
}

proof fn all_are_dealt(spilled: Spilled, starts: [Size], next: [u32], keys: [u64]) {
  require keys.size == spilled.count, rises_to(starts, spilled.count), spilled.has_room(starts)
  require spilled.is_dealt_up_to(spilled.count, starts, next, keys)

  claim spilled.is_dealt(starts, keys)

  prove every index in 0..spilled.count { spilled.has_key(keys, index) } by {
    prove index_for_turn(spilled.count, turn_for_index(spilled.count, index)) == index
  }
}

proof fn sort_one(spilled: Spilled, starts: [Size], slot: Int, before: [u64], keys: [u64]) {
  require 0 <= slot < starts.size - 1, keys.size == before.size
  require spilled.is_dealt(starts, before), spilled.are_sorted(starts, slot, before)
  require every at in 0..keys.size { is_in_slot(starts, slot, at) or keys[at] == before[at] }
  require is_permutation(
    keys[starts[slot]..starts[slot + 1]],
    before[starts[slot]..starts[slot + 1]],
  )
  require spilled.is_band_sorted(keys[starts[slot]..starts[slot + 1]])

  claim spilled.is_dealt(starts, keys) and spilled.are_sorted(starts, slot + 1, keys)

  prove spilled.has_every_key(keys)
}

spec fn slot_of_rank(starts: [Size], slots: Int, rank: Int) -> Int {
  require 0 <= slots < starts.size, starts[0] <= rank < starts[slots]

  claim is_in_slot(starts, result, rank)

  if starts[slots - 1] <= rank { slots - 1 } else { slot_of_rank(starts, slots - 1, rank) }
}

proof fn bands_join_up(sorter: Sorter, keys: [u64]) {
  spec (spilled, starts) = (sorter.spilled, sorter.starts)

  require spilled.count <= sorter.keys.size, keys == sorter.keys[..spilled.count]
  require spilled.is_dealt(starts, keys), spilled.are_sorted(starts, starts.size - 1, keys)

  claim sorter.is_sorted()
  claim every index in 0..keys.size {
    any rank in 0..keys.size { sorter.index(rank) == index }
  }

  claim every j in 0..keys.size {
    every i in 0..j { spilled.is_in_order(sorter.index(i), sorter.index(j)) }
  }

  prove every rank in 0..keys.size { sorter.sorted()[rank] == spilled.record(sorter.index(rank)) }
  prove every rank in 0..keys.size {
    is_in_slot(starts, spilled.slot(sorter.index(rank)), rank)
  } by {
    prove spilled.is_key_for(slot_of_rank(starts, starts.size - 1, rank), keys[rank])
  }

  prove every j in 0..keys.size {
    every i in 0..j { spilled.is_in_order(sorter.index(i), sorter.index(j)) }
  }
}

spec fn records_in(bytes: [u8], count: Int) -> [Record] {
  range_list(0, count).map(index => records.record_in(bytes, index))
}

proof fn each_is_there_once(sorter: Sorter) {
  spec count = sorter.spilled.count

  require every index in 0..count {
    any rank in 0..count { sorter.index(rank) == index }
  }

  claim is_permutation(sorter.sorted(), records_in(sorter.spilled.bytes, count))

  bytes = sorter.spilled.bytes
  indexes = range_list(0, count).map(rank => sorter.index(rank))
  has_each_once(indexes)
  prove sorter.sorted() == indexes.map(index => records.record_in(bytes, index))
}

proof fn has_each_once(indexes: [Int]) {
  require every index in 0..indexes.size { indexes.has(index) }

  claim is_permutation(indexes, range_list(0, indexes.size))

  all = range_list(0, indexes.size)
  pigeonhole(all, index => index, indexes)
}
