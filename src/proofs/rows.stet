// Why a strip has all the stars that it should, in order.
part of rows

// The indexes that have been selected for a strip, of those below `next`.
spec data Selection { row: Row, low: u32, high: u32, next: Int = lanes, indexes: List<Int> = [] }

spec fn Selection.wants(self, index: Int) -> Bool { @low <= @row.entry(index).point.y <= @high }

spec fn Selection.is_complete(self) -> Bool {
  opaque

  lanes <= @next <= @row.end
    and (every index in @indexes { lanes <= index < @next })
    and (every j in 0..@indexes.size {
      every i in 0..j { @indexes[i] < @indexes[j] }
    })
    and every index in lanes..@next {
      if @wants(index) { @indexes.has(index) }
    }
}

spec fn Selection.is_for(self, row: Row, low: u32, high: u32) -> Bool {
  identical(@row, row) and @low == low and @high == high and @is_complete()
}

// `chosen` has a bit for each star that's still to be selected, of the 64 from `first` on.
spec fn Selection.has_left(self, first: Int, chosen: u64) -> Bool {
  first <= @next <= first + 64
    and (every k in 0..64 {
      if has_bit(chosen, k) { @next <= first + k < @row.end }
    })
    and every index in @next..min(first + 64, @row.end) {
      if @wants(index) { has_bit(chosen, index - first) }
    }
}

spec fn Selection.are_in(
  self,
  end: Int,
  xs: [u32],
  ys: [u32],
  cosines: [F32],
  tags: [u32],
) -> Bool {
  end == lanes + @indexes.size
    and end <= xs.size
    and end <= ys.size
    and end <= cosines.size
    and end <= tags.size
    and every at in lanes..end {
      point = Point { x: xs[at], y: ys[at], cosine: cosines[at] }
      identical(@row.entry(@indexes[at - lanes]), Entry { point, tag: tags[at] })
    }
}

spec fn Selection.with_index(self, index: Int) -> Selection {
  Selection { ..self, next: index + 1, indexes: @indexes + [index] }
}

proof fn select_first(selection: Selection, first: Int, chosen: u64) {
  require selection.is_complete(), selection.has_left(first, chosen), chosen != 0

  spec after = selection.with_index(first + masks.first_set_bit(chosen))
  claim after.is_complete()

  claim after.has_left(first, masks.clear_first_set_bit(chosen))
}

proof fn selection_makes_a_strip(selection: Selection, strip: Row) {
  require selection.is_complete(), selection.next == selection.row.end
  require strip.is_padded(), strip.end == lanes + selection.indexes.size
  require every at in lanes..strip.end {
    identical(strip.entry(at), selection.row.entry(selection.indexes[at - lanes]))
  }

  claim strip.is_strip_of(selection.row, selection.low, selection.high)
}
