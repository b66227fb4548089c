// Why a search of three bands' windows finds any star that rules a pair out.
part of picking

spec fn SortedTile.rules_out(self, criteria: Criteria, pair: Pick, other: Int) -> Bool {
  opaque

  pair.a < @sources.size
    and pair.b < @sources.size
    and 0 <= other < @sources.size
    and other != pair.a
    and other != pair.b
    and rules_out(criteria, @sources[pair.a], @sources[pair.b], @sources[other])
}

spec fn SortedTile.is_in_window(
  self,
  center: Star,
  band: Int,
  half_width: Arc,
  other: Star,
) -> Bool {
  @bands.band_of(other.dec) == band
    and (other.ra - (center.ra - half_width)).floor_mod(full_turn) < 2 * half_width
}

spec fn half_width_at(bands: Bands, star: Star) -> Arc { bands.half_width(bands.band_of(star.dec)) }

// The pair is inside the radius, and the bands and the window are large enough for these criteria.
spec fn SortedTile.can_search(self, criteria: Criteria, pair: Pick, half_width: Arc) -> Bool {
  bounds.bounds_hold(criteria.bands())
    and criteria.clear <= @bands.radius
    and pair.a < @sources.size
    and pair.b < @sources.size
    and is_near(@sources[pair.a], @sources[pair.b], criteria.radius)
    and half_width == half_width_at(criteria.bands(), @sources[pair.a].star)
}

proof fn spoiler_is_in_reach(criteria: Criteria, a: Source, b: Source, other: Source) {
  spec bands = criteria.bands()

  require bounds.bounds_hold(bands),
    is_near(a, b, criteria.radius),
    rules_out(criteria, a, b, other)

  claim bounds.is_in_reach(bands, a.star, other.star, half_width_at(bands, a.star))
  claim (a.star.dec - other.star.dec).abs() <= criteria.radius + criteria.clear

  bounds.two_steps_are_in_reach(bands, a.star, b.star, other.star)
  if is_near(a, other, criteria.clear) {
    bounds.two_steps_are_in_reach(bands, a.star, other.star, other.star)
  }
}

spec fn Picker.are_picks_up_to(
  self,
  picks: [Pick],
  sources: [Source],
  tile: Tile,
  end: Int,
) -> Bool {
  (every pick: Pick {
    picks.has(pick)
      == (pick.a < end
        and is_pick_at(@criteria, sources, pick.a, pick.b)
        and @owns(tile, sources[pick.a]))
  })
    and every j in 0..picks.size {
      every i in 0..j { picks[i].a < picks[j].a }
    }
}

proof fn order_is_ignored(
  picker: Picker,
  picks: [Pick],
  sources: [Source],
  rows: [Source],
  tile: Tile,
) {
  spec (criteria, bands) = (picker.criteria, picker.wide.bands)

  require bounds_hold_for(criteria), is_permutation(sources, rows), sources.size <= Size.largest()
  require picker.are_picks_up_to(picks, sources, tile, sources.size)
  require every j in 0..sources.size {
    every i in 0..j {
      key_of_star(sources[i].star, bands) <= key_of_star(sources[j].star, bands)
    }
  }

  claim picker.are_picks(picks, sources, rows, tile)

  prove every a: Source {
    every b: Source {
      is_pick(criteria, rows, a, b) == is_pick(criteria, sources, a, b)
    }
  }

  prove every pick in picks {
    pick.a < sources.size
      and pick.b < sources.size
      and is_pick(criteria, sources, sources[pick.a], sources[pick.b])
      and every other in 0..sources.size { other == pick.a or sources[other] != sources[pick.a] }
  }

  prove every a: Source {
    every b: Source {
      if picker.owns(tile, a) and is_pick(criteria, sources, a, b) {
        any pick in picks { sources[pick.a] == a and sources[pick.b] == b }
      }
    }
  } by {
    found = Pick { a: sources.find(a) else 0, b: sources.find(b) else 0 }
    pick_rules.indexes_agree(criteria, sources, found.a, found.b)
    prove picks.has(found)
  }
}
