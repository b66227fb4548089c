// What the proofs of a walk are about: one tile's stars, and where in the window each of them goes.
// It's all proof code. A star is known by its rank, which is its position in the sorted tile.
import ./bands { Bands }
import ./bounds { bounds_hold, chords_are_safe }
import ./records { Record }
import ./rows { lanes }
import ./sky { Star }
import ./sorting { Sorter }

pub spec data Scene { sorter: Sorter, slots: [Size; 5] }

pub spec fn Scene.bands(self) -> Bands { @sorter.bands() }

pub spec fn Scene.size(self) -> Int { @sorter.sorted().size }

pub spec fn Scene.record(self, rank: Int) -> Record {
  opaque

  @sorter.sorted().get(rank) else Record { low: 0, middle: 0, high: 0 }
}

pub spec fn Scene.star(self, rank: Int) -> Star { @record(rank).decoded() }

pub spec fn Scene.band(self, rank: Int) -> Int { sorting.band_of(@record(rank), @bands()) }

// A band's ranks are from its start up to the next band's.
pub spec fn Scene.start(self, band: Int) -> Int { @sorter.start(band) }

pub spec fn Scene.band_size(self, band: Int) -> Int { @start(band + 1) - @start(band) }

// A band has the places from its slot's start up to its slot's end to itself.
pub spec fn Scene.slot_start(self, band: Int) -> Int { @slots[band.floor_mod(4)] }

pub spec fn Scene.slot_end(self, band: Int) -> Int { @slots[band.floor_mod(4) + 1] }

pub spec fn Scene.place(self, rank: Int) -> Int {
  opaque

  @slot_start(@band(rank)) + rank - @start(@band(rank))
}

pub spec fn Scene.has_room(self) -> Bool {
  opaque

  @slots[0] <= @slots[1] <= @slots[2] <= @slots[3] <= @slots[4] <= rows.catalog_b_tag
    and every band: Int {
      @slot_start(band) + @band_size(band) + lanes <= @slot_end(band)
    }
}

// What's assumed, and not proved: the bounds on rounding, and that the disk gave back stars.
pub spec fn is_as_assumed(sorter: Sorter) -> Bool {
  opaque

  bounds_hold(sorter.bands())
    and chords_are_safe()
    and every record in sorter.sorted() { record.is_star() }
}

pub spec fn Scene.is_valid(self) -> Bool {
  is_as_assumed(@sorter) and @sorter.is_sorted() and @has_room()
}

pub proof fn record_facts(scene: Scene, rank: Int) {
  require is_as_assumed(scene.sorter), 0 <= rank < scene.size()

  claim scene.record(rank) == scene.sorter.sorted()[rank] and scene.record(rank).is_star()
  claim bounds_hold(scene.bands())
}

pub proof fn band_facts(scene: Scene, band: Int) {
  require scene.is_valid(), band.abs() < 1 << 32

  claim 0 <= scene.start(band) <= scene.start(band + 1) <= scene.size()
  claim every rank in 0..scene.size() { (scene.band(rank) < band) == (rank < scene.start(band)) }
  claim scene.slot_start(band) + scene.band_size(band) + lanes
    <= scene.slot_end(band)
    <= scene.slots[4]
    <= rows.catalog_b_tag
  claim every rank in 0..scene.size() {
    (scene.band(rank) == band) == (scene.start(band) <= rank < scene.start(band + 1))
  }

  claim every rank in scene.start(band)..scene.start(band + 1) {
    scene.place(rank) == scene.slot_start(band) + rank - scene.start(band)
  }
}

pub proof fn rank_facts(scene: Scene, rank: Int) {
  require scene.is_valid(), 0 <= rank < scene.size()

  spec band = scene.band(rank)
  claim scene.record(rank).is_star() and band == scene.bands().band_of(scene.star(rank).dec)
  claim scene.start(band) <= rank < scene.start(band + 1)
  claim scene.place(rank) == scene.slot_start(band) + rank - scene.start(band)
  claim scene.place(rank) < scene.slot_end(band) <= rows.catalog_b_tag

  band_facts(scene, band)
}

pub proof fn ranks_go_eastward(scene: Scene, rank: Int, later: Int) {
  require scene.is_valid(), 0 <= rank <= later < scene.size()

  claim scene.band(rank) <= scene.band(later)
  claim scene.band(rank) < scene.band(later) or scene.star(rank).ra <= scene.star(later).ra
}

pub proof fn slots_are_apart(scene: Scene, rank: Int, band: Int) {
  require scene.is_valid(), 0 <= rank < scene.size(), 1 <= (scene.band(rank) - band).abs() <= 3

  claim 0 <= scene.place(rank)
    and not (scene.slot_start(band) <= scene.place(rank) < scene.slot_end(band))

  rank_facts(scene, rank)
}

pub proof fn places_differ(scene: Scene, rank: Int, other: Int) {
  require scene.is_valid(), 0 <= rank < scene.size(), 0 <= other < scene.size()
  require (scene.band(rank) - scene.band(other)).abs() <= 3

  claim rank == other or scene.place(rank) != scene.place(other)

  rank_facts(scene, rank)
  rank_facts(scene, other)
}
