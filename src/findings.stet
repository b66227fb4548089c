// What the screening keeps for one star as it measures to others, and what that says of its status.
import ./measures { Limits, far }
import ./rows { Entry, catalog_b_tag }
import ./verdicts { Status }

// What the screening found around one star, as bits. The first four also count against a star that
// has this one as its counterpart.
const two_counterparts: u32 = 1
const maybe_two_counterparts: u32 = 2
const neighbor: u32 = 4
const maybe_neighbor: u32 = 8
const shared_findings: u8 = 15
const no_counterpart: u32 = 16
const unsure_of_nearest: u32 = 32

// Whether findings fit a star that has a counterpart, has two, or has a neighbor, as these say.
pub spec fn are_true(findings: u8, has_one: Bool, has_two: Bool, has_neighbor: Bool) -> Bool {
  opaque

  claim if findings == nothing_known { result }

  bits = u32(findings)
  (not has_one or bits & no_counterpart == 0)
    and (if has_two { bits & maybe_two_counterparts != 0 } else { bits & two_counterparts == 0 })
    and (if has_neighbor { bits & maybe_neighbor != 0 } else { bits & neighbor == 0 })
}

// Whether they say that the star's nearest counterpart was found.
pub spec fn is_sure(findings: u8) -> Bool {
  u32(findings) & (no_counterpart | unsure_of_nearest) == 0
}

table status_for_bits(
  is_unsure: Bool,
  is_alone: Bool,
  has_two: Bool,
  may_have_two: Bool,
  has_neighbor: Bool,
  may_have_neighbor: Bool,
) -> Status? {
  _    | true | _    | _    | _    | _    => :unmatched
  true | _    | _    | _    | _    | _    => none
  _    | _    | true | _    | _    | _    => :ambiguous
  _    | _    | _    | true | _    | _    => none
  _    | _    | _    | _    | true | _    => :crowded
  _    | _    | _    | _    | _    | true => none
  _    | _    | _    | _    | _    | _    => :unambiguous
}

// This isn't a Status's position, and has a bit that none of those do.
pub const unsettled: u8 = 4

const statuses = tabulate_statuses()

fn tabulate_statuses() -> [u8; 256] {
  var all = [unsettled; 256]
  for index, edit entry in all {
    bits = u32(index)
    status = status_for_bits(
      bits & unsure_of_nearest != 0,
      bits & no_counterpart != 0,
      bits & two_counterparts != 0,
      bits & maybe_two_counterparts != 0,
      bits & neighbor != 0,
      bits & maybe_neighbor != 0,
    )

    if status is some(settled) { entry = u8(Int(settled)) }
  }

  all
}

// Returns the position of a star's Status, if its findings and its nearest counterpart's settle
// that.
pub inline fn status_of(own: u8, counterpart: u8) -> u8 {
  statuses[own | (counterpart & shared_findings)]
}

// If two stars' findings are true, a status that they settle is the one in README.md's table.
pub proof fn settled_status_is_true(
  own: u8,
  other: u8,
  has_one: [Bool; 2],
  has_two: [Bool; 2],
  has_neighbor: [Bool; 2],
) {
  require are_true(own, has_one[0], has_two[0], has_neighbor[0]), status_of(own, other) != unsettled

  spec status = status_of(own, other)
  claim if status == Int(Status.unmatched) { not has_one[0] } else { is_sure(own) }
  claim if status != Int(Status.unmatched)
      and are_true(other, has_one[1], has_two[1], has_neighbor[1]) {
    status == Int(
      if has_two[0] or has_two[1] {
        Status.ambiguous
      } else if has_neighbor[0] or has_neighbor[1] {
        Status.crowded
      } else {
        Status.unambiguous
      }
    )
  }
}

// The least measures from one star so far.
pub data Least {
  nearest_tag: u32 = 0,
  nearest: F32 = far,   // In the other catalog.
  second: F32 = far,    // The next nearest there.
  neighbor: F32 = far,  // In the star's own catalog.
}

pub spec fn are_opposite(star: Entry, other: Entry) -> Bool {
  (star.tag >= catalog_b_tag) != (other.tag >= catalog_b_tag)
}

pub spec fn Least.is_in_order(self) -> Bool { @nearest <= @second <= far and @neighbor <= far }

// Whether the measure to `other` has been taken into account.
pub spec fn Least.covers(self, star: Entry, other: Entry) -> Bool {
  measure = star.point.measure_to(other.point)
  if are_opposite(star, other) {
    not (measure < @nearest) and (other.tag == @nearest_tag or not (measure < @second))
  } else {
    other.tag == star.tag or not (measure < @neighbor)
  }
}

pub spec fn Least.has_nearest(self, star: Entry, other: Entry) -> Bool {
  are_opposite(star, other)
    and other.tag == @nearest_tag
    and identical(star.point.measure_to(other.point), @nearest)
    and not other.point.cosine.is_nan()
}

pub spec fn Least.has_second(self, star: Entry, other: Entry) -> Bool {
  are_opposite(star, other)
    and other.tag != @nearest_tag
    and star.point.measure_to(other.point) <= @second
    and not other.point.cosine.is_nan()
}

pub spec fn Least.has_neighbor(self, star: Entry, other: Entry) -> Bool {
  not are_opposite(star, other)
    and other.tag != star.tag
    and star.point.measure_to(other.point) <= @neighbor
    and not other.point.cosine.is_nan()
}

// If the nearest were measured again, it would count as the second too.
pub spec fn Least.may_measure(self, other: Entry) -> Bool {
  @nearest == far or other.tag != @nearest_tag or other.point.cosine.is_nan()
}

// Whether any second is the one that it was, or else what was the nearest.
pub spec fn Least.has_old_second(self, before: Least) -> Bool {
  @second == far
    or (@has_same_nearest(before) and identical(@second, before.second))
    or (@nearest_tag != before.nearest_tag and before.nearest <= @second)
}

pub spec fn Least.has_same_nearest(self, before: Least) -> Bool {
  @nearest_tag == before.nearest_tag and identical(@nearest, before.nearest)
}

// Takes in the measure from a star to one more. A NaN changes nothing.
pub inline fn Least.after(self, star: Entry, other: Entry) -> Least {
  claim if @is_in_order() { result.is_in_order() and result.covers(star, other) }
  claim if @is_in_order() {
    every earlier: Entry {
      if @covers(star, earlier) { result.covers(star, earlier) }
    }
  }

  claim if @is_in_order() {
    result.has_same_nearest(self) or result.has_nearest(star, other)
  }

  measure = star.point.measure_to(other.point)

  // This is 0 for the star itself.
  difference = i32.wrap(other.tag ^ star.tag)
  prove (difference < 0) == are_opposite(star, other) by bits
  prove (difference == 0) == (other.tag == star.tag) by bits
  opposite = if difference < 0 { measure } else { far }
  same = if difference > 0 { measure } else { far }

  beaten = if @nearest > opposite { @nearest } else { opposite }
  Least {
    nearest_tag: if opposite < @nearest { other.tag } else { @nearest_tag },
    nearest: if opposite < @nearest { opposite } else { @nearest },
    second: if beaten < @second { beaten } else { @second },
    neighbor: if same < @neighbor { same } else { @neighbor },
  }
}

pub inline fn Least.findings(self, limits: Limits) -> u8 {
  claim if is_sure(result) {
    @nearest < limits.inside and @second > limits.clearly_beyond(@nearest)
  }

  is_clear = (@nearest < limits.inside) & (@second > limits.clearly_beyond(@nearest))
  u8.wrap(
    bit_if(@second < limits.inside, two_counterparts)
      | bit_if(@second <= limits.outside, maybe_two_counterparts)
      | bit_if(@neighbor < limits.inside, neighbor)
      | bit_if(@neighbor <= limits.outside, maybe_neighbor)
      | bit_if(@nearest > limits.outside, no_counterpart)
      | bit_if(not is_clear, unsure_of_nearest)
  )
}

pub proof fn comparisons_make_findings(
  least: Least,
  limits: Limits,
  has_one: Bool,
  has_two: Bool,
  has_neighbor: Bool,
) {
  require not has_one or least.nearest <= limits.outside
  require if has_two { least.second <= limits.outside } else { not (least.second < limits.inside) }
  require if has_neighbor {
    least.neighbor <= limits.outside
  } else {
    not (least.neighbor < limits.inside)
  }

  claim are_true(least.findings(limits), has_one, has_two, has_neighbor)
}

inline fn bit_if(is_set: Bool, bit: u32) -> u32 {
  if is_set { bit } else { 0 }
}

// The findings for a star that wasn't screened.
pub const nothing_known = u8(unsure_of_nearest | maybe_two_counterparts | maybe_neighbor)

// Returns the place of the star's nearest counterpart, or its own if it has none.
pub inline fn Least.place(self, star: Entry, limits: Limits) -> u32 {
  (if @nearest > limits.outside { star.tag } else { @nearest_tag }) % catalog_b_tag
}
