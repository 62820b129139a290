// All that the player has done in one bay.
import json { Json }
import ./bay { Bay, cove_count }
import ./chart { Spot }
import ./drift { Release, Waters }
import ./kind { Kind }
import ./reports { Voyage }

pub const float_count = 5

// A position in the bay's list of coves.
pub type CoveIndex = Int where 0 <= it < cove_count

pub table Refusal    | message: Str {
  on_land            | "That's dry land. Pick a spot in the water."
  at_intake          | "The intake would catch it at once. Drop the float outside the ring."
  near_cove          | "The coves are closed in a net survey. Drop the float over eight cells from every mark."
  other_kind         | "Another tab has made this the other kind of survey. Aim the float again."
  no_floats_by_day   | "All your floats are out. It's time to name a cove."
  no_floats_at_night | "All your floats are out."
  other_bay          | "Another tab has drawn this chart differently. Reload the page to go on."
}

// The last `night_drops` of the drops were made after the answer.
pub type Survey {
  pub readonly floats_left: Size,
  pub readonly drops: List<Release>,
  pub readonly ruled_out: List<CoveIndex>,
  pub readonly answer: CoveIndex?,
  pub readonly kind: Kind = :cove,
  night_drops: Size = 0,
}
  // Every float is either on deck or in the water.
  claim @floats_left + @drops.size == float_count
  claim @night_drops <= @drops.size and (@night_drops == 0 or @answer is not none)
  // Only a drop by day makes a net survey, so an answer that's given with none is a cove survey's.
  claim if @drops.size == @night_drops { @kind == :cove }
  claim every method { @follows(old self) }

pub Survey is Json

// No drop has been taken back or altered, and the kind is still that of the first. If a cove had
// been named, that answer stands, with the kind and the spare floats that it was given with.
pub spec fn Survey.follows(self, earlier: Survey) -> Bool {
  if not earlier.drops.is_empty() and @kind != earlier.kind { return false }
  if @drops.size < earlier.drops.size or @drops[..earlier.drops.size] != earlier.drops {
    return false
  }

  earlier.answer is none
    or (@answer == earlier.answer and @kind == earlier.kind and @spared() == earlier.spared())
}

pub fn Survey.new() -> Survey {
  claim result.floats_left == 5 and result.ruled_out.is_empty() and result.answer is none

  Survey {
    floats_left: float_count,
    drops: [],
    ruled_out: [],
    answer: none,
    kind: :cove,
    night_drops: 0,
  }
}

// The floats that weren't used by day. Dropping them at night doesn't change it.
pub fn Survey.spared(self) -> Int { @floats_left + @night_drops }

// The kind that this survey has to be, once it has a drop or an answer.
pub fn Survey.fixed_kind(self) -> Kind? {
  claim (result is none) == (@floats_left == 5 and @answer is none)
  claim if result is some(fixed) { fixed == @kind }

  if @drops.is_empty() and @answer is none { none } else { @kind }
}

pub fn Survey.has_closed_drop(self, marks: [Spot]) -> Bool {
  claim result == any drop in @drops { @kind.closes(drop.spot, marks) }

  @drops.any(drop => @kind.closes(drop.spot, marks))
}

// The float would be in water, and wouldn't be caught before it had moved.
pub spec fn is_worth_a_float(drop: Release, waters: Waters) -> Bool {
  waters.chart.is_water(drop.spot)
    and (waters.drift(drop).fate != :caught or waters.drift(drop).path.size > 1)
}

// A drop that's aimed under this kind is of the survey's own, or is the one that fixes it, and is
// in open water.
pub spec fn Survey.allows(self, drop: Release, kind: Kind, marks: [Spot]) -> Bool {
  ((@drops.is_empty() and @answer is none) or @kind == kind) and not kind.closes(drop.spot, marks)
}

// A drop uses exactly one float, and one that's refused uses none.
pub fn Survey.drop_float(edit self, drop: Release, kind: Kind, waters: Waters, marks: [Spot]) {
  claim succeeds
    == (old @floats_left > 0
      and (old self).allows(drop, kind, marks)
      and is_worth_a_float(drop, waters))
  claim if succeeds {
    @floats_left == old @floats_left - 1 and @drops == old @drops + [drop] and @kind == kind
  }

  claim if not (old self).has_closed_drop(marks) { not @has_closed_drop(marks) }
  claim if fails { identical(self, old self) }
  claim @answer == old @answer and @ruled_out == old @ruled_out

  // A drop at night costs no stars.
  claim every nursery: Size { @stars(nursery) == (old self).stars(nursery) }

  if @floats_left == 0 {
    fail if @answer is none { Refusal.no_floats_by_day } else { Refusal.no_floats_at_night }
  }

  if (@fixed_kind() else kind) != kind { fail Refusal.other_kind }
  if not waters.chart.is_water(drop.spot) { fail Refusal.on_land }
  if waters.is_at_intake(drop.spot) { fail Refusal.at_intake }
  if kind.closes(drop.spot, marks) { fail Refusal.near_cove }
  @kind = kind
  @floats_left -= 1
  @drops.push(drop)
  if @answer is not none { @night_drops += 1 }
}

// There's one for each drop. It's none if that spot is now land, which can happen to a survey that
// doesn't remember its bay.
pub fn Survey.voyages(self, bay: Bay) -> List<Voyage?> {
  @drops.map(drop => Voyage.of(drop, @kind, bay))
}

pub fn Survey.is_ruled_out(self, cove: Size) -> Bool { @ruled_out.any(other => other == cove) }

// Crosses a cove off, or puts it back if it's crossed off already.
pub fn Survey.toggle_ruled_out(edit self, cove: CoveIndex) {
  claim identical(self, Survey { ..old self, ruled_out: @ruled_out })
  claim every other: CoveIndex {
    @is_ruled_out(other) == ((old self).is_ruled_out(other) != (other == cove))
  }

  if @ruled_out.has(cove) {
    @ruled_out.retain(other => other != cove)
  } else {
    @ruled_out.push(cove)
  }
}

// Only the first answer counts.
pub fn Survey.name_nursery(edit self, cove: CoveIndex) {
  claim identical(self, Survey { ..old self, answer: some((old @answer) else cove) })
  claim if old @answer is none { @spared() == @floats_left }

  if @answer is none { @answer = cove }
}

pub fn most_stars(kind: Kind) -> Int { 3 * kind.star_factor }

pub fn Survey.stars(self, nursery: Size) -> Int {
  spec earned = if @spared() >= 3 { 3 } else if @spared() >= 1 { 2 } else { 1 }
  claim 0 <= result <= most_stars(@kind) and (result > 0) == (@answer == nursery)
  claim if @answer == nursery {
    result == (if @kind == :net { 2 * earned } else { earned })
  }

  stars_for(@answer == nursery, @spared()) * @kind.star_factor
}

table stars_for(is_right: Bool, spared: Size) -> Int {
  false | _     => 0
  true  | 0     => 1
  true  | 1..=2 => 2
  true  | _     => 3
}

// A drop of the survey's kind is taken or refused at night as it would have been by day, and then
// every float has the same track, reports, hauls and fate.
pub proof fn night_drop_is_as_by_day(earlier: Survey, cove: CoveIndex, drop: Release, bay: Bay) {
  claim identical(voyages_after(earlier, cove, drop, bay), voyages_after(earlier, none, drop, bay))
}

spec fn voyages_after(
  earlier: Survey,
  named: CoveIndex?,
  drop: Release,
  bay: Bay,
) -> List<Voyage?> {
  var notes = earlier
  if named is some(cove) { notes.name_nursery(cove) }
  notes.drop_float(drop, earlier.kind, bay.waters, bay.marks()) catch _ {}
  notes.voyages(bay)
}
