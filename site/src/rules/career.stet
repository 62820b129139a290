// What's remembered between visits: the survey of each bay, and the stars that it earned.
import json { Json }
import ./chart { Chart }
import ./drift { Release }
import ./survey { CoveIndex, Survey, most_stars }

pub type BayNumber = Int where 1 <= it <= 999_999_999
type Stars = Int where 0 <= it <= most_stars

data Visit { notes: Survey, stars: Stars = 0 }
Visit is Json

pub type Career { visits: Map<BayNumber, Visit> }
  // Nothing gives a float back or changes an answer, in any bay. `visit` only lends a survey to the
  // other methods.
  claim every method except [visit] {
    every number: BayNumber { @notes(number).follows((old self).notes(number)) }
  }
  // Once a bay has its answer, nothing changes its stars.
  claim every method except [visit] {
    every number: BayNumber {
      if (old self).notes(number).answer is not none {
        @stars_in(number) == (old self).stars_in(number)
      }
    }
  }

pub Career is Json

pub fn Career.new() -> Career {
  claim every number: BayNumber { result.notes(number) == Survey() }

  Career { visits: Map() }
}

pub fn Career.notes(self, number: BayNumber) -> Survey { @visits.get(number)?.notes else Survey() }

fn Career.visit(edit self, number: BayNumber) -> edit Visit {
  @visits.get_or_insert(number, Visit { notes: Survey() })
}

spec fn Career.stars_in(self, number: BayNumber) -> Int { @visits.get(number)?.stars else 0 }

// Every bay but this one has the survey and the stars that it had.
spec fn Career.differs_only_in(self, number: BayNumber, earlier: Career) -> Bool {
  every other: BayNumber {
    if other != number {
      @notes(other) == earlier.notes(other) and @stars_in(other) == earlier.stars_in(other)
    }
  }
}

// A drop takes one float from its own bay, and none from any other.
pub fn Career.drop_float(edit self, number: BayNumber, drop: Release, coast: Chart) {
  spec was = (old self).notes(number)
  claim succeeds == (was.answer is none and was.floats_left > 0 and coast.is_water(drop.spot))
  claim @notes(number).drops == (if succeeds { was.drops + [drop] } else { was.drops })
  claim @notes(number).answer == was.answer and @notes(number).ruled_out == was.ruled_out
  claim @stars_in(number) == (old self).stars_in(number) and @differs_only_in(number, old self)
  claim every other: BayNumber {
    used = if succeeds and other == number { 1 } else { 0 }
    @notes(other).floats_left == (old self).notes(other).floats_left - used
  }

  @visit(number).notes.drop_float(drop, coast)
}

pub fn Career.toggle_ruled_out(edit self, number: BayNumber, cove: CoveIndex) {
  spec was = (old self).notes(number)
  claim every other: CoveIndex {
    @notes(number).is_ruled_out(other) == (was.is_ruled_out(other) != (other == cove))
  }

  claim @notes(number).answer == was.answer and @notes(number).drops == was.drops
  claim @stars_in(number) == (old self).stars_in(number) and @differs_only_in(number, old self)

  @visit(number).notes.toggle_ruled_out(cove)
}

// Only the first answer in a bay counts, and it's the one that earns the stars.
pub fn Career.name_nursery(edit self, number: BayNumber, cove: CoveIndex, nursery: Size) {
  spec was = (old self).notes(number)
  claim @notes(number).answer == some(was.answer else cove)
  claim @notes(number).drops == was.drops and @notes(number).ruled_out == was.ruled_out
  claim if was.answer is none { @stars_in(number) == @notes(number).stars(nursery) }
  claim @differs_only_in(number, old self)

  edit visit = @visit(number)
  if visit.notes.answer is not none { return }
  visit.notes.name_nursery(cove)
  visit.stars = visit.notes.stars(nursery)
}

pub fn Career.stars(self) -> Int { @visits.values().sum(visit => Int(visit.stars)) }

// The lowest numbered bay in which no cove has been named.
pub fn Career.first_open_bay(self) -> BayNumber {
  claim @notes(result).answer is none
  claim every lower in 1..result { @notes(lower).answer is not none }

  var number: BayNumber = 1
  while @notes(number).answer is not none { number += 1 }
  number
}

test "stars add up over bays, and a second answer earns none" {
  var career = Career()
  career.name_nursery(1, 4, 4)
  career.name_nursery(2, 0, 2)
  career.name_nursery(2, 2, 2)
  career.name_nursery(4, 1, 1)
  expect career.stars() == 6 and career.first_open_bay() == 3
}

test "a second answer takes no stars away, even if the bay has changed since the first" {
  var career = Career()
  career.name_nursery(1058, 4, 4)
  career.name_nursery(1058, 3, 3)
  expect career.stars() == 3
}
