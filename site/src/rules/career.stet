// What's remembered between visits: the survey of each bay, and the stars that it earned.
import json { Json }
import ./chart { Chart }
import ./drift { Release }
import ./survey { CoveIndex, Survey, most_stars }

pub type BayNumber = Int where 1 <= it <= 999_999_999
type Stars = Int where 0 <= it <= most_stars

data Visit { notes: Survey, stars: Stars = 0 }
Visit is Json

pub type Career { visits: Map<BayNumber, Visit> }
pub Career is Json

pub fn Career.new() -> Career { Career { visits: Map() } }

pub fn Career.notes(self, number: BayNumber) -> Survey { @visits.get(number)?.notes else Survey() }

fn Career.visit(edit self, number: BayNumber) -> edit Visit {
  @visits.get_or_insert(number, Visit { notes: Survey() })
}

// A drop takes one float from its own bay, and none from any other.
pub fn Career.drop_float(edit self, number: BayNumber, drop: Release, coast: Chart) {
  claim every other: BayNumber {
    used = if succeeds and other == number { 1 } else { 0 }
    @notes(other).floats_left == (old self).notes(other).floats_left - used
  }

  @visit(number).notes.drop_float(drop, coast)
}

pub fn Career.toggle_ruled_out(edit self, number: BayNumber, cove: CoveIndex) {
  @visit(number).notes.toggle_ruled_out(cove)
}

pub fn Career.name_nursery(edit self, number: BayNumber, cove: CoveIndex, nursery: Size) {
  edit visit = @visit(number)
  visit.notes.name_nursery(cove)
  visit.stars = visit.notes.stars(nursery)
}

pub fn Career.stars(self) -> Int { @visits.values().sum(visit => Int(visit.stars)) }

// The lowest numbered bay in which no cove has been named.
pub fn Career.first_open_bay(self) -> BayNumber {
  var number: BayNumber = 1
  while @notes(number).answer is not none { number += 1 }
  number
}

test "stars add up over bays, and a second answer earns none" {
  var career = Career()
  career.name_nursery(1, 4, 4)
  career.name_nursery(2, 0, 2)
  career.name_nursery(2, 2, 2)
  career.name_nursery(4, 1, 1)
  expect career.stars() == 6 and career.first_open_bay() == 3
}
