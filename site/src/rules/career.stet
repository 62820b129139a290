// What's remembered between visits: the survey of each chart, the bay that it was made in, and the
// stars that it earned.
import json { Json }
import ./drift { Release, Waters }
import ./edition { Edition }
import ./kind { Kind }
import ./survey { CoveIndex, Refusal, Survey, most_stars }

pub type BayNumber = Int where 1 <= it <= 999_999_999

// Only a net survey can earn more than three.
type Stars = Int where 0 <= it <= 6

// `stamp` is that of the bay that was surveyed. The first releases saved none. A survey that can
// still be answered has no stars, since its answer would overwrite them.
data Visit { notes: Survey, stars: Stars = 0, stamp: Text? = none }
  where (stamp is none or stars == 0 or notes.answer is not none)
    and stars <= most_stars(notes.kind)

Visit is Json

// `earlier_stars` were earned on charts that have been redrawn since.
pub type Career { visits: Map<BayNumber, Visit>, earlier_stars: Size = 0 }
  // A star that's been earned stays in the total.
  claim every method { @stars() >= (old self).stars() }
  // Only a redrawing gives a float back, or changes an answer or a fixed kind, in any bay.
  claim every method except [redraw] {
    every number: BayNumber { @notes(number).follows((old self).notes(number)) }
  }
  // Once a bay has its answer, nothing else changes its stars.
  claim every method except [redraw] {
    every number: BayNumber {
      if (old self).notes(number).answer is not none {
        @stars_in(number) == (old self).stars_in(number)
      }
    }
  }
  // Nor does anything else make a survey forget its bay, or move it to another.
  claim every method except [redraw] {
    every number: BayNumber {
      if (old self).stamp(number) is some(remembered) { @stamp(number) == remembered }
    }
  }

pub Career is Json

pub fn Career.new() -> Career {
  claim every number: BayNumber { result.notes(number) == Survey() }

  Career { visits: Map(), earlier_stars: 0 }
}

fn Career.notes(self, number: BayNumber) -> Survey { @visits.get(number)?.notes else Survey() }

fn Career.stars_in(self, number: BayNumber) -> Stars { @visits.get(number)?.stars else 0 }

fn Career.stamp(self, number: BayNumber) -> Text? { (try @visits.get(number)).stamp }

// Whether a chart's survey is taken to be of this bay. With no stamp, only its stars can tell. One
// with a drop that this bay would have refused as closed is of another, whatever its stamp says.
fn Career.is_of(self, number: BayNumber, edition: Edition) -> Bool {
  if @notes(number).has_closed_drop(edition.marks) { return false }

  match @stamp(number) {
    some(remembered) => remembered == edition.stamp
    none => @stars_in(number) == @notes(number).stars(edition.nursery)
  }
}

// The survey to show over a bay. It's the only way to get one out of a Career.
pub fn Career.notes_on(self, number: BayNumber, edition: Edition) -> Survey? {
  claim if result is some(notes) { notes == @notes(number) }

  // Whatever was saved, a net survey is never shown with a drop in closed water.
  claim if result is some(notes) and notes.kind == :net {
    every drop in notes.drops {
      every mark in edition.marks { not drop.spot.is_within(8000, mark) }
    }
  }

  spec is_of_another = match @visits.get(number) {
    some(Visit { stamp: some(remembered), .. }) => remembered != edition.stamp
    some(visit) => visit.stars != visit.notes.stars(edition.nursery)
    none => false
  }

  claim (result is none) == (is_of_another or @notes(number).has_closed_drop(edition.marks))

  if @is_of(number, edition) { @notes(number) } else { none }
}

// Every chart but this one has the survey, the stars and the stamp that it had.
spec fn Career.differs_only_in(self, number: BayNumber, earlier: Career) -> Bool {
  every other: BayNumber {
    if other != number { @visits.get(other) == earlier.visits.get(other) }
  }
}

// Starts a chart afresh if its survey is of another bay, and says whether it did.
//
// `as_opened` is the save as this tab found it. A stamp that has come since is left alone, since
// its tab may have the newer bay. Otherwise the two could go on redrawing each other's surveys.
pub fn Career.redraw(edit self, number: BayNumber, edition: Edition, as_opened: Career) -> Bool {
  spec is_of_another = (old self).notes_on(number, edition) is none
  claim result == (is_of_another and (old self).stamp(number) == as_opened.stamp(number))
  claim if not result { identical(self, old self) }
  claim if result {
    @notes_on(number, edition) == Survey() and @stamp(number) == edition.stamp
  }

  claim if result { @stars_in(number) == 0 }
  claim @stars() == (old self).stars() and @differs_only_in(number, old self)

  if @is_of(number, edition) or @stamp(number) != as_opened.stamp(number) { return false }
  @earlier_stars += @stars_in(number)
  @visits[number] = Visit { notes: Survey(), stars: 0, stamp: edition.stamp }
  true
}

// A drop takes one float from its own bay, and none from any other.
pub fn Career.drop_float(
  edit self,
  number: BayNumber,
  edition: Edition,
  drop: Release,
  kind: Kind,
  waters: Waters,
) {
  spec was = (old self).notes(number)
  spec is_open = (old self).is_of(number, edition) and was.floats_left > 0
  claim succeeds
    == (is_open and was.allows(drop, kind, edition.marks) and survey.is_worth_a_float(drop, waters))
  claim if succeeds { @notes(number).kind == kind }
  claim if succeeds { not @notes(number).has_closed_drop(edition.marks) }
  claim if succeeds { @stamp(number) == edition.stamp } else { identical(self, old self) }
  claim @notes(number).drops == (if succeeds { was.drops + [drop] } else { was.drops })
  claim @notes(number).answer == was.answer and @notes(number).ruled_out == was.ruled_out
  claim @stars_in(number) == (old self).stars_in(number) and @differs_only_in(number, old self)
  claim @stars() == (old self).stars()
  claim every other: BayNumber {
    used = if succeeds and other == number { 1 } else { 0 }
    @notes(other).floats_left == (old self).notes(other).floats_left - used
  }

  if not @is_of(number, edition) { fail Refusal.other_bay }
  var notes = @notes(number)
  notes.drop_float(drop, kind, waters, edition.marks)
  @visits[number] = Visit { notes, stars: @stars_in(number), stamp: edition.stamp }
}

pub fn Career.toggle_ruled_out(edit self, number: BayNumber, edition: Edition, cove: CoveIndex) {
  spec was = (old self).notes(number)
  spec counts = (old self).is_of(number, edition)
  claim if counts { @stamp(number) == edition.stamp } else { identical(self, old self) }
  claim every other: CoveIndex {
    @notes(number).is_ruled_out(other) == (was.is_ruled_out(other) != (counts and other == cove))
  }

  claim @notes(number).answer == was.answer and @notes(number).drops == was.drops
  claim @stars_in(number) == (old self).stars_in(number) and @differs_only_in(number, old self)
  claim @stars() == (old self).stars()

  var notes = @notes_on(number, edition) else return
  notes.toggle_ruled_out(cove)
  @visits[number] = Visit { notes, stars: @stars_in(number), stamp: edition.stamp }
}

// Only the first answer in a bay counts, and it's the one that earns the stars.
pub fn Career.name_nursery(edit self, number: BayNumber, edition: Edition, cove: CoveIndex) {
  spec was = (old self).notes(number)
  spec counts = (old self).is_of(number, edition) and was.answer is none
  claim if counts { @stamp(number) == edition.stamp } else { identical(self, old self) }
  claim if counts { @notes(number).answer == cove }
  claim @notes(number).drops == was.drops and @notes(number).ruled_out == was.ruled_out
  claim if counts { @stars_in(number) == @notes(number).stars(edition.nursery) }
  claim if counts { @stars() == (old self).stars() + @stars_in(number) }
  claim @differs_only_in(number, old self)

  var notes = @notes_on(number, edition) else return
  if notes.answer is not none { return }
  notes.name_nursery(cove)
  @visits[number] = Visit { stars: notes.stars(edition.nursery), notes, stamp: edition.stamp }
}

pub fn Career.stars(self) -> Int {
  @earlier_stars + @visits.values().sum(visit => Int(visit.stars))
}

// The lowest numbered bay in which no cove has been named.
pub fn Career.first_open_bay(self) -> BayNumber {
  claim @notes(result).answer is none
  claim every lower in 1..result { @notes(lower).answer is not none }

  var number: BayNumber = 1
  while @notes(number).answer is not none { number += 1 }
  number
}
