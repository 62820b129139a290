// Where the reports' labels go, so that none hides another. A label is a ring with the report's
// number, and in a net survey a flag to the right of that with its haul. Consecutive reports that
// crowd each other share one, whose ring is stretched to hold two numbers.
import vectors { vec2 }
import ../rules/chart { Point }
import ../rules/haul { Haul }
import ../rules/reports { Leg }
import ./enlargement { Enlargement }
import ./room { Room, nearest_free }

// These sizes are in the screen's pixels, or more on a chart that's over 960 wide.
pub const ring_radius = 9.0
const gap = 1.0

// It stands for the reports from `first` to `last`. `place` is the middle of its ring before any
// stretching, which is at the first `report` itself unless that's taken.
pub data Label { float: Size, first: Int, last: Int, haul: Haul?, report: Point, place: Point }

fn Label.of(float: Size, from: Leg, to: Leg) -> Label {
  (some(first), some(last)) = (from.number, to.number) else panic("an arrival has no label")
  Label { float, first, last, haul: from.haul, report: from.end(), place: from.end() }
}

pub fn Label.is_shared(self) -> Bool { @first != @last }

pub fn Label.numbers(self) -> Text {
  if @is_shared() { "{@first}–{@last}" } else { "{@first}" }
}

// How far its ring is stretched to the right.
pub fn Label.stretch(self) -> F64 {
  if not @is_shared() { 0.0 } else if @last < 10 { 14.0 } else { 22.0 }
}

fn Label.room(self, enlargement: Enlargement) -> Room {
  room_for(@stretch() + flag_width(@haul), enlargement)
}

// How far a haul's flag sticks out from its ring.
pub table flag_width(haul: Haul?) -> F64 {
  none               => 0.0
  some(:empty)       => 12.0
  some(:tide(1..=9)) => 21.0
  else               => 28.0
}

// `taken` has what the labels must keep off.
pub fn lay_out(
  heard: [List<Leg>],
  enlargement: Enlargement,
  take taken: List<Room>,
) -> List<Label> {
  var labels = List<Label>(), lone_dots = List<Room>()
  for float, legs in heard {
    reports = legs.filter(leg => leg.number is not none)
    for run in runs(reports, enlargement) {
      label = Label.of(float, reports[run.from], reports[run.to - 1])
      dots = dot_rooms(reports[run.from..run.to], enlargement)
      if label.is_shared() { taken.append(dots) } else { lone_dots.append(dots) }
      labels.push(label)
    }
  }

  // It's the low hauls whose places matter most, so they choose first.
  labels.sort_by(label => if label.haul is some(:tide(number)) { number } else { Int.max_value() })
  for edit label in labels {
    // A lone report's ring can stand for its dot, but a shared label keeps off every dot.
    dots = if label.is_shared() { lone_dots[..] } else { [] }
    room = label.room(enlargement)

    // On a chart that's full, it overlaps the others until the player zooms in.
    label.place = nearest_free(label.report, room, enlargement, taken, dots) else label.report
    taken.push(room.moved_by(label.place))
  }

  labels
}

pub fn dot_rooms(legs: [Leg], enlargement: Enlargement) -> List<Room> {
  legs.map(leg => Room.around(leg.end(), enlargement.dot_reach()))
}

// The positions of some reports that share a label, up to but not including `to`.
data Run { from: Size, to: Size }

fn runs(reports: [Leg], enlargement: Enlargement) -> List<Run> {
  // Each report has exactly one label.
  claim (result.first()?.from else 0) == 0 and (result.last()?.to else 0) == reports.size
  claim every i in 1..result.size { result[i].from == result[i - 1].to }
  claim every run in result { run.from < run.to <= reports.size }

  // A label's haul is true of every report that it numbers.
  claim every run in result {
    every i in run.from..run.to { reports[i].haul == reports[run.from].haul }
  }

  // A label goes on for just as long as its reports are alike and crowded.
  claim every run in result {
    (run.to == reports.size or not can_share(reports[run.to - 1], reports[run.to], enlargement))
      and every i in run.from + 1..run.to { can_share(reports[i - 1], reports[i], enlargement) }
  }

  var found = List<Run>(), from = 0
  for to in 1..=reports.size {
    if to == reports.size or not can_share(reports[to - 1], reports[to], enlargement) {
      found.push(Run { from, to })
      from = to
    }
  }

  found
}

// Two reports crowd each other if their own labels would meet.
fn can_share(one: Leg, next: Leg, enlargement: Enlargement) -> Bool {
  room = room_for(flag_width(one.haul), enlargement)
  one.haul == next.haul and room.moved_by(one.end()).meets(room.moved_by(next.end()))
}

// The room for a ring at the origin, and for `extra` pixels to the right of it.
fn room_for(extra: F64, enlargement: Enlargement) -> Room {
  pixel = enlargement.pixel()
  reach = vec2(ring_radius + gap, ring_radius + gap) * pixel
  Room { from: -reach, to: reach + vec2(extra * pixel, 0.0) }
}
