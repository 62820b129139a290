import ../rules/chart { Spot }

const on_laptop = Enlargement { labels: 1.0 }
const on_phone = Enlargement { labels: 2.8 }

fn report_at(point: Point, haul: Haul?) -> Leg {
  Leg { route: [point, point], end_tick: 72, number: 1, haul }
}

fn room_of(label: Label, enlargement: Enlargement) -> Room {
  label.room(enlargement).moved_by(label.place)
}

// A float's reports, each with its distance east along one row, and its haul.
fn along_row(stops: [(F64, Haul?)]) -> List<Leg> {
  List.filled_by(stops.size, index => Leg {
    ..report_at(vec2(stops[index].0, 30.0), stops[index].1),
    number: index + 1,
  })
}

fn numbers(heard: [List<Leg>], enlargement: Enlargement) -> List<Text> {
  lay_out(heard, enlargement, [])
    .sorted_by(label => (label.float, label.first))
    .map(label => label.numbers())
}

test "a label stays on its report unless that's taken, and the lowest haul has first choice" {
  (shared, apart) = (vec2(40.0, 30.0), vec2(70.0, 30.0))
  legs: List<Leg> = [
    report_at(shared, :empty),
    report_at(shared, :tide(9)),
    report_at(shared, :tide(2)),
    report_at(apart, :empty),
  ]
  unmoved = lay_out([legs], on_laptop, []).filter(label => label.place == label.report)
  expect unmoved.map(label => (label.haul, label.place))
    == [(some(Haul.tide(2)), shared), (some(Haul.empty), apart)]
}

test "an arrival has no label" {
  expect lay_out([[Leg { ..report_at(vec2(9.0, 9.0), none), number: none }]], on_laptop, [])
    .is_empty()
}

test "on a phone, ten labels stay on the chart and apart, even from one spot" (
  spot: Spot,
  haul: Haul?,
) {
  // Each is a float's only report, so that none can share.
  laid_out = lay_out(List.filled(10, List.filled(1, report_at(spot.point(), haul))), on_phone, [])
  rooms = laid_out.map(label => room_of(label, on_phone))
  expect rooms.size == 10
  for room in rooms {
    expect room.is_on_chart() and rooms.count(other => other.meets(room)) == 1
  }
}

test "reports share a label only while they crowd each other, and more do on a small chart" {
  legs =
    along_row([(10.0, none), (20.0, none), (21.9, none), (20.5, none), (22.6, none), (10.0, none)])
  expect numbers([legs], on_laptop) == ["1", "2–4", "5", "6"]
  expect numbers([legs], on_phone) == ["1", "2–5", "6"]
}

test "reports on one spot don't share across a change of haul, with another float or with an arrival" {
  hauls: List<Haul> = [:empty, :empty, :tide(3), :tide(3), :tide(4), :empty]
  expect numbers([along_row(hauls.map(haul => (40.0, some(haul))))], on_laptop)
    == ["1–2", "3–4", "5", "6"]

  one = along_row([(40.0, none)])
  expect numbers([one, one + [Leg { ..one[0], number: none }]], on_laptop) == ["1", "1"]
}

type Step = Int where -40 <= it <= 40
type Stops = List<(Step, Bool)> where it.size <= 10

test "each report is numbered once, with its own haul, and a shared label leaves its dots clear" (
  stops: Stops,
  is_phone: Bool,
) {
  enlargement = if is_phone { on_phone } else { on_laptop }
  legs = along_row(
    stops.map(
      ((step, is_empty)) => (
        48.0 + F64(step) / 10.0,
        some(if is_empty { Haul.empty } else { Haul.tide(10) }),
      )
    )
  )
  laid_out = lay_out([legs], enlargement, [])
  for index, dot in dot_rooms(legs, enlargement) {
    [own] = laid_out.filter(label => label.first <= index + 1 <= label.last)
      else panic("it hasn't one label")
    expect own.haul == legs[index].haul
    for label in laid_out {
      if own.is_shared() or label.is_shared() { expect not room_of(label, enlargement).meets(dot) }
    }
  }

  for label in laid_out {
    expect laid_out.count(other => room_of(other, enlargement).meets(room_of(label, enlargement)))
      == 1
  }
}
