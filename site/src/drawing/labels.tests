import ../rules/chart { Spot }

fn report_at(point: Point, haul: Haul?) -> Leg {
  Leg { route: [point, point], end_tick: 72, number: 1, haul }
}

test "a label stays on its report unless that's taken, and the lowest haul has first choice" {
  (shared, apart) = (vec2(40.0, 30.0), vec2(70.0, 30.0))
  legs: List<Leg> = [
    report_at(shared, :empty),
    report_at(shared, :tide(9)),
    report_at(shared, :tide(2)),
    report_at(apart, :empty),
  ]
  unmoved = lay_out([legs], 1.0, []).filter(label => label.place == label.report)
  expect unmoved.map(label => (label.haul, label.place))
    == [(some(Haul.tide(2)), shared), (some(Haul.empty), apart)]
}

test "an arrival has no label" {
  expect lay_out([[Leg { ..report_at(vec2(9.0, 9.0), none), number: none }]], 1.0, []).is_empty()
}

test "on a phone, a float's ten labels stay on the chart and apart, even from one spot" (
  spot: Spot,
  haul: Haul?,
) {
  laid_out = lay_out([List.filled(10, report_at(spot.point(), haul))], 2.8, [])
  rooms = laid_out.map(label => room_for(label.place, haul, 2.8 / cell_pixels))
  expect rooms.size == 10
  for room in rooms {
    expect room.is_on_chart() and rooms.count(other => other.meets(room)) == 1
  }
}
