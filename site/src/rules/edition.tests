import ../making/puzzle
import ./bay { Cove }
import ./drift { Waters }
import ./fixtures { river }

// The first two reach the intake, at different times, and the rest miss it.
fn coves() -> List<Cove> {
  marks = [Spot { x: 20_000, y: 30_000 }, Spot { x: 50_000, y: 30_000 }]
    + List.filled(6, Spot { x: 90_000, y: 10_000 })
  marks.map(mark => Cove { name: "Cove", mark, hour: 0 })
}

fn stamp_of(waters: Waters, sites: [Cove], nursery: Size) -> Text {
  Edition.of(Bay.keep(waters, sites, nursery) else panic("the bay was refused")).stamp
}

test "a bay has another stamp if its land, intake, currents, marks, hours or nursery differ" {
  var waters = river(18.0), sites = coves(), nursery = 0
  match each(0..6) {
    0 => waters.chart.is_wet[60 * 96 + 5] = false
    1 => waters.intake.y += 1
    2 => waters.currents = river(18.1).currents
    3 => sites[7].mark.x += 1
    4 => sites[7].hour = 1
    else => nursery = 1
  }

  expect stamp_of(waters, sites, nursery) != stamp_of(river(18.0), coves(), 0)
}

test "renaming a cove doesn't make another bay" {
  var renamed = coves()
  renamed[0].name = "Auk Hole"
  expect stamp_of(river(18.0), renamed, 0) == stamp_of(river(18.0), coves(), 0)
}

// If this fails, players' surveys will start afresh, whether or not their bays have changed.
test "a bay has the stamp that's in players' saves" {
  set_time_limit(120s)
  (number, stamp) = each((1, "87b784042ad7b554"), (2, "e00401f76deb67e4"))
  expect Edition.of(puzzle.find(number).bay).stamp == stamp
}
