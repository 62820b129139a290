import vectors { vec2 }
import ./chart { cell_count, columns }
import ./currents { Flow }
import ./fixtures { release_at, river }

test "something upstream of the intake is caught, and its arrival is timed" {
  // It has 20 cells to go, which is 200 ticks, and it starts at tick 12.
  track = river(7.2).drift(release_at(40_000, 30_000, hour: 2))
  expect track.fate == :caught and track.end_tick() == 212
  expect track.arrival() == TideTime { tide: 3, hour: 11 }
}

test "something that misses the intake goes out to sea" {
  track = river(7.2).drift(release_at(40_000, 32_501))
  expect track.fate == :out_to_sea and track.arrival() is none
  expect track.end() == Spot { x: 95_000, y: 32_501 }
}

test "something in still water is adrift when time runs out" {
  track = river(0.0).drift(release_at(40_000, 30_000, hour: 11))
  expect track.fate == :adrift and track.end_tick() == 720 and track.arrival() is none
}

test "a reversing channel carries things out on the ebb and back on the flood" {
  var waters = river(0.0)
  waters.currents.mid_ebb = Flow.uniform(31.4, 0.0)
  from_high_water = waters.drift(release_at(30_000, 10_000))
  expect (from_high_water.path[36].x - 40_000).abs() < 20
  expect from_high_water.path[72].x == 30_000

  from_low_water = waters.drift(release_at(30_000, 10_000, hour: 6))
  expect (from_low_water.path[36].x - 20_000).abs() < 20
}

test "an eddy keeps what it holds, turn after turn" {
  var waters = river(0.0)
  for cell in 0..cell_count {
    offset = chart.middle_of(cell) - vec2(30.0, 30.0)
    waters.currents.steady.east[cell] = -6.0 * offset.y
    waters.currents.steady.south[cell] = 6.0 * offset.x
  }

  // Sideways speed changes in steps from cell to cell, so an orbit wobbles by part of a cell.
  for spot in waters.drift(release_at(35_000, 30_000)).path {
    expect 4.75 < (spot.point() - vec2(30.0, 30.0)).length() < 5.01
  }
}

test "no current is strong enough to cross a wall" {
  var waters = river(each(7.2, 1e9))
  waters.chart = Chart { is_wet: List.filled_by(cell_count, cell => cell % columns != 45) }
  track = waters.drift(release_at(40_000, 30_000))
  expect track.fate == :adrift and 44_000 <= track.end().x < 45_000
}

test "a track is drawn between its spots, and waits at each end" {
  track = river(36.0).drift(release_at(50_000, 30_000, hour: 1))
  expect track.point_at(0.0) == vec2(50.0, 30.0)
  expect track.point_at(7.5) == vec2(50.75, 30.0)
  expect track.point_at(500.0) == vec2(60.0, 30.0)
}
