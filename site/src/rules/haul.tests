import ../making/puzzle
import ./fixtures { release_at, river }
import ./tide { Hour }

// It moves a tenth of a cell each tick, and passes the intake by.
fn jellyfish_from(x: Int, hour: Hour = 0) -> Track {
  river(7.2).drift(release_at(x, 10_000, hour: hour))
}

fn haul_at(x: Int, y: Int, swarm: [Track]) -> Haul { Haul.at(Spot { x, y }, swarm) }

test "a net reaches exactly three cells, in a straight line" {
  swarm = [jellyfish_from(10_000)]
  expect haul_at(20_000, 13_000, swarm) == :tide(2) and haul_at(20_000, 13_001, swarm) == :empty
  expect haul_at(8200, 7600, swarm) == :tide(1) and haul_at(8199, 7600, swarm) == :empty
}

test "a haul's tide is counted from high water, and not from when the swarm set out" {
  swarm = [jellyfish_from(10_000, hour: 5)]
  expect haul_at(17_100, 10_000, swarm) == :tide(1) and haul_at(17_200, 10_000, swarm) == :tide(2)
}

test "a haul is of the earliest jellyfish, wherever it is in the swarm" {
  swarm = [10_000, 30_000, 20_000].map(x => jellyfish_from(x))
  expect haul_at(45_000, 10_000, swarm) == :tide(2) and haul_at(45_000, 10_000, []) == :empty
}

test "the step that ends tide 10 is in no haul" {
  swarm = [jellyfish_from(10_000)]
  expect swarm[0].end().x == 82_000
  expect haul_at(84_900, 10_000, swarm) == :tide(10) and haul_at(85_000, 10_000, swarm) == :empty
}

test "the lowest haul is never an empty net" {
  expect lowest([:empty, :tide(9), :tide(2), :tide(10)]) == some(:tide(2))
  expect lowest([:empty]) is none and lowest([]) is none
}

// Goes by the log's clock and by the points that the night draws.
fn slow_haul(spot: Spot, swarm: [Track]) -> Haul {
  for tick in 0..720 {
    for jellyfish in swarm {
      is_out = jellyfish.release.tick() <= tick <= jellyfish.end_tick()
      if is_out and (jellyfish.point_at(F64(tick)) - spot.point()).length() < 3.000_000_001 {
        return :tide(tide.time_at(tick).tide)
      }
    }
  }

  :empty
}

test "all over a real bay, the hauls are those of the swarm that's drawn at night" {
  set_time_limit(120s)
  swarm = puzzle.find(7).bay.swarm
  var seen = Set<Haul>()
  for x in 4000..96_000 by 6000 {
    for y in 4000..64_000 by 6000 {
      expect haul_at(x, y, swarm) == slow_haul(Spot { x, y }, swarm)
      seen.add(haul_at(x, y, swarm))
    }
  }

  expect seen.size >= 6
}
