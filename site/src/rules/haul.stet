// What a float's net brings up as it reports: the first tide in which the swarm passed that way.
import ./chart { Spot, cell_size }
import ./drift { Track }
import ./tide { last_tick, ticks_per_tide }

const net_reach = 3 * cell_size

pub type Haul = empty | tide(Int)

pub fn Haul.tide_number(self) -> Int? {
  if self is :tide(number) { number } else { none }
}

// The tide of a journey's step, numbered as on the log.
spec fn tide_of(jellyfish: Track, step: Int) -> Int { (6 * jellyfish.release.hour + step) / 72 + 1 }

// The step is in tides 1 to 10, and is within three cells of the spot.
spec fn is_netted(jellyfish: Track, step: Int, spot: Spot) -> Bool {
  require 0 <= step < jellyfish.path.size

  tide_of(jellyfish, step) <= 10 and jellyfish.path[step].is_within(3000, spot)
}

pub fn Haul.at(spot: Spot, swarm: [Track]) -> Haul {
  // Some jellyfish really did pass in that tide.
  claim if result is :tide(number) {
    any jellyfish in swarm {
      any step in 0..jellyfish.path.size {
        is_netted(jellyfish, step, spot) and tide_of(jellyfish, step) == number
      }
    }
  }

  // None passed in an earlier one, and the net isn't empty if any passed at all.
  claim every jellyfish in swarm {
    every step in 0..jellyfish.path.size {
      if is_netted(jellyfish, step, spot) {
        result is :tide(number) and number <= tide_of(jellyfish, step)
      }
    }
  }

  var earliest = last_tick
  for jellyfish in swarm {
    earliest = first_pass(jellyfish, spot, earliest) else earliest
  }

  if earliest < last_tick { :tide(earliest / ticks_per_tide + 1) } else { :empty }
}

// The first tick before `deadline` at which a jellyfish is within the net's reach.
fn first_pass(jellyfish: Track, spot: Spot, deadline: Int) -> Int? {
  start = jellyfish.release.tick()
  for step in 0..min(jellyfish.path.size, deadline - start) {
    if jellyfish.path[step].is_within(net_reach, spot) { return start + step }
  }

  none
}

// The haul that's nearest to the nursery in time, if any net had something in it.
pub fn lowest(hauls: [Haul]) -> Haul? {
  claim (result is none) == hauls.all(haul => haul == :empty)
  claim if result is some(best) {
    hauls.has(best) and best is :tide(least) and every haul in hauls {
      if haul is :tide(number) { least <= number }
    }
  }

  Haul.tide(try hauls.filter_map(haul => haul.tide_number()).min())
}
