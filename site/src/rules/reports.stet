// The little that a float tells the player: where it is once a tide, and how it ended up.
import ./bay { Bay }
import ./chart { Chart, Point, Spot }
import ./drift { Release, Track }
import ./haul { Haul }
import ./kind { Kind }
import ./routes
import ./tide { TideTime, ticks_per_tide }

// When a float's report with this number is due. That's at high water in a cove survey, and in a
// net survey it's six hours after the drop, and then every twelve.
spec fn due_tick(drop: Release, kind: Kind, number: Int) -> Int {
  if kind == :net { 6 * (drop.hour + 6 + 12 * (number - 1)) } else { 72 * number }
}

pub fn first_report_tick(drop: Release, kind: Kind) -> Size {
  claim result == due_tick(drop, kind, 1)

  match kind {
    :cove => ticks_per_tide
    :net => drop.tick() + ticks_per_tide / 2
  }
}

// A float makes each report that it lasts to, and each is where it really was.
pub fn reports(track: Track, kind: Kind) -> List<Spot> {
  claim every number: Int {
    if number >= 1 {
      (number <= result.size) == (due_tick(track.release, kind, number) <= track.end_tick())
    }
  }

  claim every i in 0..result.size {
    result[i] == track.path[due_tick(track.release, kind, i + 1) - 6 * track.release.hour]
  }

  first = first_report_tick(track.release, kind)
  List.filled_by((track.end_tick() + ticks_per_tide - first) / ticks_per_tide, index => {
    track.path[first + ticks_per_tide * index - track.release.tick()]
  })
}

// A line on the chart that's learned of at `end_tick`. It ends at the report with that `number`, or
// else at the intake. Its `route` is only a short way through the water, and not the way that the
// float went. Only a net survey's report has a `haul`.
pub data Leg { route: List<Point>, end_tick: Int, number: Int?, haul: Haul? }

pub fn Leg.end(self) -> Point { @route[@route.size - 1] }

spec fn Leg.joins(self, from: Spot, to: Spot) -> Bool {
  @route.size >= 2
    and identical(@route[0], from.point())
    and identical(@route[@route.size - 1], to.point())
}

// Where a float was last heard of, after this many reports.
spec fn last_heard(track: Track, kind: Kind, count: Int) -> Spot {
  require 0 <= count <= reports(track, kind).size

  if count == 0 { track.release.spot } else { reports(track, kind)[count - 1] }
}

// `legs` is private, so the page gets a report or a haul only by asking what has been `heard`.
pub type Voyage { pub readonly track: Track, pub readonly kind: Kind, legs: List<Leg> }
  // There's a leg to each report, which is learned of when that is due.
  claim @legs.size == reports(@track, @kind).size + (if @track.fate == :caught { 1 } else { 0 })
  claim every i in 0..reports(@track, @kind).size {
    @legs[i].number == i + 1
      and @legs[i].end_tick == due_tick(@track.release, @kind, i + 1)
      and @legs[i].joins(last_heard(@track, @kind, i), reports(@track, @kind)[i])
  }
  // A float that's caught has one more, which is learned of as it arrives.
  claim if @track.fate == :caught {
    leg = @legs[@legs.size - 1]
    leg.number is none
      and leg.haul is none
      and leg.end_tick == @track.end_tick()
      and leg.joins(last_heard(@track, @kind, @legs.size - 1), @track.end())
  }

pub fn Voyage.of(drop: Release, kind: Kind, bay: Bay) -> Voyage? {
  claim (result is none) == (bay.float_track(drop) is none)
  claim if result is some(voyage) {
    bay.float_track(drop) == voyage.track and voyage.kind == kind
  }

  // A leg is made from its two ends and the chart, so it can't give away the track between them.
  claim if result is some(voyage) {
    every i in 0..voyage.legs.size {
      to = reports(voyage.track, kind).get(i) else voyage.track.end()
      guess = routes.between(last_heard(voyage.track, kind, i), to, bay.waters.chart)
      identical(voyage.legs[i].route, guess)
    }
  }

  // Each report of a net survey has the haul of the bay's own swarm, at the spot that it reports.
  claim if result is some(voyage) {
    every i, spot in reports(voyage.track, kind) {
      voyage.legs[i].haul == (if kind == :net { some(Haul.at(spot, bay.swarm)) } else { none })
    }
  }

  track = try bay.float_track(drop)
  Voyage { legs: legs(track, kind, bay.waters.chart, bay.swarm), track, kind }
}

fn legs(track: Track, kind: Kind, coast: Chart, swarm: [Track]) -> List<Leg> {
  var found = List<Leg>(), from = track.release.spot
  for index, to in reports(track, kind) {
    route = routes.between(from, to, coast)
    end_tick = first_report_tick(track.release, kind) + index * ticks_per_tide
    haul = if kind == :net { some(Haul.at(to, swarm)) } else { none }
    found.push(Leg { route, end_tick, number: index + 1, haul })
    from = to
  }

  if track.fate == :caught {
    route = routes.between(from, track.end(), coast)
    found.push(Leg { route, end_tick: track.end_tick(), number: none, haul: none })
  }

  found
}

// The legs that have been learned of by some tick.
pub fn Voyage.heard(self, tick: Size) -> List<Leg> {
  claim identical(result, @legs.filter(leg => leg.end_tick <= tick))

  // No report comes before it is due, and no arrival before it happens.
  claim every leg in result {
    if leg.number is some(number) {
      due_tick(@track.release, @kind, number) <= tick
    } else {
      @track.end_tick() <= tick
    }
  }

  @legs.filter(leg => leg.end_tick <= tick)
}

pub type News = drifting(tide: Int) | arrived(TideTime) | lost(tide: Int) | battery_flat

// What's known of a float by some tick.
pub fn news(track: Track, tick: Size) -> News {
  spec is_over = tick >= track.end_tick()
  claim match result {
    :drifting(number) => not is_over and number == tick / 72 + 1
    :arrived(time) => is_over and track.arrival() == time
    :lost(number) => is_over and track.fate == :out_to_sea and number == track.end_tick() / 72 + 1
    :battery_flat => is_over and track.fate == :adrift
  }

  if tick < track.end_tick() { return :drifting(tide.time_at(tick).tide) }

  end = tide.time_at(track.end_tick())
  match track.fate {
    :caught => :arrived(end)
    :out_to_sea => :lost(end.tide)
    :adrift => :battery_flat
  }
}
