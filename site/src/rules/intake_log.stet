// The power station's record of when jellyfish hit its screens, and what it means to match that.
import ./drift { Track }
import ./tide { TideTime, hours_per_tide, tide_count }

pub const clog_tides = 3
pub const clog_hours = 3

// The same few hours of a few tides running.
pub data Clog { first_tide: Int, first_hour: Int }

pub fn Clog.last_tide(self) -> Int { @first_tide + clog_tides - 1 }
pub fn Clog.last_hour(self) -> Int { @first_hour + clog_hours - 1 }

pub fn Clog.covers(self, time: TideTime) -> Bool {
  claim result == (0 <= time.tide - @first_tide < 3 and 0 <= time.hour - @first_hour < 3)

  @first_tide <= time.tide <= @last_tide() and @first_hour <= time.hour <= @last_hour()
}

pub fn Clog.catches(self, track: Track) -> Bool {
  claim result == (track.fate == :caught and @covers(tide.time_at(track.end_tick())))

  track.arrival() is some(time) and @covers(time)
}

// All of it lies within the log's ten tides of twelve hours.
spec fn Clog.is_on_log(self) -> Bool { 1 <= @first_tide <= 8 and 0 <= @first_hour <= 9 }

spec fn Clog.share_of(self, arrivals: [TideTime]) -> Int { arrivals.count(time => @covers(time)) }

// `clog` is when the screens were busiest.
pub type IntakeLog { pub readonly arrivals: List<TideTime>, pub readonly clog: Clog }
  claim @clog.is_on_log()
  claim every other: Clog {
    if other.is_on_log() { other.share_of(@arrivals) <= @clog.share_of(@arrivals) }
  }

pub fn IntakeLog.of(swarm: [Track]) -> IntakeLog {
  claim result.arrivals == swarm.filter_map(track => track.arrival())

  arrivals = swarm.filter_map(track => track.arrival())
  IntakeLog { clog: busiest(arrivals), arrivals }
}

// Of several that are equally busy, this gives the earliest.
fn busiest(arrivals: [TideTime]) -> Clog {
  claim result.is_on_log()
  claim every other: Clog {
    if other.is_on_log() { other.share_of(arrivals) <= result.share_of(arrivals) }
  }

  var best = Clog { first_tide: 1, first_hour: 0 }, most = 0
  for first_tide in 1..=tide_count - clog_tides + 1 {
    invariant best.is_on_log() and most <= best.share_of(arrivals)

    for first_hour in 0..=hours_per_tide - clog_hours {
      // None of the clogs that have been tried is busier than the best.
      invariant best.is_on_log() and most <= best.share_of(arrivals)
      invariant every other: Clog {
        is_tried = (other.first_tide, other.first_hour) < (first_tide, first_hour)
        if other.is_on_log() and is_tried { other.share_of(arrivals) <= most }
      }

      clog = Clog { first_tide, first_hour }
      count = arrivals.count(time => clog.covers(time))
      if count > most { (best, most) = (clog, count) }
    }
  }

  best
}

// A trial release matches the log if more than half of it reaches the intake during the clog.
pub fn IntakeLog.matches(self, trial: [Track]) -> Bool {
  claim result == (trial.count(track => @clog.catches(track)) > trial.size / 2)

  // No cove is blamed unless its jellyfish really do reach the intake.
  claim if result {
    any track in trial { track.fate == :caught }
  }

  2 * trial.count(track => @clog.catches(track)) > trial.size
}

// How many jellyfish came in each hour that had any.
pub fn IntakeLog.tally(self) -> Map<TideTime, Int> {
  claim every time: TideTime {
    count = @arrivals.count(other => other == time)
    if count == 0 { not result.has(time) } else { result.get(time) == count }
  }

  var counts = Map<TideTime, Int>()
  for time in @arrivals { counts.get_or_insert(time, 0) += 1 }
  counts
}
