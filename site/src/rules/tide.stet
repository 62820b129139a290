// The bay's clock. It starts at a high water, and counts in ticks of ten minutes.
import math { tau }

pub const ticks_per_hour = 6
pub const hours_per_tide = 12
pub const ticks_per_tide = ticks_per_hour * hours_per_tide

// The intake's log covers this many tides, and a float's battery lasts as long.
pub const tide_count = 10
pub const last_tick = tide_count * ticks_per_tide

// Hours since high water, so hour 6 is low water.
pub type Hour = Int where 0 <= it < hours_per_tide

// Tides are numbered from 1, as the player sees them.
pub data TideTime { tide: Int, hour: Hour }

pub fn time_at(tick: Size) -> TideTime {
  claim (result.tide - 1) * 12 + result.hour == tick / 6

  TideTime { tide: tick / ticks_per_tide + 1, hour: tick % ticks_per_tide / ticks_per_hour }
}

pub table stage_name(hour: Hour) -> Str {
  0     => "high water"
  1..=2 => "early ebb"
  3     => "mid ebb"
  4..=5 => "late ebb"
  6     => "low water"
  7..=8 => "early flood"
  9     => "mid flood"
  else  => "late flood"
}

// The height of the water, from 1 at high water to -1 at low water.
pub fn level(tick: F64) -> F64 { angle(tick).cos() }

// The strength of the tidal stream, from 1 at mid ebb to -1 at mid flood.
pub fn ebb(tick: F64) -> F64 { angle(tick).sin() }

fn angle(tick: F64) -> F64 { tau * tick / F64(ticks_per_tide) }

expect time_at(0) == TideTime { tide: 1, hour: 0 }
expect time_at(71) == TideTime { tide: 1, hour: 11 }
expect time_at(72 + 18) == TideTime { tide: 2, hour: 3 }
expect level(0.0) == 1.0 and level(36.0) == -1.0
expect ebb(18.0) == 1.0 and ebb(54.0) == -1.0
