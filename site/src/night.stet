// The playing of the swarm's journey, once a cove has been named.
import ./frames
import ./game
import ./rules/tide { TideTime, last_tick, ticks_per_tide }

const ticks_per_second = 24.0

// Only stragglers are left after the clog, so time goes this much faster.
const hurry = 3.0

pub live has_fallen = game.current is not none and game.notes.answer is not none

pub var tick = 0.0
pub var is_playing = true

// How many times a drop has begun the night again. Each brings the whole chart into view.
pub var restarts = 0

// The cove whose trial release is shown beside the swarm. At first it's the one that was named.
var picked: Size? = none
pub live compared: Size? = if @picked is none { game.notes.answer } else { @picked }

pub live whole_tick: Size = @tick.to_int_clamped(0, last_tick)

// The last tick belongs to the hour that it ends.
pub live time: TideTime = tide.time_at(min(@whole_tick, last_tick - 1))

task start_afresh {
  restart on game.bay_number

  (@tick, @is_playing, @picked) = (0.0, true, none)
}

pub fn toggle_playing() {
  if @whole_tick == last_tick { @tick = 0.0 }
  @is_playing = not @is_playing
}

pub fn skip_to(chosen: Size) {
  @tick = F64(min(chosen, last_tick))
  @is_playing = false
}

pub fn compare_with(cove: Size) {
  @picked = cove
  @tick = 0.0
  @is_playing = true
}

pub fn begin_again() { (@tick, @is_playing, @restarts) = (0.0, true, @restarts + 1) }

task play {
  run while @has_fallen and @is_playing

  clog_end = F64((game.current else return).bay.log.clog.last_tide() * ticks_per_tide)
  await frames.repeat_while(
    () => @tick < F64(last_tick),
    gap => {
      speed = if @tick < clog_end { ticks_per_second } else { ticks_per_second * hurry }
      @tick = min(@tick + gap.ticks_at(speed), F64(last_tick))
    },
  )

  @is_playing = false
}
