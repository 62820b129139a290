// The playing of the swarm's journey, once a cove has been named.
import ./frames
import ./game
import ./rules/tide { TideTime, last_tick, ticks_per_tide }

const ticks_per_second = 24.0

// Only stragglers are left after the clog, so time goes this much faster.
const hurry = 3.0

pub live has_fallen = game.current is not none and game.notes.answer is not none

pub var tick = 0.0
pub var is_playing = true

// How many replays have asked for the whole chart to be brought into view.
pub var full_view_replays = 0

// The cove whose trial release is shown beside the swarm. At first it's the one that was named.
var picked: Size? = none
pub live compared: Size? = if @picked is none { game.notes.answer } else { @picked }

pub live whole_tick: Size = @tick.to_int_clamped(0, last_tick)

// The last tick belongs to the hour that it ends.
pub live time: TideTime = tide.time_at(min(@whole_tick, last_tick - 1))

task reset_for_new_chart {
  restart on game.bay_number

  @picked = none
  play_from_start()
}

fn play_from_start() { (@tick, @is_playing) = (0.0, true) }

pub fn toggle_playing() {
  if @whole_tick == last_tick { @tick = 0.0 }
  @is_playing = not @is_playing
}

pub fn skip_to(chosen: Size) {
  @tick = F64(min(chosen, last_tick))
  @is_playing = false
}

// The chart stays zoomed as it is.
pub fn replay_with_trial(cove: Size) {
  @picked = cove
  play_from_start()
}

// The same trial is shown as before.
pub fn replay_in_full_view() {
  @full_view_replays += 1
  play_from_start()
}

task play {
  run while @has_fallen and @is_playing

  clog_end = F64((game.current else return).bay.log.clog.last_tide() * ticks_per_tide)
  await frames.repeat_while(
    () => @tick < F64(last_tick),
    gap => {
      speed = if @tick < clog_end { ticks_per_second } else { ticks_per_second * hurry }
      @tick = min(@tick + gap.ticks_at(speed), F64(last_tick))
    },
  )

  @is_playing = false
}
