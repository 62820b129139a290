// The clock by which floats report, and what they've told so far.
import ./frames
import ./game
import ./rules/drift { Release }
import ./rules/haul { Haul }
import ./rules/reports { Leg, News }
import ./rules/tide { last_tick, ticks_per_tide }

const ticks_per_second = 110.0

// The clock runs a tide past the last report, so that its ripple has time to fade.
const all_heard = F64(last_tick + ticks_per_tide)

// How far the newest float has got. The earlier ones have told all that they will.
var newest_tick = all_heard

pub live news: List<News?> = List.filled_by(game.floats.size, index => {
  voyage = try game.floats[index]
  reports.news(voyage.track, tick_of(index).to_int_clamped(0, last_tick))
})

// What each float has reported so far. Every haul on the page comes from here.
pub live heard: List<List<Leg>> = List.filled_by(game.floats.size, index => {
  voyage = game.floats[index] else return []
  voyage.heard(tick_of(index).to_int_clamped(0, last_tick))
})

pub live hauls: List<List<Haul>> = @heard.map(legs => legs.filter_map(leg => leg.haul))

task reset_for_new_chart {
  restart on game.bay_number

  listen.stop()
  @newest_tick = all_heard
}

pub fn tick_of(index: Size) -> F64 {
  if index == game.floats.size - 1 { @newest_tick } else { all_heard }
}

// Runs the clock for the float that has just gone in.
pub action listen(drop: Release) {
  restart if running

  @newest_tick = F64(drop.tick())
  await frames.repeat_while(
    () => @newest_tick < all_heard,
    gap => @newest_tick += gap.ticks_at(ticks_per_second),
  )
}
