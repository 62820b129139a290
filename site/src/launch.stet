// Where and when the next float will go in, and the wait for its reports.
import widgets/toasts
import ./game
import ./night
import ./rules/chart { Point, Spot }
import ./rules/drift { Release }
import ./rules/haul { Haul }
import ./rules/kind { Kind }
import ./rules/reports { Leg, News }
import ./rules/routes
import ./rules/survey { Refusal }
import ./rules/tide { Hour, last_tick, ticks_per_tide }

// A click this near to a cove's mark is taken to mean the mark.
const snap_distance = 2200

const nudge_cells = 1.5
const ticks_per_second = 110.0

// The clock runs a tide past the last report, so that its ripple has time to fade.
const all_heard = F64(last_tick + ticks_per_tide)

// Another tab may fix the other kind before the drop, so an aim remembers the one that it was
// under.
data Aim { spot: Spot, kind: Kind }

// Once the last float has gone, the night is only for watching.
pub live can_aim = not night.has_fallen or game.notes.floats_left > 0

var aim: Aim? = none
pub live target: Spot? = @aim?.spot
pub live is_aim_stale = @aim is some(made) and made.kind != game.shown_kind

pub var hour: Hour = 0

// The cove that was last chosen. It stays chosen after a drop, so that it can be named.
pub var cove: Size? = none

// How far the newest float has got. The earlier ones have told all that they will.
var newest_tick = all_heard

pub live planned: Release? = @target.map(spot => Release { spot, hour: @hour })

pub live news: List<News?> = List.filled_by(game.floats.size, index => {
  voyage = try game.floats[index]
  reports.news(voyage.track, tick_of(index).to_int_clamped(0, last_tick))
})

// What each float has reported so far. Every haul on the page comes from here.
pub live heard: List<List<Leg>> = List.filled_by(game.floats.size, index => {
  voyage = game.floats[index] else return []
  voyage.heard(tick_of(index).to_int_clamped(0, last_tick))
})

pub live hauls: List<List<Haul>> = @heard.map(legs => legs.filter_map(leg => leg.haul))

task start_afresh {
  restart on game.bay_number

  listen.stop()
  (@aim, @hour, @cove, @newest_tick) = (none, 0, none, all_heard)
}

// Choosing a cove to name it aims at its mark, which isn't a drop that the player means to make.
task put_aim_away {
  restart on night.has_fallen, @can_aim

  (@aim, @cove) = (none, none)
}

pub fn tick_of(index: Size) -> F64 {
  if index == game.floats.size - 1 { @newest_tick } else { all_heard }
}

pub fn set_hour(chosen: Hour) { @hour = chosen }

fn set_target(place: Spot?) {
  @aim = place.map(spot => Aim { spot, kind: game.shown_kind })
}

pub fn switch_to(choice: Kind) {
  if choice != game.shown_kind { @aim = none }
  game.choose_kind(choice)
}

// In a net survey the coves are closed, so choosing one aims nothing.
pub fn choose_cove(index: Size) {
  puzzle = game.current else return
  (@cove, @aim) = (index, none)
  if night.has_fallen { night.compare_with(index) }
  if game.shown_kind == :net or not @can_aim { return }

  set_target(puzzle.bay.coves[index].mark)
  @hour = puzzle.bay.coves[index].hour
}

pub fn aim_at(point: Point) {
  puzzle = game.current else return
  if not @can_aim { return }

  spot = Spot.near(point)
  if puzzle.bay.coves.find_where(near => near.mark.is_within(snap_distance, spot)) is some(index) {
    choose_cove(index)
    if game.shown_kind == :net { toasts.show(Refusal.near_cove.message) }
    return
  }

  @cove = none
  set_target(routes.nearest_water(spot, puzzle.bay.waters.chart))
  if @target is none { toasts.show(Refusal.on_land.message) }
}

// Moves the target, unless that would put it ashore. With no target, it starts at the intake.
pub fn nudge(heading: Point) {
  waters = (game.current else return).bay.waters
  from = @target else waters.intake
  to = Spot.near(from.point() + heading * nudge_cells)
  if waters.chart.is_water(to) {
    set_target(to)
    @cove = none
  }
}

// The target is cleared, so that a double click can't spend a second float.
pub fn drop_float() {
  (drop, kind) = (@planned else return, @aim?.kind else return)
  game.drop_float(drop, kind) catch refusal {
    toasts.show(refusal.message)
    if refusal == :other_kind { @aim = none }
    return
  }

  @aim = none
  listen(drop)
  if night.has_fallen { night.begin_again() }
}

action listen(drop: Release) {
  restart if running

  @newest_tick = F64(drop.tick())
  var last_frame = await Window.next_frame()
  while @newest_tick < all_heard {
    now = await Window.next_frame()
    @newest_tick += ticks_per_second * min(now - last_frame, 250.0) / 1000.0
    last_frame = now
  }
}
