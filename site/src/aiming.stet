// Where and when the next float will go in, and dropping it there.
import widgets/toasts
import ./float_clock
import ./game
import ./night
import ./rules/chart { Point, Spot }
import ./rules/drift { Release }
import ./rules/kind { Kind }
import ./rules/routes
import ./rules/survey { Refusal }
import ./rules/tide { Hour }

// A click this near to a cove's mark is taken to mean the mark.
const snap_distance = 2200

const nudge_cells = 1.5

// Another tab may fix the other kind before the drop, so an aim remembers the one that it was made
// for.
pub data Aim { spot: Spot, kind: Kind }

pub fn Aim.drop_at(self, hour: Hour) -> Release { Release { spot: @spot, hour } }

// Once the last float has gone, the night is only for watching.
pub live can_aim = not night.has_fallen or game.notes.floats_left > 0

pub var aim: Aim? = none
pub live is_aim_stale = @aim is some(aim) and aim.kind != game.shown_kind

// It stays on the dial when the aim has gone.
pub var hour: Hour = 0

// The cove that was last chosen. It stays chosen after a drop, so that it can be named.
pub var cove: Size? = none

task reset_for_new_chart {
  restart on game.bay_number

  (@aim, @hour, @cove) = (none, 0, none)
}

// Choosing a cove to name it aims at its mark, which isn't a drop that the player means to make.
task put_aim_away {
  restart on night.has_fallen, @can_aim

  (@aim, @cove) = (none, none)
}

pub fn set_hour(chosen: Hour) { @hour = chosen }

fn set_aim(place: Spot?) {
  @aim = place.map(spot => Aim { spot, kind: game.shown_kind })
}

pub fn switch_to(choice: Kind) {
  if choice != game.shown_kind { @aim = none }
  game.choose_kind(choice)
}

// In a net survey the coves are closed, so choosing one aims nothing.
pub fn choose_cove(index: Size) {
  bay = (game.current else return).bay
  (@cove, @aim) = (index, none)
  if night.has_fallen { night.replay_with_trial(index) }
  if game.shown_kind == :net or not @can_aim { return }

  set_aim(bay.coves[index].mark)
  @hour = bay.coves[index].hour
}

pub fn aim_at(point: Point) {
  bay = (game.current else return).bay
  if not @can_aim { return }

  spot = Spot.near(point)
  if bay.coves.find_where(near => near.mark.is_within(snap_distance, spot)) is some(index) {
    choose_cove(index)
    if game.shown_kind == :net { toasts.show(Refusal.near_cove.message) }
    return
  }

  @cove = none
  set_aim(routes.nearest_water(spot, bay.waters.chart))
  if @aim is none { toasts.show(Refusal.on_land.message) }
}

// Moves the aim, unless that would put it ashore. With no aim, it starts at the intake.
pub fn nudge(heading: Point) {
  waters = (game.current else return).bay.waters
  from = @aim?.spot else waters.intake
  to = Spot.near(from.point() + heading * nudge_cells)
  if waters.chart.is_water(to) {
    set_aim(to)
    @cove = none
  }
}

// The aim is cleared, so that a double click can't spend a second float.
pub fn drop_float() {
  made = @aim else return
  drop = made.drop_at(@hour)
  game.drop_float(drop, made.kind) catch refusal {
    toasts.show(refusal.message)
    if refusal == :other_kind { @aim = none }
    return
  }

  @aim = none
  float_clock.listen(drop)
  if night.has_fallen { night.replay_in_full_view() }
}
