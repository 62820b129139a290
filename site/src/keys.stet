// The keys that work while the chart has the focus.
import vectors { vec2 }
import widgets/shortcuts { Command }
import ./aiming
import ./rules/chart { Point }
import ./rules/tide { hours_per_tide }
import ./views/viewport

pub type Order = west | east | north | south | earlier | later | drop

pub const commands: List<Command<Order>> = [
  Command { id: :west, label: "Aim west", keys: "left" },
  Command { id: :east, label: "Aim east", keys: "right" },
  Command { id: :north, label: "Aim north", keys: "up" },
  Command { id: :south, label: "Aim south", keys: "down" },
  Command { id: :earlier, label: "An hour earlier", keys: "[" },
  Command { id: :later, label: "An hour later", keys: "]" },
  Command { id: :drop, label: "Drop the float", keys: "enter" },
]

var listener = shortcuts.Listener()

// Carries out the key's order, if it has one.
pub fn press(event: KeyEvent) {
  order = @listener.press(event, commands) else return

  // The frame round the chart would otherwise pan with the same arrows.
  event.stop_propagation()
  match order {
    :west => nudge(vec2(-1.0, 0.0))
    :east => nudge(vec2(1.0, 0.0))
    :north => nudge(vec2(0.0, -1.0))
    :south => nudge(vec2(0.0, 1.0))
    :earlier => aiming.set_hour((aiming.hour - 1).floor_mod(hours_per_tide))
    :later => aiming.set_hour((aiming.hour + 1) % hours_per_tide)
    :drop => aiming.drop_float()
  }
}

fn nudge(heading: Point) {
  aiming.nudge(heading)
  viewport.show_aim()
}
