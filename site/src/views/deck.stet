// The controls under the chart, for choosing an hour and dropping a float.
import icons { Icon }
import ../game
import ../launch
import ../rules/bay { Bay }
import ../rules/survey { Refusal }
import ../wording
import ../rules/tide { hours_per_tide, ticks_per_hour }
import ./slider { Slider }

pub view Deck(bay: Bay) {
  chosen = launch.cove.map(index => bay.coves[index])

  <section class="panel deck" aria-label="Drop a float">
    <p class="advice" role="status">
      if launch.is_aim_stale {
        {Refusal.other_kind.message}
      } else {
        {wording.advice(game.notes, game.shown_kind, launch.planned, chosen, bay)}
      }
    </p>
    <HourDial/>
    <div class="drop">
      <button
        class="primary"
        disabled={launch.planned is none or game.notes.floats_left == 0}
        on.click={launch.drop_float()}
      >
        <Icon name={icons.life_buoy}/>"Drop float"
      </button>
      <small class="stock">"{game.notes.floats_left.with_noun("float", "floats")} left"</small>
    </div>
  </section>
}

// The slider lies unseen over a row of bars, which show the height of the water at each hour.
view HourDial() {
  <div class="dial">
    <span class="chosen-hour">
      "Drop at " <strong>"hour {launch.hour}"</strong> ", {tide.stage_name(launch.hour)}"
    </span>
    <svg viewBox="0 0 240 50" aria-hidden="true">
      for hour in 0..hours_per_tide {
        top = water_line(F64(hour * ticks_per_hour))
        <rect
          class.chosen={hour == launch.hour}
          x={hour * 20 + 1}
          y={top}
          width="18"
          height={50.0 - top}
          rx="3"
        />
        <text class.chosen={hour == launch.hour} x={hour * 20 + 10} y="45">"{hour}"</text>
      }
    </svg>
    <Slider
      class="hours"
      aria-label="Hour of the drop"
      min="0"
      max={hours_per_tide - 1}
      position={launch.hour}
      on.slide={launch.set_hour(value)}
    />
  </div>
}

fn water_line(tick: F64) -> F64 { 19.0 - 15.0 * tide.level(tick) }
