// The controls under the chart, for choosing an hour and dropping a float.
import icons { Icon }
import ../aiming
import ../game
import ../rules/bay { Bay }
import ../rules/survey { Refusal }
import ../rules/tide { hours_per_tide, ticks_per_hour }
import ../wording
import ./slider { Slider }

pub view Deck(bay: Bay) {
  chosen = aiming.cove.map(index => bay.coves[index])
  drop = aiming.aim.map(aim => aim.drop_at(aiming.hour))

  <section class="panel deck" aria-label="Drop a float">
    <p class="advice" role="status">
      if aiming.is_aim_stale {
        {Refusal.other_kind.message}
      } else {
        {wording.advice(game.notes, game.shown_kind, drop, chosen, bay)}
      }
    </p>
    <HourDial/>
    <div class="drop">
      <button
        class="primary"
        disabled={drop is none or game.notes.floats_left == 0}
        on.click={aiming.drop_float()}
      >
        <Icon name={icons.life_buoy}/>"Drop float"
      </button>
      <small class="stock">"{game.notes.floats_left.with_noun("float", "floats")} left"</small>
    </div>
  </section>
}

// The slider lies unseen over a row of bars, which show the height of the water at each hour.
view HourDial() {
  <div class="dial">
    <span class="chosen-hour">
      "Drop at " <strong>"hour {aiming.hour}"</strong> ", {tide.stage_name(aiming.hour)}"
    </span>
    <svg viewBox="0 0 240 50" aria-hidden="true">
      for hour in 0..hours_per_tide {
        top = water_line(F64(hour * ticks_per_hour))
        <rect
          class.chosen={hour == aiming.hour}
          x={hour * 20 + 1}
          y={top}
          width="18"
          height={50.0 - top}
          rx="3"
        />
        <text class.chosen={hour == aiming.hour} x={hour * 20 + 10} y="45">"{hour}"</text>
      }
    </svg>
    <Slider
      class="hours"
      aria-label="Hour of the drop"
      min="0"
      max={hours_per_tide - 1}
      position={aiming.hour}
      on.slide={aiming.set_hour(value)}
    />
  </div>
}

fn water_line(tick: F64) -> F64 { 19.0 - 15.0 * tide.level(tick) }
