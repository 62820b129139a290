// The player's own logbook, with a line for each float.
import ../drawing/plot { float_colors }
import ../float_clock
import ../game
import ../rules/bay { Bay }
import ../rules/haul { Haul }
import ../rules/survey { float_count }
import ../wording

// The float whose line has the pointer or the focus. The others fade on the chart meanwhile.
pub var singled_out: Size? = none

pub fn opacity(index: Size) -> F64 {
  if (@singled_out else index) == index { 1.0 } else { 0.2 }
}

task show_all {
  restart on game.bay_number

  @singled_out = none
}

pub view FloatList(bay: Bay) {
  <section class="panel">
    <h2>"Your floats"</h2>
    <ol class="floats">
      for index, news in float_clock.news key index {
        <li
          tabindex="0"
          on.pointerenter={@singled_out = index}
          on.pointerleave={@singled_out = none}
          on.focus={@singled_out = index}
          on.blur={@singled_out = none}
        >
          <Buoy index={index}/>
          <div>
            if news is some(heard) {
              <span class="from">{wording.drop_text(game.notes.drops[index], bay.coves)}</span>
              <small class="news">{wording.news_text(heard)}</small>
              if not float_clock.hauls[index].is_empty() {
                <Hauls hauls={float_clock.hauls[index]}/>
              }
            } else {
              <span class="from">"Aground"</span>
              <small class="news">"This bay has changed since the drop"</small>
            }
          </div>
          if news is some(:arrived(time)) {
            <span class="timing" class.fits={bay.log.clog.covers(time)}>
              {wording.timing(time, bay.log.clog)}
            </span>
          }
        </li>
      }
    </ol>
    if game.notes.floats_left > 0 {
      <p class="spares">
        for index in game.notes.drops.size..float_count { <Buoy index={index}/> }
        <small>"on deck"</small>
      </p>
    }
  </section>
}

view Hauls(hauls: [Haul]) {
  <small class="hauls">
    for index, haul in hauls key index {
      if index == 0 { "Hauls: " } else { ", " }
      <span>{wording.haul_text(haul)}</span>
    }
  </small>
}

view Buoy(index: Size) {
  <span class="buoy" style.background-color={float_colors[index]}>"{index + 1}"</span>
}
