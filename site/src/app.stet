// A game in which the player drops floats into a tidal bay, to find where its jellyfish come from.
import browser
import widgets/dialog
import widgets/toasts
import widgets/tooltips
import ./aiming
import ./double_press
import ./float_clock
import ./game
import ./keys
import ./making/puzzle { Puzzle }
import ./night
import ./rules/career { Career }
import ./rules/currents { Flow }
import ./rules/drift { Track }
import ./rules/haul { Haul }
import ./rules/reports { Voyage }
import ./rules/survey { Refusal }
import ./views/chart_table { ChartTable }
import ./views/deck { Deck }
import ./views/float_list { FloatList }
import ./views/kind_switch { KindSwitch }
import ./views/log_panel { LogPanel }
import ./views/masthead { Masthead }
import ./views/naming { Naming }
import ./views/player { Player }
import ./views/plot_layer
import ./views/verdict { Verdict }

// The currents are worked out only to make a bay, to carry a float and to paint the night. Only the
// night follows a track between its reports, and `paint_plot` waits for an answer to paint that.
claim never uses Flow.at except [puzzle.find, Voyage.of, plot_layer.paint_night]
claim never uses Track.point_at except [plot_layer.paint_night]
claim never uses plot_layer.paint_night except [plot_layer.paint_plot]

// The swarm is netted only where a float reports.
claim never uses Haul.at except [Voyage.of]

// The one answer can't be taken back, so the player has to confirm it.
claim before Career.name_nursery(_, _, _, _) { dialog.confirm returned true }

// Only the drop itself spends a float, so aiming, naming and ruling out are free.
claim never uses Career.drop_float except [aiming.drop_float]

// Only dropping, ruling out, naming or a redrawing changes the save, and no other control does
// those.
claim never uses Storage.set except [game.change_save]

claim never uses game.change_save except [
  game.drop_float,
  game.toggle_ruled_out,
  game.name_nursery,
  game.redraw,
]

claim never uses aiming.drop_float except [Deck, keys.press]
claim never uses Career.toggle_ruled_out except [Naming]
claim never uses Career.name_nursery except [Naming]
claim never uses Career.redraw except [game.make_bay]

view Page() {
  <div class="office dark" on.mount={double_press.watch(element)}>
    <Masthead/>
    if game.is_save_unreadable {
      <p class="alert warning" role="alert">
        "Your saved surveys couldn't be read. If you play on, they'll be set aside."
      </p>
    }
    if game.is_other_bay {
      <p class="alert warning" role="alert">{Refusal.other_bay.message}</p>
    } else if game.current is some(puzzle) {
      if game.was_redrawn {
        <p class="alert" role="alert">
          "This chart has been redrawn since your survey, so it starts afresh. Any stars that you earned stay in your total."
        </p>
      }
      <Desk puzzle={puzzle}/>
    } else {
      <p class="loading" role="status">
        <span class="spinner"></span>"Sounding the bay, and trying its coves…"
      </p>
    }
    <dialog.ConfirmDialog/>
    <toasts.ToastList/>
    <tooltips.Tooltips/>
  </div>
}

view Desk(puzzle: Puzzle) {
  <main>
    <div class="table">
      <ChartTable puzzle={puzzle}/>
      if night.has_fallen { <Player bay={puzzle.bay}/> }
      if aiming.can_aim { <Deck bay={puzzle.bay}/> }
    </div>
    <aside>
      match game.notes.answer {
        some(answer) => <Verdict bay={puzzle.bay} answer={answer}/>
        none => {
          <KindSwitch/>
          <Naming bay={puzzle.bay}/>
        }
      }
      <LogPanel
        log={puzzle.bay.log}
        floats={float_clock.news}
        now={if night.has_fallen { night.time } else { none }}
      />
      <FloatList bay={puzzle.bay}/>
    </aside>
  </main>
}
