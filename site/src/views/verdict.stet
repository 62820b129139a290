// Whether the player was right, and the trial releases that bear it out.
import fields
import icons { Icon }
import extra/data_table
import widgets/dialog
import ../game
import ../rules/bay { Bay, trial_size }
import ../rules/survey
import ./masthead { BayLink }

pub view Verdict(bay: Bay, answer: Size) {
  var shows_trials = false

  stars = game.notes.stars(bay.nursery)
  most_stars = survey.most_stars(game.notes.kind)
  nursery = bay.coves[bay.nursery].name

  <section class="panel verdict">
    <header>
      <h2 tabindex="-1" autofocus>
        if answer == bay.nursery { "Yes, it's {nursery}!" } else { "It was {nursery}" }
      </h2>
      <span class="stars" role="img" aria-label="{stars} of {most_stars} stars">
        for star in 0..most_stars {
          <span class.won={star < stars}><Icon name={icons.star}/></span>
        }
      </span>
    </header>
    <p>
      if answer == bay.nursery {
        "You traced the swarm with {game.notes.spared().with_noun("float", "floats")} to spare."
      } else {
        "You named {bay.coves[answer].name}, where {bay.on_time(answer)} of {bay.trials[answer].size} trial jellyfish fit the log."
      }
    </p>
    if answer == bay.nursery and game.notes.kind == :net {
      <p class="why muted">
        "A net survey doubles the stars: two for the right cove, four with a float to spare, and six with three."
      </p>
    } else if answer == bay.nursery and game.notes.spared() == survey.float_count {
      <p class="why muted">"With no float dropped, this counts as a cove survey."</p>
    }
    <div class="row">
      <BayLink step={1} class="button primary">"Next bay"</BayLink>
      <button on.click={@shows_trials = true}>"See the trials"</button>
    </div>
    if @shows_trials { <Trials bay={bay} on.close={@shows_trials = false}/> }
  </section>
}

pub data TrialRow { cove: Text, caught: Int, on_time: Int }
pub TrialRow is fields.Fields

fn trial_rows(bay: Bay) -> List<TrialRow> {
  List.filled_by(bay.coves.size, index => {
    caught = bay.trials[index].count(track => track.fate == :caught)
    TrialRow { cove: bay.coves[index].name, caught, on_time: bay.on_time(index) }
  })
}

view Trials(bay: Bay, on.close) {
  live columns = [
    data_table.column("cove", "Cove"),
    data_table.column("caught", "Reached the intake"),
    data_table.column("on_time", "Fit the log"),
  ]
  live results = data_table.table(trial_rows(bay), row => row.cove, @columns)

  <dialog.Dialog aria-label="Trial releases" on.close={on.close()}>
    <h2 tabindex="-1" autofocus>"Trial releases"</h2>
    <p>
      "Each cove let {trial_size} jellyfish go. Only from the nursery did more than half arrive during the clog."
    </p>
    <data_table.Table table={@results} label="Trial releases"/>
    <footer><button on.click={on.close()}>"Close"</button></footer>
  </dialog.Dialog>
}
