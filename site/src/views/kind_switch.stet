// The choice between a cove survey and a net survey.
import ../aiming
import ../game
import ../rules/kind { Kind }

pub view KindSwitch() {
  is_fixed = game.notes.fixed_kind() is not none

  <section class="kinds">
    <div class="segmented" role="group" aria-label="Kind of survey">
      for choice in Kind.all {
        <button
          aria-pressed={choice == game.shown_kind}
          disabled={is_fixed}
          on.click={aiming.switch_to(choice)}
        >
          {choice.title}
        </button>
      }
    </div>
    <small class="muted">
      if is_fixed { "Fixed by your first drop" } else { "Switch until your first drop" }
    </small>
  </section>
}
