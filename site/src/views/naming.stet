// Crossing coves off, and naming one as the nursery.
import widgets/dialog
import ../aiming
import ../game
import ../rules/bay { Bay }

pub view Naming(bay: Bay) {
  fn name(index: Size) {
    question = "Name {bay.coves[index].name} as the nursery?"
    detail = "You get one answer. Then night falls, and the swarm shows where it really starts."
    if await dialog.confirm(question, detail: detail, accept: "Name it", decline: "Not yet") {
      game.name_nursery(index)
    }
  }

  <section class="panel">
    if aiming.cove is some(index) {
      <h2>"Is it {bay.coves[index].name}?"</h2>
      <div class="row">
        <button class="name" on.click={await name(index)}>"This is the nursery"</button>
        <button on.click={game.toggle_ruled_out(index)}>
          if game.notes.is_ruled_out(index) { "Put it back" } else { "Rule it out" }
        </button>
      </div>
    } else {
      <h2>"Name the nursery"</h2>
      <p class="muted">"Choose a cove on the chart when you're ready. Spare floats earn stars."</p>
    }
  </section>
}
