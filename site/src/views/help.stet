// How to play.
import widgets/dialog
import widgets/shortcuts
import ../keys

pub view Help(on.close) {
  <dialog.Dialog aria-label="How to play" on.close={on.close()}>
    <h2 tabindex="-1" autofocus>"Eight coves, five floats"</h2>
    <p>
      "Jellyfish keep clogging the power station's intake at the same stage of the tide. They all come from one cove, and as harbor biologist you have to say which."
    </p>
    <ol>
      <li>
        <strong>"Read the log. "</strong>
        "The swarm left home during tide 1, at the hour when its cove empties. The pink box shows when most of it arrived."
      </li>
      <li>
        <strong>"Drop a float. "</strong>
        "It rides the same currents as the jellyfish, but reports only at each high water. Every tide is like the last, so each float starts its own count at tide 1."
      </li>
      <li>
        <strong>"Time its arrival. "</strong>
        "From a cove's mark, at that cove's hour, a float lands in the pink box only if the cove is the nursery."
      </li>
      <li>
        <strong>"Think about the coves it passed. "</strong>
        "If it came too late, try one further along its route. If it came too early, look upstream. Reports that circle mean an eddy, and where they crowd they share a label, such as 2–10."
      </li>
      <li>
        <strong>"Name the nursery. "</strong>
        "The right cove earns one star, two if you have a float to spare, and three if you have three."
      </li>
      <li>
        <strong>"Try your spare floats. "</strong>
        "Once night has fallen you can drop any that are left, and watch them ride with the swarm. That costs no stars."
      </li>
    </ol>
    <h3>"Net surveys"</h3>
    <p>
      "That's a cove survey. Until your first drop you can switch to a net survey, and follow the swarm's trail from open water. The first drop fixes the kind."
    </p>
    <ul>
      <li>
        <strong>"The coves are closed. "</strong>
        "No float goes in within eight cells of a mark, where the water is hatched. Choose a cove only to name it or rule it out."
      </li>
      <li>
        <strong>"The hour sets the reports. "</strong>
        "A float reports six hours after its drop, and then every twelve. A drop at hour 0 shows the ebb, one at hour 6 the flood, and the pair a reversing channel."
      </li>
      <li>
        <strong>"Each report has a haul. "</strong>
        "That's the first tide in which any of the swarm came within three cells of the spot, whenever the float was there. Lower hauls lead towards the nursery."
      </li>
      <li>
        <strong>"Read the flags. "</strong>
        "A report's number is in a ring, and its haul is on the flag beside it: T and the tide, or a dash for an empty net. The lowest so far is gold. A crowded ring moves aside, on a line from its spot, until you zoom in."
      </li>
      <li>
        <strong>"Stars are doubled. "</strong>
        "The right cove earns two, four with a float to spare, and six with three. An answer with no drop counts as a cove survey's."
      </li>
    </ul>
    <details>
      <summary>"Keys for the chart"</summary>
      <shortcuts.Sheet commands={keys.commands}/>
    </details>
    <footer><button class="primary" on.click={on.close()}>"To the chart"</button></footer>
  </dialog.Dialog>
}
