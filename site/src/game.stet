// The bay that's being played, and the player's survey of it.
import router
import storage
import worker
import ./making/puzzle { Puzzle }
import ./rules/career { BayNumber, Career }
import ./rules/drift { Release }
import ./rules/edition { Edition }
import ./rules/kind { Kind }
import ./rules/reports { Voyage }
import ./rules/survey { CoveIndex, Survey }

live saved = storage.slot("career", Career())

// The save as it was when the page opened.
var as_opened: Career = @saved.value

// Naming a cove doesn't move the player on.
pub live bay_number: BayNumber = requested_bay() else @as_opened.first_open_bay()
pub live stars = @saved.value.stars()
pub live is_save_unreadable = @saved.is_unreadable

// This is none while the bay is being made.
pub var current: Puzzle? = none
live current_edition: Edition? = @current.map(puzzle => Edition.of(puzzle.bay))

live saved_notes: Survey? = match @current_edition {
  some(edition) => @saved.value.notes_on(@bay_number, edition)
  none => none
}

pub live notes: Survey = @saved_notes else Survey()

// It carries over from chart to chart, and isn't saved until a drop is made.
var chosen_kind = Kind.cove
pub live shown_kind: Kind = @notes.fixed_kind() else @chosen_kind

// Since the page opened, another tab has saved a survey of some other bay under this number.
pub live is_other_bay = @current is not none and @saved_notes is none

// This chart's survey was started afresh as the chart opened.
pub var was_redrawn = false

pub live floats: List<Voyage?> = match @current {
  some(puzzle) => @notes.voyages(puzzle.bay)
  none => []
}

pub fn choose_kind(choice: Kind) { @chosen_kind = choice }

fn requested_bay() -> BayNumber? { BayNumber.of(try (try router.query("bay")).to_int()) }

task make_bay {
  restart on @bay_number

  (@current, @was_redrawn) = (none, false)
  number = @bay_number
  if requested_bay() is none { router.replace("?bay={number}") }

  // If the worker can't be loaded, it's better to pause the page than to have no bay.
  @current = (await worker.run(() => puzzle.find(number))) else puzzle.find(number)
  if @is_other_bay { @was_redrawn = redraw() }
}

// app.stet's claims make this the only way to write the save.
fn change_save<R: Owned, E>(make_change: pure fn(edit Career) -> R fails E) -> R fails E {
  @saved.change(make_change)
}

fn redraw() -> Bool {
  (number, edition, earlier) = (@bay_number, @current_edition else return false, @as_opened)
  change_save(it => it.redraw(number, edition, earlier))
}

pub fn drop_float(drop: Release, kind: Kind) {
  (number, waters) = (@bay_number, (@current else return).bay.waters)
  edition = @current_edition else return
  change_save(it => it.drop_float(number, edition, drop, kind, waters))
}

pub fn toggle_ruled_out(cove: CoveIndex) {
  (number, edition) = (@bay_number, @current_edition else return)
  change_save(it => it.toggle_ruled_out(number, edition, cove))
}

pub fn name_nursery(cove: CoveIndex) {
  (number, edition) = (@bay_number, @current_edition else return)
  change_save(it => it.name_nursery(number, edition, cove))
}
