// The bay that's being played, and the player's survey of it.
import router
import storage
import worker
import ./making/puzzle { Puzzle }
import ./rules/career { BayNumber, Career }
import ./rules/drift { Release }
import ./rules/reports { Voyage }
import ./rules/survey { CoveIndex, Survey }

live saved = storage.slot("career", Career())

// This is settled as the page opens, so that naming a cove doesn't move the player on.
var starting_bay: BayNumber = @saved.value.first_open_bay()

pub live bay_number: BayNumber = requested_bay() else @starting_bay
pub live notes: Survey = @saved.value.notes(@bay_number)
pub live stars = @saved.value.stars()
pub live is_save_unreadable = @saved.is_unreadable

// This is none while the bay is being made.
pub var current: Puzzle? = none

// There's one for each drop. It's none if the bay has changed since, and that spot is now land.
pub live floats: List<Voyage?> = match @current {
  some(found) => @notes.drops.map(drop => Voyage.of(drop, found.bay))
  none => []
}

fn requested_bay() -> BayNumber? { BayNumber.of(try (try router.query("bay")).to_int()) }

task make_bay {
  restart on @bay_number

  @current = none
  number = @bay_number
  if requested_bay() is none { router.replace("?bay={number}") }

  // If the worker can't be loaded, it's better to pause the page than to have no bay.
  @current = (await worker.run(() => puzzle.find(number))) else puzzle.find(number)
}

pub fn drop_float(drop: Release) {
  (number, coast) = (@bay_number, (@current else return).bay.waters.chart)
  @saved.change(it => it.drop_float(number, drop, coast))
}

pub fn toggle_ruled_out(cove: CoveIndex) {
  number = @bay_number
  @saved.change(it => it.toggle_ruled_out(number, cove))
}

pub fn name_nursery(cove: CoveIndex) {
  (number, nursery) = (@bay_number, (@current else return).bay.nursery)
  @saved.change(it => it.name_nursery(number, cove, nursery))
}
