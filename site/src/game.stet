// The bay that's being played.
import router
import worker
import ./making/puzzle { Puzzle }
import ./rules/drift { Release }
import ./rules/reports { Voyage }
import ./rules/survey { Survey }

type BayNumber = Int where 1 <= it <= 999_999_999

pub live bay_number: BayNumber = requested_bay() else 1

// This is none while the bay is being made.
pub var current: Puzzle? = none

pub var notes = Survey()

pub live floats: List<Voyage> = match @current {
  some(found) => @notes.drops.filter_map(drop => Voyage.of(drop, found.bay))
  none => []
}

fn requested_bay() -> BayNumber? { BayNumber.of(try (try router.query("bay")).to_int()) }

task make_bay {
  restart on @bay_number

  @current = none
  number = @bay_number

  // If the worker can't be loaded, it's better to pause the page than to have no bay.
  @current = (await worker.run(() => puzzle.find(number))) else puzzle.find(number)
}

pub fn drop_float(drop: Release) {
  found = @current else return
  @notes.drop_float(drop, found.bay.waters.chart)
}

pub fn toggle_ruled_out(cove: Size) { @notes.toggle_ruled_out(cove) }

pub fn name_nursery(cove: Size) { @notes.name_nursery(cove) }
