// The bay that's being played.
import router
import worker
import ./making/puzzle { Puzzle }

type BayNumber = Int where 1 <= it <= 999_999_999

pub live bay_number: BayNumber = requested_bay() else 1

// This is none while the bay is being made.
pub var current: Puzzle? = none

fn requested_bay() -> BayNumber? { BayNumber.of(try (try router.query("bay")).to_int()) }

task make_bay {
  restart on @bay_number

  @current = none
  number = @bay_number

  // If the worker can't be loaded, it's better to pause the page than to have no bay.
  @current = (await worker.run(() => puzzle.find(number))) else puzzle.find(number)
}
