// Saves as the first release wrote them, with no stamps, no kinds and no night drops. They have
// types of their own here, so that they stay the same when Career and Survey change.
import json { Json }
import ./drift { Release }
import ./fixtures { release_at }

// What was done on the chart with this `number`.
pub data EarlyVisit {
  number: Int,
  drops: List<Release> = [],
  ruled_out: List<Int> = [],
  answer: Int? = none,
  stars: Int = 0,
}

data SavedNotes { floats_left: Int, drops: List<Release>, ruled_out: List<Int>, answer: Int? }
SavedNotes is Json

data SavedVisit { notes: SavedNotes, stars: Int }
SavedVisit is Json

data SavedCareer { visits: List<(Int, SavedVisit)> }
SavedCareer is Json

pub fn early_save(visits: [EarlyVisit]) -> Text {
  json.encode(SavedCareer { visits: visits.map(visit => (visit.number, as_saved(visit))) })
}

fn as_saved(visit: EarlyVisit) -> SavedVisit {
  EarlyVisit { drops, ruled_out, answer, stars, .. } = visit
  SavedVisit { notes: SavedNotes { floats_left: 5 - drops.size, drops, ruled_out, answer }, stars }
}

test "an early save has just the names that the first release wrote" {
  begun = EarlyVisit { number: 1, drops: [release_at(28_000, 30_000, hour: 1)], ruled_out: [5] }
  expect early_save([begun])
    == `{"visits":[[1,{"notes":{"floats_left":4,"drops":[{"spot":{"x":28000,"y":30000},"hour":1}],"ruled_out":[5]},"stars":0}]]}`
  expect early_save([EarlyVisit { number: 388, answer: 2, stars: 3 }])
    == `{"visits":[[388,{"notes":{"floats_left":5,"drops":[],"ruled_out":[],"answer":2},"stars":3}]]}`
}
