// What's printed on a bay's chart. The sheet is drawn from this alone, so nothing that tells of the
// currents or the nursery belongs here.
import ../rules/chart { Point, Spot }
import ./puzzle { Puzzle }
import ./terrain { Terrain }

pub type Geography {
  pub readonly ground: Terrain,
  pub readonly marks: List<Spot>,
  pub readonly station: Point,
  pub readonly intake: Spot,
}

pub fn Geography.of(puzzle: Puzzle) -> Geography {
  Geography {
    ground: puzzle.ground,
    marks: puzzle.bay.coves.map(cove => cove.mark),
    station: puzzle.sketch.station,
    intake: puzzle.bay.waters.intake,
  }
}

// Two bays with the same land and landmarks get the same chart, whatever their currents are and
// whichever coves are their nurseries.
pub proof fn keeps_secrets(one: Puzzle, other: Puzzle) {
  require identical(one.ground, other.ground)
  require identical(one.sketch.station, other.sketch.station)
  require one.bay.waters.intake == other.bay.waters.intake
  require every i in 0..8 { one.bay.coves[i].mark == other.bay.coves[i].mark }
  claim identical(Geography.of(one), Geography.of(other))
}
