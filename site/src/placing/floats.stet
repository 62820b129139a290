// Where the floats are drawn by day, so that none hides another.
import ../rules/chart { Point }
import ./enlargement { Enlargement }
import ./room { Room, nearest_free }

// A float's place is its own spot, unless it would overlap an earlier float there. Then it's the
// nearest place that's clear of the other floats and of what's `taken`.
pub fn float_places(
  spots: [Point],
  enlargement: Enlargement,
  take taken: List<Room>,
) -> List<Point> {
  reach = enlargement.float_reach()
  var places: List<Point> = spots, unmoved = List<Point>(), crowded = List<Size>()
  for index, spot in spots {
    // A float is a diamond.
    if unmoved.any(other => (other.x - spot.x).abs() + (other.y - spot.y).abs() < 2.0 * reach.x) {
      crowded.push(index)
    } else {
      unmoved.push(spot)
      taken.push(Room.around(spot, reach))
    }
  }

  room = Room { from: -reach, to: reach }
  for index in crowded {
    places[index] = nearest_free(spots[index], room, enlargement, taken, []) else spots[index]
    taken.push(room.moved_by(places[index]))
  }

  places
}
