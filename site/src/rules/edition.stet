// Tells apart the bays that one chart has been, as the making of bays has changed.
import fnv
import ./bay { Bay }
import ./chart { Spot }

// All that a save needs to know of a bay. A survey remembers the `stamp`.
pub data Edition { stamp: Text, nursery: Size, marks: List<Spot> }

// The stamp is a hash of the bay's water and landmarks, and of where and when each trial jellyfish
// ends up, which follows any change to the currents or to drifting. Careful: a change to how it's
// worked out redraws every chart in every save.
pub fn Edition.of(bay: Bay) -> Edition {
  claim result.nursery == bay.nursery and result.marks == bay.coves.map(cove => cove.mark)

  var facts = bay.waters.chart.is_wet.map(is_wet => if is_wet { u8(1) } else { u8(0) })
  put_place(edit facts, bay.waters.intake, bay.nursery)
  for index, cove in bay.coves {
    put_place(edit facts, cove.mark, cove.hour)
    for track in bay.trials[index] { put_place(edit facts, track.end(), track.end_tick()) }
  }

  Edition { stamp: fnv.hash_64(facts).hex(16), nursery: bay.nursery, marks: bay.marks() }
}

fn put_place(edit facts: List<u8>, spot: Spot, detail: Int) {
  facts.extend("{spot.x},{spot.y},{detail};")
}
