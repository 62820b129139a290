// What moves a bay's water: creeks, the station's pumps, eddies and the tide. Speeds are in cells a
// tide, and amounts of water are in square cells a tide.
import random { Rng }
import vectors { vec2 }
import ../rules/chart { Chart, Point, cell_count }
import ../rules/currents { Currents }
import ./layout { Layout }
import ./settle { settle }
import ./shapes { Disc, between }

const creek_water = 36.0
const pumped_water = 170.0

// At mid ebb, every cell gives up water at this rate as the level falls.
const tidal_drain = 0.35

// The water is fastest at `radius` from the middle. A negative speed turns the other way.
data Eddy { middle: Point, radius: F64, speed: F64 }

pub fn random_currents(edit rng: Rng, sketch: Layout, coast: Chart) -> Currents {
  gyres = scatter_eddies(edit rng, 6, 15.0)
  races = tidal_races(edit rng, sketch)
  swirls = scatter_eddies(edit rng, 3, 6.0)
  Currents {
    steady: settle(coast, steady_supply(sketch, coast), point => stir(gyres, point)),
    mid_ebb: settle(coast, List.filled(cell_count, tidal_drain), point => stir(races, point)),
    high_water: settle(coast, List.filled(cell_count, 0.0), point => stir(swirls, point)),
  }
}

fn stir(eddies: [Eddy], point: Point) -> Point {
  var velocity: Point = vec2(0.0, 0.0)
  for eddy in eddies {
    offset = (point - eddy.middle) / eddy.radius
    velocity += offset.perpendicular() * (eddy.speed * (0.5 - 0.5 * offset.length_squared()).exp())
  }

  velocity
}

fn either_way(edit rng: Rng, speed: F64) -> F64 {
  between(edit rng, 0.7, 1.3) * (if rng.chance(0.5) { speed } else { -speed })
}

fn scatter_eddies(edit rng: Rng, most: Int, speed: F64) -> List<Eddy> {
  var eddies = List<Eddy>()
  for _ in 0..40 {
    middle = shapes.point_in_basin(edit rng, 0.8)
    if eddies.size < most and eddies.all(other => (other.middle - middle).length() > 15.0) {
      eddies.push(Eddy {
        middle,
        radius: between(edit rng, 5.0, 9.0),
        speed: either_way(edit rng, speed),
      })
    }
  }

  eddies
}

// The tide runs one way round each island on the ebb, and back on the flood. It sweeps to and fro
// past the intake too, which is what brings a swarm there at the same stage of each tide.
fn tidal_races(edit rng: Rng, sketch: Layout) -> List<Eddy> {
  offshore = sketch.intake - shapes.outward(sketch.station) * 6.0
  middles = sketch.islands.map(island => island.middle()) + [offshore]
  middles.map(middle => Eddy { middle, radius: 8.0, speed: either_way(edit rng, 30.0) })
}

fn steady_supply(sketch: Layout, coast: Chart) -> List<F64> {
  var supply = List.filled(cell_count, 0.0)
  pour(edit supply, coast, Disc { middle: sketch.intake, radius: 1.5 }, -pumped_water)
  for inlet in sketch.inlets {
    creek_mouth = inlet.pool.middle + inlet.heading() * inlet.pool.radius
    pour(edit supply, coast, Disc { middle: creek_mouth, radius: 2.5 }, creek_water)
  }

  supply
}

// Shares an amount of water among the wet cells of an area.
fn pour(edit supply: [F64], coast: Chart, area: Disc, amount: F64) {
  cells = List
    .filled_by(cell_count, cell => cell)
    .filter(cell => coast.is_wet[cell] and area.distance(chart.middle_of(cell)) < 0.0)
  for cell in cells { supply[cell] += amount / F64(cells.size) }
}
