// A sketch of a bay: a basin that opens to the sea, with islands in it and coves round its shore.
import random { Rng }
import extra/perlin
import ../rules/bay { cove_count }
import ../rules/chart { Point }
import ./shapes { Basin, Capsule, Disc, between, direction, outward, union, without }
import ./terrain { Terrain }

// The share of the basin's rim that's left for the sea's mouth.
const mouth_share = 0.21

// Land at least this thick curls round each cove, so that it has headlands and a single way out.
const headland_width = 3.2

// A cove's shape, which is a pool and the neck that joins it to the basin.
pub data Inlet { pool: Disc, neck: Capsule }

// `station` is on the basin's rim, and its pipe runs out to `intake`.
pub data Layout {
  basin: Basin,
  sea: Disc,
  islands: List<Capsule>,
  inlets: List<Inlet>,
  station: Point,
  intake: Point,
  roughness_seed: u64,
}

pub fn Layout.random(edit rng: Rng) -> Layout {
  basin = Basin { broad_turn: rng.float(), slight_turn: rng.float() }
  mouth = rng.float()
  var sites = shore_sites(edit rng, basin, mouth)
  station = sites.remove(rng.between(1, cove_count - 1))
  intake = station - outward(station) * 4.5
  Layout {
    basin,
    sea: Disc { middle: basin.rim(mouth) + outward(basin.rim(mouth)) * 17.0, radius: 20.0 },
    islands: scatter_islands(edit rng, intake),
    inlets: sites.map(site => inlet_at(edit rng, site)),
    station,
    intake,
    roughness_seed: rng.next(),
  }
}

// There's a site for each cove, and one for the power station.
fn shore_sites(edit rng: Rng, basin: Basin, mouth: F64) -> List<Point> {
  spacing = (1.0 - mouth_share) / F64(cove_count)
  List.filled_by(cove_count + 1, index => {
    basin.rim(mouth + mouth_share / 2.0 + spacing * (F64(index) + between(edit rng, -0.12, 0.12)))
  })
}

fn inlet_at(edit rng: Rng, site: Point) -> Inlet {
  heading = outward(site).rotate(direction(between(edit rng, -0.09, 0.09)))
  middle = site + heading * between(edit rng, 0.5, 4.0)
  Inlet {
    pool: Disc { middle, radius: between(edit rng, 2.6, 3.9) },
    neck: Capsule { from: middle - heading * 8.0, to: middle, radius: between(edit rng, 2.1, 2.7) },
  }
}

// The direction from the basin into the cove.
pub fn Inlet.heading(self) -> Point { (@neck.to - @neck.from).normalize_or_zero() }

fn scatter_islands(edit rng: Rng, intake: Point) -> List<Capsule> {
  wanted = rng.between(3, 4)
  var islands = List<Capsule>()
  for _ in 0..40 {
    at = shapes.point_in_basin(edit rng, 0.58)
    half = direction(rng.float()) * between(edit rng, 0.5, 4.0)
    is_crowded = (at - intake).length() < 13.0 or islands.any(other => other.distance(at) < 11.0)
    if islands.size < wanted and not is_crowded {
      islands.push(Capsule { from: at - half, to: at + half, radius: between(edit rng, 1.4, 2.8) })
    }
  }

  islands
}

pub fn Layout.terrain(self) -> Terrain {
  noise = perlin.Noise { grid_spacing: 15.0, seed: @roughness_seed, octaves: 3, gain: 0.55 }
  Terrain.of(point => @height(point, noise.sample(point.x, point.y)))
}

// Small shapes get less of the roughness, which would otherwise swallow them.
fn Layout.height(self, point: Point, roughness: F64) -> F64 {
  var water = union(@basin.distance(point), @sea.distance(point)) + 2.4 * roughness
  for island in @islands {
    water = without(water, island.distance(point) - 2.0 * roughness)
  }

  for inlet in @inlets {
    water = without(water, inlet.pool.distance(point) - headland_width)
  }

  for inlet in @inlets {
    cove = union(inlet.pool.distance(point), inlet.neck.distance(point))
    water = union(water, cove + 1.3 * roughness)
  }

  water
}
