// The shapes that a bay is sketched with. A distance is from a shape's outline, and is negative
// inside it.
import math { tau }
import random { Rng }
import vectors { vec2 }
import ../rules/chart { Point }

pub fn between(edit rng: Rng, low: F64, high: F64) -> F64 { low + (high - low) * rng.float() }

pub fn direction(turns: F64) -> Point { vec2((tau * turns).cos(), (tau * turns).sin()) }

// Joins two shapes, and rounds off the corners where they meet.
pub fn union(a: F64, b: F64) -> F64 {
  overlap = max(2.5 - (a - b).abs(), 0.0)
  min(a, b) - overlap * overlap / 10.0
}

pub fn without(shape: F64, cut: F64) -> F64 { -union(-shape, cut) }

pub data Disc { middle: Point, radius: F64 }

pub fn Disc.distance(self, point: Point) -> F64 { (point - @middle).length() - @radius }

// A thick line with rounded ends.
pub data Capsule { from: Point, to: Point, radius: F64 }

pub fn Capsule.middle(self) -> Point { @from.mix(@to, 0.5) }

pub fn Capsule.distance(self, point: Point) -> F64 {
  along = @to - @from
  share = ((point - @from).dot(along) / along.length_squared()).clamp(0.0, 1.0)
  (point - @from - along * share).length() - @radius
}

const basin_middle: Point = vec2(48.0, 32.0)
const basin_radii: Point = vec2(36.5, 21.5)

// An ellipse with three broad lobes and five slight ones, each set turned by its own amount.
pub data Basin { broad_turn: F64, slight_turn: F64 }

fn Basin.swell(self, turns: F64) -> F64 {
  1.0
    + 0.11 * direction(3.0 * turns + @broad_turn).x
    + 0.04 * direction(5.0 * turns + @slight_turn).x
}

pub fn Basin.distance(self, point: Point) -> F64 {
  offset = (point - basin_middle) / basin_radii
  (offset.length() - @swell(offset.y.atan2(offset.x) / tau)) * basin_radii.y
}

// The point that's about this share of the way round the rim. An ellipse's rim is longer for each
// degree at its sides than at its ends, which is why the angle needs correcting.
pub fn Basin.rim(self, share: F64) -> Point {
  turns = share + 0.018 * direction(2.0 * share).y
  basin_middle + direction(turns) * basin_radii * @swell(turns)
}

pub fn outward(point: Point) -> Point {
  ((point - basin_middle) / (basin_radii * basin_radii)).normalize_or_zero()
}

// With a `reach` of 1, the point can be as far out as the rim.
pub fn point_in_basin(edit rng: Rng, reach: F64) -> Point {
  basin_middle + direction(rng.float()) * basin_radii * (reach * rng.float().sqrt())
}
