import random
import ../rules/chart { Spot }
import ./layout { Layout }

test "a straight shore is drawn where the ground reaches that height" {
  contour = Contour.of(Terrain.of(point => point.x - 10.0), 0.25)
  expect contour.edges.size == 64 and contour.patches.size == 86 * 64
  expect contour.edges.all(((from, to)) => from.x == 10.25 and to.x == 10.25)
}

test "no land is drawn in a cell where things can float" {
  var rng = random.new(each(0..3))
  ground = Layout.random(edit rng).terrain()
  coast = ground.chart()
  for patch in Contour.of(ground, 0.0).patches {
    expect not coast.is_water(Spot.near((patch[0] + patch[1] + patch[2]) / 3.0))
  }
}
