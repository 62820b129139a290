import vectors { vec2 }
import ../rules/chart { Spot }

const on_laptop = Enlargement { labels: 1.0 }
const on_phone = Enlargement { labels: 2.8 }

type Step = Int where -40 <= it <= 40

test "a float stays on its spot unless it would overlap an earlier one, and then keeps off the rest" {
  spots: List<Point> = [vec2(40.0, 30.0), vec2(40.1, 30.0), vec2(42.8, 30.0), vec2(38.5, 31.5)]
  tag = Room.around(vec2(40.0, 33.0), vec2(7.5, 1.3))
  places = float_places(spots, on_laptop, [tag])
  expect [0, 2, 3].all(index => places[index] == spots[index])
  expect (places[1] - spots[1]).length() < 3.0 and places[1].y <= 30.0 - 2.7
}

test "five floats on one spot, or nearly, are all drawn apart" (
  spot: Spot,
  steps: [(Step, Step); 5],
  is_phone: Bool,
) {
  enlargement = if is_phone { on_phone } else { on_laptop }
  spread = each(0.0, 0.1)
  spots = steps.map(
    ((east, south)) => Spot.near(spot.point() + vec2(F64(east), F64(south)) * spread).point()
  )
  places = float_places(spots, enlargement, [])
  width = 2.0 * enlargement.float_reach().x
  expect places[0] == spots[0]
  for place in places {
    expect places.count(
      other => (other.x - place.x).abs() + (other.y - place.y).abs() < width - 0.001
    ) == 1
  }
}
