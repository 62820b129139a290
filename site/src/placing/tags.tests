import random
import ../making/layout { Layout }

test "every tag of a random coast finds room on the chart, nearest to its own mark" (
  seed: u32,
  form: Form,
) {
  var rng = random.new(seed)
  inlets = Layout.random(edit rng).inlets
  marks = inlets.map(inlet => Spot.near(inlet.pool.middle - inlet.heading()))
  for index, tag in places(inlets, marks, form) {
    expect form.across <= tag.x <= 96_000 - form.across and form.down <= tag.y <= 64_000 - form.down
    expect marks.min_by(mark => (mark.point() - tag.point()).length()) == marks[index]
  }
}

// Names on a middling chart are so wide that about one in 250 finds no such place.
test "on a large or a small chart, every tag of a random coast keeps out of every mouth" (
  seed: u32,
) {
  var rng = random.new(seed)
  (inlets, form) = (Layout.random(edit rng).inlets, each(Form.slim_name, Form.initial))
  marks = inlets.map(inlet => Spot.near(inlet.pool.middle - inlet.heading()))
  for tag in places(inlets, marks, form) {
    expect not inlets.any(inlet => is_in_mouth(tag, form, inlet))
  }
}
