// Each report's number and haul, laid over the chart at a size that can be read.
import ../drawing/pen { cell_pixels }
import ../drawing/plot { float_colors }
import ../float_clock
import ../placing/enlargement { Enlargement }
import ../placing/labels { Label, ring_radius }
import ../placing/room { Room }
import ../rules/chart { Point }
import ../rules/haul { Haul }
import ./float_list

// The labels keep off the `landmarks`, and the floats that are drawn at `float_places`.
pub view ReportLabels(landmarks: [Room], float_places: [Point], enlargement: Enlargement) {
  live floats = float_places.map(place => Room.around(place, enlargement.float_reach()))
  live laid_out = labels.lay_out(float_clock.heard, enlargement, landmarks + @floats)
  live lowest = haul.lowest(float_clock.hauls.flat_map(hauls => hauls))

  // The list of floats tells a screen reader of the hauls.
  <svg class="labels" viewBox="0 0 960 640" aria-hidden="true">
    for label in @laid_out key (label.float, label.first) {
      (from, to) = (label.report * cell_pixels, label.place * cell_pixels)
      <line
        x1={from.x}
        y1={from.y}
        x2={to.x}
        y2={to.y}
        stroke-width={enlargement.labels}
        style.stroke={float_colors[label.float]}
        opacity={float_list.opacity(label.float)}
      />
    }
    for label in @laid_out key (label.float, label.first) {
      <Badge
        label={label}
        enlargement={enlargement}
        is_lowest={@lowest is some(best) and label.haul == best}
      />
    }
  </svg>
}

view Badge(label: Label, enlargement: Enlargement, is_lowest: Bool) {
  (middle, color) = (label.place * cell_pixels, float_colors[label.float])
  (stretch, flag) = (label.stretch(), labels.flag_width(label.haul))
  radius = ring_radius - 0.75

  <g
    class="report"
    transform="translate({middle.x} {middle.y}) scale({enlargement.labels})"
    opacity={float_list.opacity(label.float)}
  >
    if label.haul is some(netted) {
      <g class="haul" class.nothing={netted == :empty} class.lowest={is_lowest}>
        <rect x={stretch} y="-8" width={ring_radius + flag - 0.5} height="16" rx="3"/>
        <text x={stretch + ring_radius + flag / 2.0 - 0.5} y="4.3">{flag_text(netted)}</text>
      </g>
    }
    <rect
      class="ring"
      x={-radius}
      y={-radius}
      width={2.0 * radius + stretch}
      height={2.0 * radius}
      rx={radius}
      style.stroke={color}
    />
    <text class="figure" x={stretch / 2.0} y="4.3" style.fill={color}>{label.numbers()}</text>
  </g>
}

fn flag_text(netted: Haul) -> Text {
  if netted is :tide(number) { "T{number}" } else { "–" }
}
