// The printed chart, which has the land and the depths but no currents.
import browser
import vectors { vec2 }
import ../making/contours { Contour }
import ../making/geography { Geography }
import ../making/shapes { direction, outward }
import ../making/terrain { Terrain }
import ../rules/chart { Point, Spot, cell_size, columns, rows }
import ../rules/drift { intake_reach }
import ../rules/kind { closed_reach }
import ./pen { Pen, cell_pixels }

pub table Light | deep: Str | ink: Str  | faint: Str | station: Str {
  day           | "#f4f8f3" | "#33424a" | "#7fa3b1"  | "#b3246f"
  night         | "#040d1c" | "#3c6580" | "#15304a"  | "#ff7ab8"
}

// The ground is painted in bands, from the deepest up.
table Band | level: F64 | day: Str  | night: Str {
  shelf    | -6.0       | "#e3f1f0" | "#051225"
  shoal    | -3.0       | "#cde7eb" | "#07182e"
  shallows | -1.2       | "#b1dae5" | "#091f39"
  shore    | 0.0        | "#f1e3b5" | "#131c26"
  fields   | 1.6        | "#e9d8a2" | "#111922"
  slopes   | 5.0        | "#e1ce94" | "#0f161e"
  hills    | 9.0        | "#d8c488" | "#0d131a"
  tops     | 13.0       | "#cfb97d" | "#0b1016"
}

// A sounding within this many cells of the compass rose's middle could touch it, or its N.
const rose_room = 6.2

pub fn draw(pen: Pen, printed: Geography, light: Light, is_hatched: Bool) {
  draw_ground(pen, printed.ground, light, if is_hatched { printed.marks } else { [] })
  rose = emptiest_corner(printed)
  if light == :day { draw_soundings(pen, printed.ground, rose, light) }
  draw_graticule(pen, light)
  draw_compass(pen, rose, light)
  draw_station(pen, printed, light)
  for mark in printed.marks {
    pen.circle(mark.point(), 6.0)
    pen.stroke(light.ink, 1.0)
    pen.disc(mark.point(), 1.6, light.ink)
  }
}

fn draw_ground(pen: Pen, ground: Terrain, light: Light, closed: [Spot]) {
  pen.line(box(vec2(0.0, 0.0), vec2(F64(columns), F64(rows))))
  pen.fill(light.deep)
  for band in Band.all {
    // The land is painted over this, which leaves it only on the water.
    if band == :shore { draw_closed_water(pen, closed, light) }
    contour = Contour.of(ground, band.level)
    for patch in contour.patches { pen.line(patch) }
    pen.fill(if light == :day { band.day } else { band.night })
    for (from, to) in contour.edges { pen.line([from, to]) }
    if band == :shore { pen.stroke(light.ink, 1.3) } else { pen.stroke("{light.ink}30", 0.6) }
  }
}

fn draw_closed_water(pen: Pen, marks: [Spot], light: Light) {
  if marks.is_empty() { return }

  radius = F64(closed_reach) / F64(cell_size) * cell_pixels
  for mark in marks { pen.circle(mark.point(), radius) }
  pen.stroke(light.ink, 1.4, dashes: [6.0, 4.0])
  for mark in marks { pen.circle(mark.point(), radius) }
  pen.clipped(() => {
    pen.line(box(vec2(0.0, 0.0), vec2(F64(columns), F64(rows))))
    pen.fill("{light.ink}22")
    for column in 0..columns + rows {
      pen.line([vec2(F64(column), 0.0), vec2(F64(column - rows), F64(rows))])
    }

    pen.stroke("{light.ink}60", 1.0)
  })
}

fn box(from: Point, to: Point) -> List<Point> { [from, vec2(to.x, from.y), to, vec2(from.x, to.y)] }

// The remainders nudge the figures off their grid, as on a chart that was sounded by hand.
fn draw_soundings(pen: Pen, ground: Terrain, rose: Point, light: Light) {
  for down in 3..rows - 4 by 6 {
    for across in 3..columns - 6 by 7 {
      (column, row) = (across + (down * 7 + across) % 5, down + (across * 5) % 3)
      depth = -ground.height(column, row) * 1.8
      place = vec2(F64(column), F64(row))
      if depth < 4.0 or (place - rose).length() < rose_room { continue }
      pen.write(depth.to_fixed(0), place, "italic 9px Georgia, serif", light.faint)
    }
  }
}

fn draw_graticule(pen: Pen, light: Light) {
  for column in 16..columns by 16 {
    pen.line([vec2(F64(column), 0.0), vec2(F64(column), F64(rows))])
  }

  for row in 16..rows by 16 {
    pen.line([vec2(0.0, F64(row)), vec2(F64(columns), F64(row))])
  }

  pen.stroke("{light.ink}24", 0.6)
}

// The fourth corner has the zoom buttons.
fn emptiest_corner(printed: Geography) -> Point {
  corners: List<Point> = [vec2(7.0, 8.0), vec2(89.0, 8.0), vec2(7.0, 57.5)]
  landmarks = printed.marks.map(mark => mark.point()) + [printed.station]
  corners.max_by(corner => landmarks.map(point => (point - corner).length()).min() else 0.0)
    else corners[0]
}

fn draw_compass(pen: Pen, middle: Point, light: Light) {
  pen.circle(middle, 30.0)
  for mark in 0..32 {
    bearing = direction(F64(mark) / 32.0)
    pen.line([middle + bearing * 2.65, middle + bearing * 3.0])
  }

  pen.stroke("{light.ink}90", 0.7)
  for index in 0..8 {
    bearing = direction(F64(index) / 8.0)
    tip = middle + bearing * (if index % 2 == 0 { 4.0 } else { 2.2 })
    shoulder = bearing.perpendicular() * 0.36
    pen.line([middle, middle + bearing * 0.8 + shoulder, tip])
    pen.fill(light.ink)
    pen.line([middle, middle + bearing * 0.8 - shoulder, tip, middle])
    pen.stroke(light.ink, 0.6)
  }

  pen.write("N", middle - vec2(0.0, 4.9), "bold 12px Georgia, serif", light.ink)
}

fn draw_station(pen: Pen, printed: Geography, light: Light) {
  intake = printed.intake.point()
  site = dry_site(printed.ground, printed.station)
  reach = F64(intake_reach) / F64(cell_size) * cell_pixels
  pen.disc(intake, reach, "{light.station}22")
  pen.circle(intake, reach)
  pen.line([intake, site])
  pen.stroke(light.station, 1.4, dashes: [4.0, 4.0])
  pen.disc(intake, 3.5, light.station)

  pen.line(box(site + vec2(-1.6, -0.5), site + vec2(1.6, 0.9)))
  for x in [0.1, 0.9] {
    pen.line(box(site + vec2(x, -2.1), site + vec2(x + 0.45, 0.0)))
  }

  pen.fill(light.station)
  for x in [-1.2, -0.5, 0.2, 0.9] {
    pen.line(box(site + vec2(x, -0.1), site + vec2(x + 0.35, 0.35)))
  }

  pen.fill("#fff3c4")
  label = intake + vec2(0.0, if site.y < intake.y { 1.1 } else { -1.1 })
  pen.write("INTAKE", label, "bold 9px system-ui, sans-serif", light.station)
}

// The rough shore may lie beyond the basin's rim, so this walks inland until the ground is dry.
fn dry_site(ground: Terrain, rim: Point) -> Point {
  var site = rim
  for _ in 0..6 {
    if ground.height(site.x.to_int_clamped(0, columns), site.y.to_int_clamped(0, rows)) > 2.0 {
      break
    }

    site += outward(rim)
  }

  site
}
