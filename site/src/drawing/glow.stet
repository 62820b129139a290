// The swarm, lit up at night. Each picture depends only on its tick, so the journey can be wound to
// and fro.
import browser
import math { pi }
import ../rules/bay { Bay }
import ../rules/chart { Point }
import ../rules/drift { Track }
import ./pen { Pen }
import ./plot

// `halo` has a color's red, green and blue. A few jellyfish need stronger halos than a crowd does.
pub table Tint | halo: Str    | strength: F64 | body: Str | spark: Str {
  teal         | "20 170 200" | 0.26          | "#7df3e1" | "#e4fffb"
  amber        | "230 130 30" | 0.3           | "#ffb450" | "#ffe9c4"
}

// About this many of a swarm are drawn in full, and leave a wake. The rest are sparks.
const large_count = 25

// A jellyfish that's caught or lost shrinks away over this many ticks.
const fading_ticks = 10.0

pub fn draw_swarm(pen: Pen, swarm: [Track], tint: Tint, tick: F64) {
  stride = max(swarm.size / large_count, 1)
  for index in 0..swarm.size by stride {
    pen.line(path_so_far(swarm[index], tick))
    pen.stroke("{tint.body}48", 0.5)
  }

  halo = pen.halo(tint.halo, tint.strength)
  for index in 0..swarm.size by max(stride / 3, 1) {
    pen.shine(halo, swarm[index].point_at(tick), 30.0 * presence(swarm[index], tick))
  }

  for index, track in swarm {
    twinkle = 0.8 + 0.4 * (tick * 0.25 + F64(index)).sin()
    pen.disc(track.point_at(tick), twinkle * presence(track, tick), "{tint.body}c0")
  }

  for index in 0..swarm.size by stride { draw_jellyfish(pen, swarm[index], F64(index), tint, tick) }
}

fn presence(track: Track, tick: F64) -> F64 {
  if track.fate == :adrift { return 1.0 }
  (1.0 - (tick - F64(track.end_tick())) / fading_ticks).clamp(0.0, 1.0)
}

// `quirk` is any number, and gives each jellyfish a size, a tilt and a beat of its own.
fn draw_jellyfish(pen: Pen, track: Track, quirk: F64, tint: Tint, tick: F64) {
  size = (5.6 + 1.8 * (quirk * 1.7).sin()) * presence(track, tick)
  if size == 0.0 { return }

  heading = track.point_at(tick + 5.0) - track.point_at(tick - 5.0)
  angle = heading.y.atan2(heading.x) + 0.7 * quirk.cos()
  pen.placed(
    track.point_at(tick),
    size,
    angle,
    () => draw_bell(pen, (tick * 0.3 + quirk).sin(), tint),
  )
}

// The bell is about 1 in radius, and swims along the x axis.
fn draw_bell(pen: Pen, pulse: F64, tint: Tint) {
  for strand in [-0.6, -0.2, 0.2, 0.6] {
    pen.context.move_to(0, strand)
    pen.context.bezier_curve_to(
      -0.8,
      strand + 0.4 * pulse,
      -1.5,
      strand - 0.4 * pulse,
      -2.4,
      strand,
    )
  }

  pen.stroke("{tint.spark}b0", 0.09)
  pen.context.ellipse(0, 0, 1.05 + 0.18 * pulse, 1.0 - 0.18 * pulse, 0, -pi / 2.0, pi / 2.0)
  pen.context.close_path()
  pen.context.fill_style = "{tint.body}80"
  pen.context.fill()
  pen.stroke(tint.spark, 0.13)
}

fn path_so_far(track: Track, tick: F64) -> List<Point> {
  steps = (tick - F64(track.release.tick())).to_int_clamped(0, track.path.size - 1)
  track.path[..steps + 1].map(spot => spot.point()) + [track.point_at(tick)]
}

// At night a float shows the whole way that it really went.
pub fn draw_true_voyage(pen: Pen, track: Track, index: Size, tick: F64) {
  pen.line(path_so_far(track, tick))
  pen.stroke(plot.float_colors[index], 1.3)
  plot.draw_float(pen, track.point_at(tick), index)
}

// The intake flares as jellyfish hit its screens.
pub fn draw_alarm(pen: Pen, bay: Bay, tick: F64) {
  hits = bay.swarm.count(
    track => track.fate == :caught and 0.0 <= tick - F64(track.end_tick()) < fading_ticks
  )
  flare = pen.halo("255 90 170", min(F64(hits).sqrt() / 8.0, 0.9))
  pen.shine(flare, bay.waters.intake.point(), 70.0)
}
