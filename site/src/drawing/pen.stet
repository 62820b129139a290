// Drawing on the chart. Positions are in cells, and sizes are in pixels of a chart that's 960 wide.
import browser
import math { tau }
import ../rules/chart { Point, columns, rows }

pub const cell_pixels = 10.0

// The canvases have twice as many pixels as that each way, to stay sharp on a large or fine screen.
const sharpness = 2
pub const canvas_width = columns * 10 * sharpness
pub const canvas_height = rows * 10 * sharpness

// `symbol_size` enlarges the floats and their legs, which would be too small to see on a phone.
pub data Pen { context: CanvasRenderingContext2D, symbol_size: F64 }

// Wipes a canvas, and gives a pen for it.
pub fn Pen.on_blank(canvas: HTMLCanvasElement, symbol_size: F64 = 1.0) -> Pen? {
  context = try canvas.get_context("2d")
  context.reset()
  context.scale(sharpness, sharpness)
  context.line_cap = :round
  context.line_join = :round
  context.text_align = :center
  context.text_baseline = :middle
  Pen { context, symbol_size }
}

// Adds a line through some points to the shape that `fill` or `stroke` will finish.
pub fn Pen.line(self, points: [Point]) {
  for index, point in points {
    (x, y) = (point.x * cell_pixels, point.y * cell_pixels)
    if index == 0 { @context.move_to(x, y) } else { @context.line_to(x, y) }
  }
}

pub fn Pen.circle(self, middle: Point, radius: F64) {
  (x, y) = (middle.x * cell_pixels, middle.y * cell_pixels)
  @context.move_to(x + radius, y)
  @context.arc(x, y, radius, 0, tau)
}

pub fn Pen.fill(self, color: Str) {
  @context.fill_style = color
  @context.fill()
  @context.begin_path()
}

pub fn Pen.stroke(self, color: Str, width: F64, dashes: [F64] = []) {
  @context.stroke_style = color
  @context.line_width = width
  @context.set_line_dash(dashes)
  @context.stroke()
  @context.begin_path()
}

pub fn Pen.disc(self, middle: Point, radius: F64, color: Str) {
  @circle(middle, radius)
  @fill(color)
}

pub fn Pen.write(self, words: Str, middle: Point, font: Str, color: Str) {
  @context.font = font
  @context.fill_style = color
  @context.fill_text(words, middle.x * cell_pixels, middle.y * cell_pixels)
}

pub fn Pen.faded(self, opacity: F64, draw: fn()) {
  @context.global_alpha = opacity.clamp(0.0, 1.0)
  draw()
  @context.global_alpha = 1.0
}

// Keeps all that `draw` does within the shape that's been begun.
pub fn Pen.clipped(self, draw: fn()) {
  @context.save()
  @context.clip()
  @context.begin_path()
  draw()
  @context.restore()
}

// A glow for `shine` to draw. `tint` has its red, green and blue.
pub fn Pen.halo(self, tint: Str, opacity: F64) -> CanvasGradient {
  gradient = @context.create_radial_gradient(0, 0, 0, 0, 0, 1)
  gradient.add_color_stop(0, "rgb({tint} / {opacity})")
  gradient.add_color_stop(0.4, "rgb({tint} / {opacity / 3.0})")
  gradient.add_color_stop(1, "rgb({tint} / 0)")
  gradient
}

pub fn Pen.shine(self, halo: CanvasGradient, middle: Point, radius: F64) {
  @context.fill_style = halo
  @placed(middle, radius, 0.0, () => @context.fill_rect(-1, -1, 2, 2))
}

// Has `draw` work round an origin at `middle`, enlarged by `size` and turned by `angle`.
pub fn Pen.placed(self, middle: Point, size: F64, angle: F64, draw: fn()) {
  @context.save()
  @context.translate(middle.x * cell_pixels, middle.y * cell_pixels)
  @context.rotate(angle)
  @context.scale(size, size)
  draw()
  @context.restore()
}
