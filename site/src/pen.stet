// Small helpers for drawing on a canvas.
import browser
import colors { Color }
import math { tau }

pub type Pen = CanvasRenderingContext2D

pub data Point { x: F64, y: F64 }

// Matches the canvas's pixels to the screen's, and clears it. The pen then draws in CSS pixels, and
// the result is the canvas's size in those.
pub fn start_frame(pen: Pen) -> Point {
  canvas = pen.canvas
  ratio = window.device_pixel_ratio
  size = Point { x: F64(canvas.client_width), y: F64(canvas.client_height) }
  width = (size.x * ratio).round().to_int_clamped(1, 16_384)
  height = (size.y * ratio).round().to_int_clamped(1, 16_384)
  if canvas.width != width { canvas.width = width }
  if canvas.height != height { canvas.height = height }
  pen.set_transform(ratio, 0, 0, ratio, 0, 0)
  pen.clear_rect(0, 0, size.x, size.y)
  pen.line_cap = :round
  pen.line_join = :round
  size
}

pub fn disc(pen: Pen, x: F64, y: F64, radius: F64, color: Str) {
  oval(pen, x, y, radius, radius, color)
}

pub fn oval(pen: Pen, x: F64, y: F64, radius_x: F64, radius_y: F64, color: Str) {
  pen.fill_style = color
  pen.begin_path()
  pen.ellipse(x, y, radius_x, radius_y, 0, 0, tau)
  pen.fill()
}

pub fn block(pen: Pen, x: F64, y: F64, width: F64, height: F64, color: Str, corner: F64 = 0.0) {
  pen.fill_style = color
  pen.begin_path()
  pen.round_rect(x, y, width, height, corner)
  pen.fill()
}

pub fn line(pen: Pen, x: F64, y: F64, to_x: F64, to_y: F64, width: F64, color: Str) {
  pen.stroke_style = color
  pen.line_width = width
  pen.begin_path()
  pen.move_to(x, y)
  pen.line_to(to_x, to_y)
  pen.stroke()
}

// Starts a path through the points, for the caller to fill or stroke.
pub fn trace_through(pen: Pen, points: [Point]) {
  pen.begin_path()
  for point in points { pen.line_to(point.x, point.y) }
}

pub fn polygon(pen: Pen, corners: [(F64, F64)], color: Str) {
  trace_through(pen, corners.map(((x, y)) => Point { x, y }))
  pen.fill_style = color
  pen.fill()
}

pub fn between(from: F64, to: F64, fraction: F64) -> F64 { from + (to - from) * fraction }

// Starts and ends gently, as `fraction` goes from 0 to 1.
pub fn eased(fraction: F64) -> F64 {
  t = fraction.clamp(0.0, 1.0)
  t * t * (3.0 - 2.0 * t)
}

// A fade from one color to another, for the scenery. Paint doesn't mix this way.
pub fn fade(from: Str, to: Str, fraction: F64) -> Text {
  (start, end) = (oklab_of(from), oklab_of(to))
  faded = colors.oklab(
    between(start.0, end.0, fraction),
    between(start.1, end.1, fraction),
    between(start.2, end.2, fraction),
  )
  "{faded}"
}

fn oklab_of(css: Str) -> (F64, F64, F64) {
  (colors.parse(css) else panic("not a color")).to_oklab()
}

// A number from 0 to 1 that looks random, but is the same in every frame.
pub fn scatter(seed: Int) -> F64 { ((F64(seed) * 12.9898).sin() * 43758.5453).floor_mod(1.0) }
