// The bucket as it's seen from above. The pen's origin is at its center.
import browser
import colors { Color }
import math { tau }
import ../pen { Pen, Point, disc, eased, line, oval, trace_through }
import ../rules/mixing { can_color }
import ../rules/pigments { Pigment }

pub const bucket_radius = 100.0

const scoop_radius = 19.0
const golden_angle = 2.39996

// `landed` trails behind the number of scoops, so that a new one swells into place.
pub fn draw_unstirred(pen: Pen, scoops: [Pigment], landed: F64) {
  draw_tin(pen)
  for i, scoop in scoops {
    swell = eased(landed - F64(i))
    trace_through(pen, outline(i, zoom(landed), swell))
    pen.close_path()
    pen.fill_style = "{can_color(scoop)}"
    pen.fill()
    pen.stroke_style = "rgb(0 0 0 / 0.14)"
    pen.line_width = 1.5
    pen.stroke()

    center = center_of(i, zoom(landed))
    size = zoom(landed) * swell
    oval(pen, center.x - 7.0 * size, center.y - 9.0 * size, 4.0 * size, 2.5 * size, "#fff8")
  }
}

// The scoops wind into streaks, and the mixture takes their place. At the end the bucket fades too,
// which leaves the paint lying on the mat, where a perfect match disappears.
pub fn draw_stirring(pen: Pen, scoops: [Pigment], mixed: Color, progress: F64) {
  pen.global_alpha = 1.0 - eased((progress - 0.8) / 0.2)
  draw_tin(pen)
  pen.global_alpha = eased((progress - 0.1) / 0.6)
  disc(pen, 0.0, 0.0, bucket_radius, "{mixed}")
  if progress >= 1.0 { return draw_ring_mark(pen) }

  pen.global_alpha = 1.0 - eased((progress - 0.55) / 0.4)
  turns = 2.4 * eased(progress)
  for i, scoop in scoops {
    trace_through(pen, outline(i, zoom(F64(scoops.size)), 1.0).map(point => swirled(point, turns)))
    pen.fill_style = "{can_color(scoop)}"
    pen.fill()
  }

  (x, y) = (42.0 * (tau * turns * 1.3).cos(), 42.0 * (tau * turns * 1.3).sin())
  line(pen, x, y, 0.5 * x + 70.0, 0.5 * y - 95.0, 11.0, "#c99a62")
  pen.global_alpha = 1
}

fn draw_tin(pen: Pen) {
  disc(pen, 3.0, 6.0, bucket_radius + 8.0, "rgb(0 0 0 / 0.18)")
  disc(pen, 0.0, 0.0, bucket_radius + 7.0, "#eef0f3")
  disc(pen, 0.0, 0.0, bucket_radius + 2.0, "#9da3ae")
  disc(pen, 0.0, 0.0, bucket_radius, "#c9cdd4")
  disc(pen, 0.0, 0.0, bucket_radius - 12.0, "#d6d9df")
}

// Shows where the paint is, without touching the edge that's being compared.
fn draw_ring_mark(pen: Pen) {
  pen.save()
  pen.set_line_dash([0.1, 9.0])
  pen.stroke_style = "rgb(255 255 255 / 0.8)"
  pen.line_width = 2.5
  pen.begin_path()
  pen.arc(0, 0, bucket_radius + 11.0, 0, tau)
  pen.stroke()
  pen.restore()
}

// A few scoops are drawn larger, to fill the bucket.
fn zoom(scoops: F64) -> F64 { 4.6 / (scoops + 5.0).sqrt() }

// Scoops are laid out like the seeds of a sunflower, so each lands beside the others.
fn center_of(index: Int, scale: F64) -> Point {
  out = scale * 19.0 * (F64(index) + 0.3).sqrt()
  angle = F64(index) * golden_angle
  Point { x: out * angle.cos(), y: out * angle.sin() }
}

fn outline(index: Int, scale: F64, swell: F64) -> List<Point> {
  center = center_of(index, scale)
  n = F64(index)
  List.filled_by(160, step => {
    angle = tau * F64(step) / 160.0
    wobble = 1.0 + 0.04 * (3.0 * angle + 2.0 * n).sin() + 0.02 * (5.0 * angle + n).sin()
    radius = scoop_radius * scale * swell * wobble
    Point { x: center.x + radius * angle.cos(), y: center.y + radius * angle.sin() }
  })
}

// Paint in the middle turns faster than paint at the wall.
fn swirled(point: Point, turns: F64) -> Point {
  out = point.x.hypot(point.y)
  angle = point.y.atan2(point.x) + tau * turns * (1.6 - 1.3 * out / bucket_radius)
  Point { x: out * angle.cos(), y: out * angle.sin() }
}
