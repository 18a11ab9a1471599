// The bucket as it's seen from above. The pen's origin is at its center.
import browser
import math { tau }
import ../pen { Pen, Point, disc, eased, trace_through }
import ../rules/mixing { can_color }
import ../rules/pigments { Pigment }

pub const bucket_radius = 100.0

const scoop_radius = 20.0
const golden_angle = 2.39996

// `landed` trails behind the number of scoops, so that a new one swells into place.
pub fn draw_bucket(pen: Pen, scoops: [Pigment], landed: F64) {
  disc(pen, 3.0, 6.0, bucket_radius + 8.0, "rgb(0 0 0 / 0.18)")
  disc(pen, 0.0, 0.0, bucket_radius + 7.0, "#eef0f3")
  disc(pen, 0.0, 0.0, bucket_radius + 2.0, "#9da3ae")
  disc(pen, 0.0, 0.0, bucket_radius, "#c9cdd4")
  disc(pen, 0.0, 0.0, bucket_radius - 12.0, "#d6d9df")

  // A few scoops are drawn larger, to fill the bucket.
  zoom = 4.7 / (landed + 5.0).sqrt()
  for i, scoop in scoops {
    trace_through(pen, outline(i, zoom, eased(landed - F64(i))))
    pen.fill_style = "{can_color(scoop)}"
    pen.fill()
  }
}

// Scoops are laid out like the seeds of a sunflower, so each lands beside the others.
fn outline(index: Int, zoom: F64, swell: F64) -> List<Point> {
  n = F64(index)
  out = 19.0 * (n + 0.3).sqrt()
  List.filled_by(120, step => {
    angle = tau * F64(step) / 120.0
    wobble = 1.0 + 0.05 * (3.0 * angle + 2.0 * n).sin() + 0.03 * (5.0 * angle + n).sin()
    radius = scoop_radius * swell * wobble
    Point {
      x: zoom * (out * (n * golden_angle).cos() + radius * angle.cos()),
      y: zoom * (out * (n * golden_angle).sin() + radius * angle.sin()),
    }
  })
}
