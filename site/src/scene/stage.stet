// The scene's coordinates. The origin is at the middle of the canvas's bottom edge, so the sky is
// at negative heights, and the middle of the scene is scaled to fit.
import browser
import ../pen { Pen, Point }

// scene.css uses these two to place things over the scene.
const least_width = 860.0
const least_height = 480.0

// How far the canvas reaches to each side and upward, and what the weather is doing.
pub data Stage { half_width: F64, height: F64, seconds: F64, sunshine: F64 }

pub fn set_stage(pen: Pen, size: Point, seconds: F64, sunshine: F64) -> Stage {
  scale = max(min(size.x / least_width, size.y / least_height), 0.1)
  pen.translate(size.x / 2.0, size.y)
  pen.scale(scale, scale)
  Stage { half_width: size.x / scale / 2.0, height: size.y / scale, seconds, sunshine }
}
