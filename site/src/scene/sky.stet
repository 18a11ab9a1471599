// The sky, which clears as the rainbow is mended.
import browser
import math { tau }
import ../pen { Pen, disc, fade, scatter }
import ./stage { Stage }

fn sky_gradient(pen: Pen, stage: Stage) -> CanvasGradient {
  gradient = pen.create_linear_gradient(0, -stage.height, 0, -60)
  gradient.add_color_stop(0, fade("#2b3350", "#2f7fd0", stage.sunshine))
  gradient.add_color_stop(1, fade("#a3adc2", "#e9f6fb", stage.sunshine))
  gradient
}

pub fn draw_sky(pen: Pen, stage: Stage) {
  pen.fill_style = sky_gradient(pen, stage)
  pen.fill_rect(-stage.half_width, -stage.height, 2.0 * stage.half_width, stage.height)

  lap = 2.0 * stage.half_width + 400.0
  for i in 0..9 {
    drift = stage.seconds * (3.0 + 5.0 * scatter(i + 40))
    x = (lap * F64(i) * 0.382 + drift).floor_mod(lap) - lap / 2.0
    y = -170.0 - (stage.height - 300.0) * F64(i) / 8.0
    color = fade("#66708f", "#ffffff", stage.sunshine)
    pen.global_alpha = 0.45 + 0.3 * scatter(i + 7)
    draw_cloud(pen, x, y, 0.6 + 0.7 * scatter(i + 20) - 0.2 * stage.sunshine, color)
  }

  pen.global_alpha = 1
}

// Each puff's place along the cloud's flat base, and its radius.
const puffs = [(-78.0, 20.0), (-44.0, 34.0), (4.0, 48.0), (52.0, 32.0), (84.0, 18.0)]

fn draw_cloud(pen: Pen, x: F64, y: F64, size: F64, color: Str) {
  pen.fill_style = color
  pen.begin_path()
  pen.rect(x - 78.0 * size, y - 18.0 * size, 162.0 * size, 18.0 * size)
  for (along, radius) in puffs {
    pen.move_to(x + along * size, y - radius * size)
    pen.arc(x + along * size, y - radius * size, radius * size, 0, tau)
  }

  pen.fill()
}

// The last of the rain, which has stopped by the time that half of the sun is out.
pub fn draw_rain(pen: Pen, stage: Stage) {
  drops = (stage.half_width * 0.2 * (1.0 - 2.0 * stage.sunshine)).to_int_clamped(0, 300)
  pen.stroke_style = "rgb(225 235 255 / 0.3)"
  pen.line_width = 1.2
  pen.begin_path()
  for i in 0..drops {
    fallen = (scatter(i + 500) + stage.seconds * (0.7 + 0.4 * scatter(i + 900))).floor_mod(1.0)
    x = (2.0 * scatter(i + 1) - 1.0) * (stage.half_width + 40.0) + 40.0 - 80.0 * fallen
    y = (fallen - 1.0) * stage.height
    pen.move_to(x, y)
    pen.line_to(x - 2.5, y + 15.0)
  }

  pen.stroke()
}
