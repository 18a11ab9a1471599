// The hills, and the village that has to live with the result.
import browser
import ../pen { Pen, Point, block, disc, fade, line, oval, polygon, scatter, trace_through }
import ./stage { Stage }

data Hill { height: F64, swell: F64, length: F64, wet: Text, dry: Text }

const far = Hill { height: 98.0, swell: 22.0, length: 125.0, wet: "#5d7581", dry: "#9ccbb0" }
const middle = Hill { height: 66.0, swell: 12.0, length: 165.0, wet: "#466761", dry: "#74b97c" }
const near = Hill { height: 30.0, swell: 3.0, length: 260.0, wet: "#33524a", dry: "#4f9f5e" }

// The hills dip in the middle, to show off the rainbow.
fn Hill.top_at(self, x: F64) -> F64 {
  -@height + @swell * ((x / @length).cos() + 0.35 * (x / @length * 2.3 + 1.0).sin())
}

pub fn draw_land(pen: Pen, stage: Stage) {
  draw_hill(pen, stage, far)
  for x in [-820.0, -640.0, -610.0, -470.0, -170.0, 500.0, 528.0, 690.0, 900.0] {
    draw_tree(pen, stage, x, middle.top_at(x) + 4.0)
  }

  draw_steeple(pen, stage, -292.0, middle.top_at(-292.0) + 6.0)
  for i, x in [-540.0, -420.0, -372.0, -326.0, -240.0, 385.0, 440.0, 610.0] {
    draw_house(pen, stage, x, middle.top_at(x) + 5.0, 20.0 + 12.0 * scatter(i + 3))
  }

  draw_hill(pen, stage, middle)
  draw_hill(pen, stage, near)
}

fn draw_hill(pen: Pen, stage: Stage, hill: Hill) {
  var outline: List<Point> = [Point { x: -stage.half_width, y: 0.0 }]
  for i in 0..=120 {
    x = stage.half_width * (F64(i) / 60.0 - 1.0)
    outline.push(Point { x, y: hill.top_at(x) })
  }

  outline.push(Point { x: stage.half_width, y: 0.0 })
  trace_through(pen, outline)
  pen.fill_style = fade(hill.wet, hill.dry, stage.sunshine)
  pen.fill()
}

fn draw_tree(pen: Pen, stage: Stage, x: F64, y: F64) {
  oval(pen, x, y - 30.0, 13.0, 21.0, fade("#2f4d4a", "#3f8f5c", stage.sunshine))
  line(pen, x, y, x, y - 24.0, 2.5, "#3b3536")
}

fn wall_color(stage: Stage) -> Text { fade("#b4b8c2", "#fff8ea", stage.sunshine) }

fn roof_color(stage: Stage) -> Text { fade("#5b4a58", "#c5634d", stage.sunshine) }

fn draw_house(pen: Pen, stage: Stage, x: F64, y: F64, height: F64) {
  eaves = y - height
  block(pen, x + 6.0, eaves - 17.0, 5.0, 14.0, wall_color(stage))
  block(pen, x - 17.0, eaves, 34.0, height + 6.0, wall_color(stage))
  polygon(
    pen,
    [(x - 21.0, eaves + 1.0), (x, eaves - 17.0), (x + 21.0, eaves + 1.0)],
    roof_color(stage),
  )

  // The lamps go out as the sun returns.
  window_color = fade("#ffd977", "#587392", stage.sunshine)
  for left in [x - 10.0, x + 4.0] { block(pen, left, eaves + 5.0, 6.0, 7.0, window_color) }
}

fn draw_steeple(pen: Pen, stage: Stage, x: F64, y: F64) {
  block(pen, x - 10.0, y - 54.0, 20.0, 58.0, wall_color(stage))
  polygon(pen, [(x - 13.0, y - 53.0), (x, y - 88.0), (x + 13.0, y - 53.0)], roof_color(stage))
  disc(pen, x, y - 42.0, 4.5, "#587392")
}
