// The truck, and the painter at the top of its very long ladder.
import browser
import colors { Color }
import ../pen { Pen, Point, between, block, disc, line, polygon }

const pivot = Point { x: -28.0, y: -62.0 }

// Where the roller rests when the work is done.
pub const parked = Point { x: -16.0, y: -168.0 }

// How far the painter's feet are from the roller.
const reach = Point { x: -16.0, y: 74.0 }

const dark = "#262b3d"
const overalls = "#fdfdfb"
const skin = "#e2a880"

pub fn draw_crew(pen: Pen, roller: Point, paint: Color?, cans: [Color]) {
  feet = Point { x: roller.x + reach.x, y: roller.y + reach.y }
  draw_ladder(pen, feet)
  draw_truck(pen, cans)
  pen.save()
  pen.translate(feet.x, feet.y)
  draw_roller(pen, paint)
  draw_painter(pen)
  pen.restore()
}

fn draw_ladder(pen: Pen, top: Point) {
  length = (top.x - pivot.x).hypot(top.y - pivot.y)
  pen.save()
  pen.translate(pivot.x, pivot.y)
  pen.rotate((top.y - pivot.y).atan2(top.x - pivot.x))
  for side in [-5.0, 5.0] { line(pen, 0.0, side, length, side, 2.2, dark) }
  for rung in 1..(length / 11.0).to_int_clamped(1, 99) {
    along = length - 11.0 * F64(rung)
    line(pen, along, -5.0, along, 5.0, 1.5, dark)
  }

  pen.restore()
}

fn draw_truck(pen: Pen, cans: [Color]) {
  for i, can in cans {
    x = between(-12.0, 36.0, F64(i) / 4.0)
    block(pen, x, -62.0, 10.0, 14.0, "#d5d9e0", corner: 1.5)
    block(pen, x, -59.0, 10.0, 7.0, "{can}")
  }

  polygon(pen, [(-44.0, -48.0), (-34.0, -68.0), (-22.0, -68.0), (-16.0, -48.0)], dark)
  block(pen, -62.0, -49.0, 114.0, 27.0, "#fbf3df", corner: 4.0)
  block(pen, 50.0, -70.0, 30.0, 48.0, "#d9503f", corner: 8.0)
  block(pen, 66.0, -47.0, 30.0, 25.0, "#d9503f", corner: 8.0)
  block(pen, 57.0, -64.0, 17.0, 15.0, "#cfe8f5", corner: 4.0)
  disc(pen, 93.0, -38.0, 3.5, "#ffe28a")
  pen.font = "bold 10px sans-serif"
  pen.fill_style = dark
  pen.fill_text("RAINBOW REPAIRS", -55, -37, 100)
  for x in [-36.0, 70.0] {
    disc(pen, x, -20.0, 11.5, dark)
    disc(pen, x, -20.0, 4.5, "#c9cdd4")
  }
}

// From here on, the pen's origin is at the painter's feet.
fn draw_roller(pen: Pen, paint: Color?) {
  (x, y) = (-reach.x, -reach.y)
  line(pen, 11.0, -20.0, x, y + 12.0, 2.2, dark)
  block(pen, x - 6.0, y - 14.5, 12.0, 29.0, dark, corner: 5.0)
  block(
    pen,
    x - 4.5,
    y - 13.0,
    9.0,
    26.0,
    if paint is some(wet) { "{wet}" } else { "#f1ede4" },
    corner: 4.0,
  )
}

fn draw_painter(pen: Pen) {
  block(pen, -7.0, -31.0, 14.0, 24.0, overalls, corner: 6.0)
  line(pen, 2.0, -25.0, 12.0, -30.0, 4.5, overalls)
  disc(pen, 12.5, -31.0, 2.8, skin)
  disc(pen, 0.0, -37.0, 6.5, skin)
  block(pen, -7.0, -46.0, 13.0, 7.0, "#d9503f", corner: 3.5)
  line(pen, 2.0, -40.5, 10.0, -42.5, 2.4, "#d9503f")
  disc(pen, 3.0, -37.0, 0.9, dark)
  block(pen, -14.0, -15.0, 28.0, 17.0, dark, corner: 3.0)
  block(pen, -11.0, -11.0, 22.0, 3.0, "#fbf3df")
}
