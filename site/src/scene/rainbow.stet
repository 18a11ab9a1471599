// The rainbow, with its gaps and patches. Angles are in radians, clockwise from straight up.
import browser
import colors { Color }
import math { pi }
import ../pen { Pen, Point, between, trace_through }
import ../rules/bands { Band }
import ./stage { Stage }

const center_y = -40.0
const outer_radius = 410.0
const band_width = 27.0
const gap_length = 130.0

// A band as it's to be drawn. `covered` is how much of its gap the patch has filled, from 0 to 1.
pub data Stripe { band: Band, color: Color, patch: Color?, covered: F64, is_next: Bool }

// The gaps are staggered, so that each has whole bands beside it.
table gap_degrees(band: Band) -> F64 {
  :red    => -20.0
  :orange => 22.0
  :yellow => -48.0
  :green  => -2.0
  :blue   => 36.0
  :indigo => -32.0
  :violet => 14.0
}

// A practice round leaves four bands whole, and those have no target to take their color from.
table whole_color(band: Band) -> Color {
  :red    => colors.rgb(229, 77, 88)
  :orange => colors.rgb(250, 156, 74)
  :yellow => colors.rgb(252, 220, 96)
  :green  => colors.rgb(98, 192, 108)
  :blue   => colors.rgb(52, 156, 214)
  :indigo => colors.rgb(74, 86, 172)
  :violet => colors.rgb(160, 92, 190)
}

fn radius_of(band: Band) -> F64 { outer_radius - band_width * (F64(Int(band)) + 0.5) }

fn angle_in_gap(band: Band, along: F64) -> F64 {
  gap_degrees(band).to_radians() + (along - 0.5) * gap_length / radius_of(band)
}

// `along` goes from 0 at the gap's left end to 1 at its right, and `across` from -1 at the band's
// inner edge to 1 at its outer.
pub fn point_in_gap(band: Band, along: F64, across: F64 = 0.0) -> Point {
  angle = angle_in_gap(band, along)
  radius = radius_of(band) + across * band_width / 2.0
  Point { x: radius * angle.sin(), y: center_y - radius * angle.cos() }
}

// A band that has no stripe has no gap.
pub fn draw_rainbow(pen: Pen, stage: Stage, stripes: [Stripe]) {
  pen.line_cap = :butt
  draw_glow(pen, stage)
  for band in Band.all {
    if not stripes.any(stripe => stripe.band == band) {
      stroke_arc(pen, band, -pi / 2.0, pi / 2.0, whole_color(band))
    }
  }

  for stripe in stripes { draw_stripe(pen, stripe) }
  pen.line_cap = :round
  for stripe in stripes {
    if stripe.is_next { draw_chalk_line(pen, stage, stripe.band) }
  }
}

fn stroke_arc(pen: Pen, band: Band, from: F64, to: F64, color: Color) {
  pen.stroke_style = "{color}"

  // The bands overlap a little, or the sky would show between them.
  pen.line_width = band_width + 0.8
  pen.begin_path()
  pen.arc(0, center_y, radius_of(band), from - pi / 2.0, to - pi / 2.0)
  pen.stroke()
}

fn draw_glow(pen: Pen, stage: Stage) {
  glow = pen.create_radial_gradient(0, center_y, 120, 0, center_y, outer_radius + 60.0)
  bright = "rgb(255 255 255 / {between(0.2, 0.6, stage.sunshine)})"
  glow.add_color_stop(0, "rgb(255 255 255 / 0)")
  glow.add_color_stop(0.3, bright)
  glow.add_color_stop(0.8, bright)
  glow.add_color_stop(1, "rgb(255 255 255 / 0)")
  pen.fill_style = glow
  pen.fill_rect(-500, -520, 1000, 520)
}

// The patch goes behind the band and shows through its gap, so a perfect one leaves no seam.
fn draw_stripe(pen: Pen, stripe: Stripe) {
  band = stripe.band
  if stripe.patch is some(patch) {
    end = angle_in_gap(band, between(-0.1, 1.1, stripe.covered))
    stroke_arc(pen, band, angle_in_gap(band, -0.1), end, patch)
  }

  pen.save()
  trace_gap(pen, band)
  pen.rect(-500, -500, 1000, 500)
  pen.clip(:evenodd)
  stroke_arc(pen, band, -pi / 2.0, pi / 2.0, stripe.color)
  pen.restore()
}

// How far a torn end juts along the gap, at each step across the band.
const tear = [(0.05, -0.55), (-0.04, -0.15), (0.04, 0.25), (-0.03, 0.6)]

fn trace_gap(pen: Pen, band: Band) {
  var outline = List<Point>()
  for (jut, across) in tear { outline.push(point_in_gap(band, jut, across)) }
  for i in 0..=16 { outline.push(point_in_gap(band, F64(i) / 16.0, 1.1)) }
  for (jut, across) in tear { outline.push(point_in_gap(band, 1.0 + jut, -across)) }
  for i in reverse 0..=16 { outline.push(point_in_gap(band, F64(i) / 16.0, -1.1)) }
  trace_through(pen, outline)
  pen.close_path()
}

fn draw_chalk_line(pen: Pen, stage: Stage, band: Band) {
  pen.save()
  trace_gap(pen, band)
  pen.stroke_style = "rgb(20 28 56 / 0.55)"
  pen.line_width = 4.5
  pen.stroke()
  pen.set_line_dash([7.0, 7.0])
  pen.line_dash_offset = -12.0 * stage.seconds
  pen.stroke_style = "white"
  pen.line_width = 2.5
  pen.stroke()
  pen.restore()
}
