// The big picture, which is drawn afresh in every frame.
import browser
import colors { Color }
import ../game
import ../motion { Ticker }
import ../pen { Pen, Point, between, eased, start_frame }
import ../rules/judging { Score, average, verdict }
import ../rules/mixing { can_color }
import ./crew { draw_crew }
import ./crowd { draw_crowd, remark }
import ./land { draw_land }
import ./rainbow { Stripe, draw_rainbow, point_in_gap }
import ./sky { draw_rain, draw_sky }
import ./stage { Stage, set_stage }

// What the village is reacting to, if anything.
live opinion = score_in_view().map(score => verdict(score))

fn score_in_view() -> Score? {
  if game.phase == :finished { average(game.scores) } else { game.scores.get(game.shift.at) }
}

pub view Scene() {
  <canvas
    id="scene"
    role="img"
    aria-label="A rainbow over a village, with {game.scores.size} of its {game.shift.jobs.size} gaps patched"
    on.mount={await animate(element)}
  ></canvas>
  if @opinion is some(given) {
    <p class="remark">{remark(given, game.rainbow.number + game.shift.at)}</p>
  }
}

fn animate(canvas: HTMLCanvasElement) {
  pen = canvas.get_context("2d") else return
  var ticker = Ticker(), sunshine = 0.0, roller = crew.parked
  loop {
    ticker.tick(await Window.next_frame())
    sunshine = ticker.approach(sunshine, wanted_sunshine(), 1.2)
    goal = wanted_roller()
    speed = if game.phase == :painting { 30.0 } else { 3.5 }
    roller.x = ticker.approach(roller.x, goal.x, speed)
    roller.y = ticker.approach(roller.y, goal.y, speed)
    draw(pen, set_stage(pen, start_frame(pen), ticker.seconds, sunshine), roller)
  }
}

fn draw(pen: Pen, stage: Stage, roller: Point) {
  draw_sky(pen, stage)
  draw_rain(pen, stage)
  draw_rainbow(pen, stage, stripes())
  draw_land(pen, stage)
  draw_crew(pen, roller, paint_on_roller(), game.shift.job().cans.map(can_color))
  draw_crowd(pen, stage, @opinion)
}

fn paint_on_roller() -> Color? {
  if game.progress(:stirring) < 1.0 { return none }
  game.shift.patch_color(game.shift.at)
}

fn covered() -> F64 { eased(game.progress(:painting)) }

fn stripes() -> List<Stripe> {
  shift = game.shift
  List.filled_by(shift.jobs.size, i => Stripe {
    band: shift.jobs[i].band,
    color: shift.jobs[i].target,
    patch: shift.patch_color(i),
    covered: if i == shift.at { covered() } else { 1.0 },
    is_next: i == shift.at and covered() == 0.0,
  })
}

// Each patch lets a little more sun through.
fn wanted_sunshine() -> F64 { F64(game.scores.size) / F64(game.shift.jobs.size) }

// The painter waits at the left of the gap, rolls across it, and ends up clear of the patch.
fn wanted_roller() -> Point {
  if game.phase == :finished { return crew.parked }
  point_in_gap(game.shift.job().band, between(-0.14, 1.2, covered()))
}
