// The big picture, which is drawn afresh in every frame.
import browser
import ../game
import ../motion { Ticker }
import ../pen { Pen, start_frame }
import ../rules/mixing { mix }
import ./land { draw_land }
import ./rainbow { Stripe, draw_rainbow }
import ./sky { draw_rain, draw_sky }
import ./stage { set_stage }

pub view Scene() {
  <canvas
    id="scene"
    role="img"
    aria-label="A rainbow over a village, with {game.scores.size} of its 7 gaps patched"
    on.mount={await animate(element)}
  ></canvas>
}

fn animate(canvas: HTMLCanvasElement) {
  pen = canvas.get_context("2d") else return
  var ticker = Ticker(), sunshine = 0.0
  loop {
    ticker.tick(await Window.next_frame())
    sunshine = ticker.approach(sunshine, wanted_sunshine(), 1.2)
    stage = set_stage(pen, start_frame(pen), ticker.seconds, sunshine)
    draw_sky(pen, stage)
    draw_rain(pen, stage)
    draw_rainbow(pen, stage, stripes())
    draw_land(pen, stage)
  }
}

fn stripes() -> List<Stripe> {
  shift = game.shift
  List.filled_by(shift.jobs.size, i => Stripe {
    band: shift.jobs[i].band,
    color: shift.jobs[i].target,
    patch: shift.patches.get(i).map(patch => mix(patch)),
    covered: if i == shift.at { game.progress(:painting) } else { 1.0 },
    is_next: i == shift.at and game.progress(:painting) == 0.0,
  })
}

// Each patch lets a little more sun through.
fn wanted_sunshine() -> F64 { F64(game.scores.size) / F64(game.shift.jobs.size) }
