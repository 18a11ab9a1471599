// The big picture, which is drawn afresh in every frame.
import browser
import ../game
import ../motion { Ticker }
import ../pen { Pen, start_frame }
import ./land { draw_land }
import ./rainbow { Stripe, draw_rainbow }
import ./sky { draw_rain, draw_sky }
import ./stage { set_stage }

pub view Scene() {
  <canvas
    id="scene"
    role="img"
    aria-label="A rainbow over a village, with a gap in each band"
    on.mount={await animate(element)}
  ></canvas>
}

fn animate(canvas: HTMLCanvasElement) {
  pen = canvas.get_context("2d") else return
  var ticker = Ticker()
  loop {
    ticker.tick(await Window.next_frame())
    stage = set_stage(pen, start_frame(pen), ticker.seconds, 0.0)
    draw_sky(pen, stage)
    draw_rain(pen, stage)
    draw_rainbow(pen, stage, stripes())
    draw_land(pen, stage)
  }
}

fn stripes() -> List<Stripe> {
  game.shift.jobs.map(job => Stripe {
    band: job.band,
    color: job.target,
    patch: none,
    covered: 0.0,
    is_next: job.band == game.shift.job().band,
  })
}
