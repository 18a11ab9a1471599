// The bucket stands on a mat of the target's color, so the two can be compared edge to edge.
import browser
import ../game
import ../motion { Ticker }
import ../pen { Pen, block, start_frame }
import ../rules/bands { shade_of }
import ./bucket { bucket_radius, draw_bucket }

pub view Mat() {
  live job = game.shift.job()
  live scoops = game.shift.bucket.size.with_noun("scoop", "scoops")

  <figure class.is-dark={shade_of(@job.target).lightness < 0.6}>
    <canvas
      id="mat"
      role="img"
      aria-label="A bucket with {@scoops}, on a mat of the {@job.band.name} to match"
      on.mount={await animate(element)}
    ></canvas>
    <figcaption>"Match this {@job.band.name}"</figcaption>
  </figure>
}

fn animate(canvas: HTMLCanvasElement) {
  pen = canvas.get_context("2d") else return
  var ticker = Ticker(), landed = 0.0
  loop {
    ticker.tick(await Window.next_frame())
    count = F64(game.shift.bucket.size)
    landed = ticker.approach(landed, count, 12.0)
    draw(pen, landed)
  }
}

fn draw(pen: Pen, landed: F64) {
  size = start_frame(pen)
  block(pen, 0.0, 0.0, size.x, size.y, "{game.shift.job().target}")
  radius = min(size.y * 0.4, size.x * 0.29)
  pen.translate(size.x - radius * 1.25, size.y / 2.0)
  pen.scale(radius / bucket_radius, radius / bucket_radius)
  draw_bucket(pen, game.shift.bucket, landed)
}
