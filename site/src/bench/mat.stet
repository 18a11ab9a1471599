// The bucket stands on a mat of the target's color, so the two can be compared edge to edge.
import browser
import ../game
import ../motion { Ticker }
import ../pen { Pen, block, start_frame }
import ../rules/bands { shade_of }
import ./bucket { bucket_radius, draw_stirring, draw_unstirred }

pub view Mat() {
  live job = game.shift.job()
  live scoops = game.shift.bucket.size.with_noun("scoop", "scoops")
  live state = if game.shift.is_committed() { "stirred" } else { "not stirred" }

  <figure class.is-dark={shade_of(@job.target).lightness < 0.6}>
    <canvas
      id="mat"
      role="img"
      aria-label="A bucket with {@scoops}, {@state}, on the {@job.band.name} to match"
      on.mount={await animate(element)}
    ></canvas>
    <figcaption>
      if game.phase == :pouring { "Match this {@job.band.name}" } else { "Your mix on the target" }
    </figcaption>
  </figure>
}

fn animate(canvas: HTMLCanvasElement) {
  pen = canvas.get_context("2d") else return
  var ticker = Ticker(), landed = 0.0
  loop {
    ticker.tick(await Window.next_frame())
    count = F64(game.shift.bucket.size)
    landed = ticker.approach(landed, count, 12.0)
    draw(pen, landed)
  }
}

fn draw(pen: Pen, landed: F64) {
  size = start_frame(pen)
  block(pen, 0.0, 0.0, size.x, size.y, "{game.shift.job().target}")
  radius = min(size.y * 0.4, size.x * 0.29)
  pen.translate(size.x - radius * 1.25, size.y / 2.0)
  pen.scale(radius / bucket_radius, radius / bucket_radius)
  if game.shift.stirred() is some(mixed) {
    draw_stirring(pen, game.shift.bucket, mixed, game.progress(:stirring))
  } else {
    draw_unstirred(pen, game.shift.bucket, landed)
  }
}
