// Keeps time for the canvases and scrolls the page, and holds both still for someone who has asked
// for less motion.
import browser

pub fn is_reduced() -> Bool { Window.matches_media("(prefers-reduced-motion: reduce)") }

// An upright phone has to be scrolled down for the bench's buttons. style.css has this query too.
pub action bring_rainbow_into_sight() {
  restart if running

  if not Window.matches_media("(orientation: portrait) and (width < 34rem)") { return }

  // A new panel takes the focus, which may scroll the page too.
  await next_draw()
  window.scroll_to(top: 0, behavior: if is_reduced() { :instant } else { :smooth })
}

pub type Ticker {
  // How long things have been moving for.
  pub readonly seconds: F64,
  step: F64,
  last_frame: F64?,
  is_still: Bool,
}

pub fn Ticker.new() -> Ticker {
  Ticker { seconds: 0.0, step: 0.0, last_frame: none, is_still: false }
}

pub fn Ticker.tick(edit self, frame_ms: F64) {
  // The first frame is still too, so that things start where they belong.
  @is_still = is_reduced() or @last_frame is none
  @step = (frame_ms - (@last_frame else frame_ms)) / 1000.0
  @last_frame = frame_ms
  if not @is_still { @seconds += @step }
}

// Moves a value toward its goal, quickly at first. A `speed` of 1 takes a few seconds.
pub fn Ticker.approach(self, value: F64, goal: F64, speed: F64) -> F64 {
  if @is_still { goal } else { goal + (value - goal) * (-speed * @step).exp() }
}
