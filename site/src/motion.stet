// Keeps time for the canvases, and holds them still for someone who has asked for less motion.

pub fn is_reduced() -> Bool { Window.matches_media("(prefers-reduced-motion: reduce)") }

pub type Ticker {
  // How long things have been moving for.
  pub readonly seconds: F64,
  step: F64,
  last_frame: F64?,
  is_still: Bool,
}

pub fn Ticker.new() -> Ticker {
  Ticker { seconds: 0.0, step: 0.0, last_frame: none, is_still: false }
}

pub fn Ticker.tick(edit self, frame_ms: F64) {
  // The first frame is still too, so that things start where they belong.
  @is_still = is_reduced() or @last_frame is none
  @step = (frame_ms - (@last_frame else frame_ms)) / 1000.0
  @last_frame = frame_ms
  if not @is_still { @seconds += @step }
}

// Moves a value toward its goal, quickly at first. A `speed` of 1 takes a few seconds.
pub fn Ticker.approach(self, value: F64, goal: F64, speed: F64) -> F64 {
  if @is_still { goal } else { goal + (value - goal) * (-speed * @step).exp() }
}
