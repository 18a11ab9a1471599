// The state of the game.
import router
import ./rules/pigments { Pigment }
import ./rules/shift { Shift }
import ./rules/storm { StormNumber, jobs_after }

pub var storm: StormNumber = storm_in_address() else todays_storm()
pub var shift = Shift(jobs_after(@storm))

fn storm_in_address() -> StormNumber? { StormNumber.of(try (try router.query("storm")).to_int()) }

// Each day's storm is numbered by the days since 1970, on the player's own calendar.
fn todays_storm() -> StormNumber {
  local_ms = Clock.now().ms() + Window.utc_offset_minutes() * 60_000
  StormNumber.of(local_ms / 24h.ms()) else 1
}

pub fn pour(pigment: Pigment) { @shift.pour(pigment) }

pub fn take_back(pigment: Pigment) { @shift.take_back(pigment) }

pub fn empty_bucket() { @shift.empty_bucket() }
