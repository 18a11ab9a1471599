// The day that it is on the player's own calendar.
import time
import ./rules/storm { StormNumber }

pub fn today() -> time.Date { time.date(local_time()) }

// Each day's storm is numbered by the days since 1970.
pub fn todays_storm() -> StormNumber { StormNumber.of(local_time().ms() / 24h.ms()) else 1 }

fn local_time() -> Moment { Clock.now() + 1m * Window.utc_offset_minutes() }
