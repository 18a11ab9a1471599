// The page's address says which storm is being played. Without one, it's today's.
import browser
import router
import time
import ./rules/storm { StormNumber }

// This doesn't follow the clock, so that midnight can't take a storm away from someone.
var today = todays_storm()

pub live storm = number_in(router.query("storm")) else @today

fn number_in(text: Text?) -> StormNumber? { StormNumber.of(try (try text).to_int()) }

// Each day's storm is numbered by the days since 1970, on the player's own calendar.
fn todays_storm() -> StormNumber { StormNumber.of(local_time().ms() / 24h.ms()) else 1 }

fn local_time() -> Moment { Clock.now() + 1m * Window.utc_offset_minutes() }

pub fn local_date() -> time.Date { time.date(local_time()) }

pub fn go_to_todays_storm() { router.push("?storm={todays_storm()}") }

// Six digits keep these clear of the days to come.
pub fn go_to_another_storm() { router.push("?storm={100_000 + Random.below(900_000)}") }

pub fn link_to(number: StormNumber) -> Text {
  "{window.location.origin}{window.location.pathname}?storm={number}"
}
