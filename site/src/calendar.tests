import test_tabs { BrowserTab, open_blank_tab }
import ./helpers { storm_in }

with test_tabs

fn open_in_zone(zone: Str) -> BrowserTab {
  tab = open_blank_tab(browser: zone)
  tab.set_time_zone(zone)
  tab.visit("/")
  tab
}

test "today's storm goes by the player's own calendar" {
  set_time_limit(2m)
  hour = Clock.now().ms() / 3_600_000
  expect storm_in(open_in_zone("Pacific/Kiritimati")) == (hour + 14) / 24
  expect storm_in(open_in_zone("Pacific/Pago_Pago")) == (hour - 11) / 24
}
