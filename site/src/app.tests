import test_tabs { BrowserTab, css, open_blank_tab, wait }
import ./helpers { open_still, patch_lazily, press_all, storm_in, todays_number }

with test_tabs

test "a link names its storm" {
  tab = open_still("/?storm=1")
  expect tab.is_visible("After Storm Barnaby, No. 1")
}

// The page runs as JavaScript, and the rules' own tests as native code. Both have to agree.
test "a link gives the best recipes that are pinned for its storm" {
  set_time_limit(2m)
  tab = open_still("/?storm=999999")
  var cans = List<Int>(), best = List<Text>()
  for _ in 0..7 {
    cans.push(tab.count(css(".can")))
    press_all(tab, "1s")
    best += tab.texts(css("#best p"))
    tab.press("n")
  }

  expect cans == [2, 3, 3, 3, 4, 4, 5]
  expect best == [
    "7 Marigold Yellow + 1 Foxglove Pink",
    "2 Foxglove Pink + 5 Puddle Blue",
    "2 Puddle Blue + 3 Lime Green",
    "4 Cloud White + 1 Marigold Yellow + 1 Apricot Orange",
    "4 Cloud White + 1 Poppy Red + 1 Foxglove Pink",
    "1 Bluebell Blue + 5 Puddle Blue + 1 Mallard Green",
    "4 Foxglove Pink + 1 Thunder Blue + 3 Mallard Green",
  ]
}

test "an address that names no real storm opens today's" {
  set_time_limit(2m)
  tab = open_still("/")
  today = todays_number()
  expect storm_in(tab) == today
  for wrong in ["0", "-4", "1000000", "rain", ""] {
    tab.visit("/?storm={wrong}")
    expect storm_in(tab) == today
  }
}

test "every screen fits a phone, and the cans stay put as they're poured" {
  set_time_limit(2m)
  tab = open_still()
  tab.resize(360, 740)
  patch_lazily(tab, 6)
  before = tab.bounding_box("Pour Cloud White")
  tab.press("1")
  expect tab.bounding_box("Pour Cloud White") == before
  for key in ["2", "s", "t", "n"] {
    tab.press(key)
    expect not tab.overflows_horizontally(css("html"))
  }

  tab.click("Logbook")
  expect not tab.overflows_horizontally(css("dialog"))
}

test "random clicks and reloads don't break the page" {
  set_time_limit(3m)
  open_still().run_random_steps(60)
}

test "muting is remembered" {
  tab = open_still()
  expect tab.attribute("Mute", "aria-pressed") == "false"
  tab.click("Mute")
  tab.reload()
  expect tab.attribute("Mute", "aria-pressed") == "true"
}

fn open_in_zone(zone: Str) -> BrowserTab {
  tab = open_blank_tab(browser: zone)
  tab.set_time_zone(zone)
  tab.visit("/")
  tab
}

test "today's storm goes by the player's own calendar" {
  set_time_limit(2m)
  hour = Clock.now().ms() / 3_600_000
  expect storm_in(open_in_zone("Pacific/Kiritimati")) == (hour + 14) / 24
  expect storm_in(open_in_zone("Pacific/Pago_Pago")) == (hour - 11) / 24
}

test "midnight doesn't take today's storm away, though the logbook leads to the new one" {
  set_time_limit(2m)
  tab = open_still("/")
  today = todays_number()
  tab.press("1")
  tab.hide()
  wait(24h)
  tab.show()
  tab.press("1")
  expect storm_in(tab) == today and tab.is_visible("2 of 16 scoops")
  tab.click("Logbook")
  tab.click("Today's storm")
  expect storm_in(tab) == today + 1
}
