// A phone that's held upright, where the rainbow comes into sight when there's something new on it.
import test_tabs { BrowserTab, css, wait }
import ./helpers { heading, open_still, patch_lazily, plum_round }
import ./phone { Phone }

with test_tabs

fn scroll_down(tab: BrowserTab) {
  tab.scroll_by(css(".panel h2"), 0.0, 2000.0)
  wait(1s)
}

test "every screen fits a phone, and the cans stay put as they're poured" {
  set_time_limit(2m)
  tab = open_still()
  tab.resize(360, 740)
  patch_lazily(tab, 6)
  before = tab.bounding_box("Pour Cloud White")
  tab.press("1")
  expect tab.bounding_box("Pour Cloud White") == before
  for key in ["2", "s", "t", "n"] {
    tab.press(key)
    expect not tab.overflows_horizontally(css("html"))
  }

  tab.click("Logbook")
  expect not tab.overflows_horizontally(css("dialog"))
}

test "the whole arch is in sight as the patch is painted, and then so is its score" {
  set_time_limit(3m)
  (width, height) = each((375, 553), (320, 553), (390, 664))
  phone = Phone { width, height }
  tab = phone.open(false)
  tab.tap("Pour Lime Green")
  scroll_down(tab)
  expect not phone.has_in_sight(tab, "#scene")
  tab.tap("Commit and stir")
  wait(1.5s)
  expect tab.is_visible("Up it goes…") and phone.has_in_sight(tab, "#scene")
  wait(2s)
  expect heading(tab) == "66% · The seam shows"
  expect phone.has_in_sight(tab, "#scene") and phone.has_in_sight(tab, "h2")
}

test "See the rainbow shows the whole arch" {
  set_time_limit(2m)
  phone = Phone { width: 375, height: 553 }
  tab = phone.open(true)
  patch_lazily(tab, 6)
  for label in ["Pour Mallard Green", "Commit and stir"] { tab.tap(label) }
  scroll_down(tab)
  tab.tap("See the rainbow")
  wait(1s)
  expect heading(tab) == "The rainbow is whole: 61%" and phone.has_in_sight(tab, "#scene")
}

test "every patch of a storm or a round goes up in sight, and the page can then be scrolled" {
  set_time_limit(5m)
  (width, height, is_still, address, gaps) = each(
    (320, 553, false, "/?storm=1", 7),
    (375, 553, true, "/?storm=1", 7),
    (320, 553, true, plum_round, 3),
    (390, 664, true, plum_round, 3),
    (540, 600, false, plum_round, 3),
  )
  phone = Phone { width, height }
  tab = phone.open(is_still, address)
  for gap in 1..=gaps {
    tab.press("1")
    scroll_down(tab)
    if gap % 2 == 0 { tab.press("s") } else { tab.tap("Commit and stir") }
    for _ in 0..2 {
      wait(1.5s)
      expect phone.has_in_sight(tab, "#scene")
    }

    expect heading(tab).contains("% · ") and phone.has_in_sight(tab, "h2")
    scroll_down(tab)
    expect not phone.has_in_sight(tab, "#scene")
    tab.tap(css(".panel .primary"))
    wait(1s)
  }

  expect heading(tab).starts_with("The rainbow is whole") and phone.has_in_sight(tab, "#scene")
}

test "the warning of a failed save covers neither the arch, the score nor the way on" {
  set_time_limit(2m)
  phone = Phone { width: 320, height: 553 }
  tab = phone.open(true)
  tab.set_storage_full(true)
  for label in ["Pour Lime Green", "Commit and stir"] { tab.tap(label) }
  wait(1s)
  warning = tab.bounding_box(css(".toast"))
  for part in ["#scene", "h2"] {
    expect phone.has_in_sight(tab, part) and not tab.bounding_box(css(part)).overlaps(warning)
  }

  scroll_down(tab)
  expect not tab.bounding_box("Next gap").overlaps(warning)
}

test "a commit doesn't scroll a window that isn't a phone's" {
  set_time_limit(2m)
  (width, height) = each((1280, 500), (700, 720))
  phone = Phone { width, height }
  tab = phone.open(false)
  tab.press("1")
  scroll_down(tab)
  sky = tab.bounding_box(css("#scene"))
  tab.tap("Commit and stir")
  wait(1.5s)
  expect sky.y < 0.0 and tab.bounding_box(css("#scene")) == sky
}
