// A phone that's held sideways.
import test_tabs { BrowserTab, css, wait }
import ./helpers { heading, patch_lazily, press_all, rainbow_color, wait_for_a_frame }
import ./phone { Phone }

with test_tabs

const take_back = `[aria-label^="Take back"]`

test "five cans fit beside their target, and then the patch shows with its score" {
  set_time_limit(5m)
  phone = each(Phone { width: 844, height: 390 }, Phone { width: 667, height: 375 })
  tab = phone.open(true)
  patch_lazily(tab, 6)
  expect tab.count(css(".can")) == 5 and tab.is_visible("Match this blue")
  phone.expect_together(tab, ["#mat", ".can", "output", take_back, ".panel .primary"])

  tab.set_reduced_motion(each(true, false))
  for label in ["Pour Mallard Green", "Commit and stir"] { tab.tap(label) }
  wait(3s)
  wait_for_a_frame()
  expect heading(tab) == "62% · The seam shows" and rainbow_color(tab, 36.0, 288.5) == "#00a29d"
  phone.expect_together(tab, ["#scene", "h2"])
}

fn Phone.expect_playable(self, tab: BrowserTab) {
  @expect_together(tab, ["#scene", "#mat", "h2", ".can", "output", take_back, ".panel footer > *"])
  for box in tab.bounding_boxes(css(".can, {take_back}, .panel footer button")) {
    expect min(box.width, box.height) >= 44.0
  }

  expect not tab.overflows_horizontally(css("html, .panel, .can, .counter"))
}

// The last two sizes are the largest phone, and a small one whose browser is showing its bars.
test "every screen of a storm keeps the rainbow in sight, with controls that suit a thumb" {
  set_time_limit(5m)
  (width, height) = each((844, 390), (667, 375), (956, 440), (640, 300))
  phone = Phone { width, height }
  tab = phone.open(false)
  for _ in 0..7 {
    phone.expect_playable(tab)
    cans = tab.bounding_boxes(css(".can"))
    for _ in 0..16 { tab.press("1") }
    expect tab.bounding_boxes(css(".can")) == cans
    tab.tap("Commit and stir")
    wait(2s)
    expect tab.is_visible("Up it goes…")
    phone.expect_playable(tab)
    wait(1s)
    phone.expect_together(tab, ["#scene", "h2", ".panel footer button"])
    expect tab.texts(css(".panel footer button"))[..2] == ["Copy link", "Tinker with it"]

    tab.scroll_by(css(".note"), 0.0, 1000.0)
    tab.tap("Tinker with it")
    phone.expect_playable(tab)
    tab.press("n")
  }

  expect heading(tab).starts_with("The rainbow is whole")
  phone.expect_together(tab, ["#scene", "h2"])
}

test "a message covers neither the rainbow nor the controls" {
  phone = Phone { width: 667, height: 375 }
  tab = phone.open(true)
  tab.store(:unsent, "logbook", "rain")
  phone.expect_together(tab, ["#scene", ".panel", "[data-kind=warning]"])
  tab.set_storage_full(true)
  patch_lazily(tab, 1)
  phone.expect_together(tab, ["#scene", ".panel", "[data-kind=error]"])
}

test "every screen of a round fits as a storm's does" {
  set_time_limit(5m)
  phone = each(Phone { width: 667, height: 375 }, Phone { width: 640, height: 300 })
  tab = phone.open(true, "/?practice=primrose&round=999999")
  for _ in 0..3 {
    phone.expect_playable(tab)
    phone.expect_together(tab, ["hgroup", ".tools button"])
    press_all(tab, "1sn")
  }

  phone.expect_together(tab, ["#scene", "h2", ".sample", ".panel footer > *"])
}
