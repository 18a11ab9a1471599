// On an upright phone, the rainbow comes into sight when there's something new on it.
import test_tabs { BrowserTab, css, open_blank_tab, wait }
import ./helpers { heading, patch_lazily, plum_round }

with test_tabs

fn open_phone(width: Int, height: Int, is_still: Bool, address: Str = "/?storm=1") -> BrowserTab {
  tab = open_blank_tab()
  tab.add_touch_screen()
  tab.resize(width, height)
  tab.set_reduced_motion(is_still)
  tab.set_frame_rate(4)
  tab.visit(address)
  tab
}

fn is_in_sight(tab: BrowserTab, selector: Str, height: Int) -> Bool {
  box = tab.bounding_box(css(selector))
  box.y >= 0.0 and box.y + box.height <= F64(height)
}

fn scroll_down(tab: BrowserTab) {
  tab.scroll_by(css(".panel h2"), 0.0, 2000.0)
  wait(1s)
}

test "the whole arch is in sight as the patch is painted, and then so is its score" {
  set_time_limit(3m)
  (width, height) = each((375, 553), (320, 553), (390, 664))
  tab = open_phone(width, height, false)
  tab.tap("Pour Lime Green")
  scroll_down(tab)
  expect not is_in_sight(tab, "#scene", height)
  tab.tap("Commit and stir")
  wait(1.5s)
  expect tab.is_visible("Up it goes…") and is_in_sight(tab, "#scene", height)
  wait(2s)
  expect heading(tab) == "66% · The seam shows"
  expect is_in_sight(tab, "#scene", height) and is_in_sight(tab, "h2", height)
}

test "See the rainbow shows the whole arch" {
  set_time_limit(2m)
  tab = open_phone(375, 553, true)
  patch_lazily(tab, 6)
  for label in ["Pour Mallard Green", "Commit and stir"] { tab.tap(label) }
  scroll_down(tab)
  tab.tap("See the rainbow")
  wait(1s)
  expect heading(tab) == "The rainbow is whole: 61%" and is_in_sight(tab, "#scene", 553)
}

test "every patch of a storm or a round goes up in sight, and the page can then be scrolled" {
  set_time_limit(5m)
  (width, height, is_still, address, gaps) = each(
    (320, 553, false, "/?storm=1", 7),
    (375, 553, true, "/?storm=1", 7),
    (320, 553, true, plum_round, 3),
    (390, 664, true, plum_round, 3),
    (540, 600, false, plum_round, 3),
  )
  tab = open_phone(width, height, is_still, address)
  for gap in 1..=gaps {
    tab.press("1")
    scroll_down(tab)
    if gap % 2 == 0 { tab.press("s") } else { tab.tap("Commit and stir") }
    for _ in 0..2 {
      wait(1.5s)
      expect is_in_sight(tab, "#scene", height)
    }

    expect heading(tab).contains("% · ") and is_in_sight(tab, "h2", height)
    scroll_down(tab)
    expect not is_in_sight(tab, "#scene", height)
    tab.tap(css(".panel .primary"))
    wait(1s)
  }

  expect heading(tab).starts_with("The rainbow is whole") and is_in_sight(tab, "#scene", height)
}

test "the warning of a failed save covers neither the arch, the score nor the way on" {
  set_time_limit(2m)
  tab = open_phone(320, 553, true)
  tab.set_storage_full(true)
  for label in ["Pour Lime Green", "Commit and stir"] { tab.tap(label) }
  wait(1s)
  warning = tab.bounding_box(css(".toast"))
  for part in ["#scene", "h2"] {
    expect is_in_sight(tab, part, 553) and not tab.bounding_box(css(part)).overlaps(warning)
  }

  scroll_down(tab)
  expect not tab.bounding_box("Next gap").overlaps(warning)
}

test "a commit doesn't scroll a window that isn't a phone's" {
  set_time_limit(2m)
  (width, height) = each((1280, 500), (700, 720))
  tab = open_phone(width, height, false)
  tab.press("1")
  scroll_down(tab)
  sky = tab.bounding_box(css("#scene"))
  tab.tap("Commit and stir")
  wait(1.5s)
  expect sky.y < 0.0 and tab.bounding_box(css("#scene")) == sky
}
