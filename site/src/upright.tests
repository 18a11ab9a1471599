// On an upright phone, the rainbow comes into sight when there's something new on it.
import test_tabs { BrowserTab, css, open_blank_tab, wait }
import ./helpers { heading, patch_lazily, plum_round }

with test_tabs

fn open_phone(width: Int, height: Int, is_still: Bool, address: Str = "/?storm=1") -> BrowserTab {
  tab = open_blank_tab()
  tab.add_touch_screen()
  tab.resize(width, height)
  tab.set_reduced_motion(is_still)
  tab.set_frame_rate(4)
  tab.visit(address)
  tab
}

fn is_in_sight(tab: BrowserTab, selector: Str, height: Int) -> Bool {
  box = tab.bounding_box(css(selector))
  box.y >= 0.0 and box.y + box.height <= F64(height)
}

fn scroll_down(tab: BrowserTab) {
  tab.scroll_by(css(".panel h2"), 0.0, 2000.0)
  wait(1s)
}

test "the whole arch is in sight as the patch is painted, and then so is its score" {
  set_time_limit(3m)
  (width, height) = each((375, 553), (320, 553), (390, 664))
  tab = open_phone(width, height, false)
  tab.tap("Pour Lime Green")
  scroll_down(tab)
  expect not is_in_sight(tab, "#scene", height)
  tab.tap("Commit and stir")
  wait(1.5s)
  expect tab.is_visible("Up it goes…") and is_in_sight(tab, "#scene", height)
  wait(2s)
  expect heading(tab) == "66% · The seam shows"
  expect is_in_sight(tab, "#scene", height) and is_in_sight(tab, "h2", height)
}

test "See the rainbow shows the whole arch" {
  set_time_limit(2m)
  tab = open_phone(375, 553, true)
  patch_lazily(tab, 6)
  for label in ["Pour Mallard Green", "Commit and stir"] { tab.tap(label) }
  scroll_down(tab)
  tab.tap("See the rainbow")
  wait(1s)
  expect heading(tab) == "The rainbow is whole: 61%" and is_in_sight(tab, "#scene", 553)
}
