import test_tabs { BrowserTab }
import ./helpers {
  heading, open_still, patch_lazily, patch_with, plum_round, pour, press_all, todays_number,
}

with test_tabs

fn copied_link(tab: BrowserTab) -> Text {
  tab.click("Copy link")
  tab.copied() else ""
}

test "a report's link is the page's whole address, with the paints in the cans' order" {
  tab = open_still()
  pour(tab, "Lime Green")
  pour(tab, "Puddle Blue", 2)
  tab.click("Commit and stir")
  link = copied_link(tab)
  expect link.starts_with("http") and link.ends_with("/?storm=1&gap=1&patch=2puddle-1lime")
  expect tab.is_visible("A link to this patch is copied.")
  expect heading(tab) == "93% · You'd never know" and tab.address() == "/?storm=1"
}

test "a link has the recipe that was committed, and a result still has none" {
  set_time_limit(2m)
  tab = open_still()
  patch_lazily(tab, 7)
  tab.click("Violet, 40%")
  tab.click("Tinker with it")
  pour(tab, "Cloud White", 5)
  tab.click("See the rainbow")
  tab.click("Violet, 40%")
  expect copied_link(tab).ends_with("/?storm=1&gap=3&patch=1plum")

  tab.press("n")
  tab.click("Copy result")
  result = tab.copied() else ""
  expect result.ends_with("/?storm=1") and not result.contains("plum")
}

test "a round's link names its paint and number" {
  set_time_limit(2m)
  tab = open_still(plum_round)
  patch_with(tab, "Plum Purple")
  tab.click("Indigo, 49%")
  expect copied_link(tab).ends_with("/?practice=plum&round=1&gap=3&patch=1plum")
}

test "a link to today's storm gives its number, and can be copied from the keyboard" {
  tab = open_still("/")
  press_all(tab, "1s")
  for key in ["tab", "enter"] { tab.press(key) }
  expect (tab.copied() else "").contains("/?storm={todays_number()}&gap=1&patch=1")
}
