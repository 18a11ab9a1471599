import test_tabs { css, open_tab, wait }
import ./helpers { logbook_cells, open_still, patch_lazily, pour, storm_in, todays_number }

with test_tabs

test "an empty logbook says so, and leads to today's storm" {
  tab = open_still()
  tab.click("Logbook")
  expect tab.is_visible("Nothing yet. A storm is entered here with its first patch.")
  tab.click("Today's storm")
  expect tab.count(css("dialog")) == 0
  expect storm_in(tab) == todays_number()
}

test "the logbook lists the latest storm first, and goes back to where one was left" {
  set_time_limit(2m)
  tab = open_still()
  patch_lazily(tab, 2)
  tab.visit("/?storm=2")
  pour(tab, "Foxglove Pink")
  pour(tab, "Puddle Blue", 3)
  tab.click("Commit and stir")
  tab.click("Logbook")
  expect logbook_cells(tab)
    == ["Storm Clementine", "1 of 7", "100%", "Storm Barnaby", "2 of 7", "76%"]

  tab.click("Storm Barnaby")
  expect tab.is_visible("Gap 3 of 7") and tab.count(css("dialog")) == 0
  tab.back()
  expect tab.is_visible("After Storm Clementine, No. 2")
    and tab.is_visible("100% · A perfect match")
}

test "leaving in the middle of the stirring doesn't spill into the next storm" {
  set_time_limit(2m)
  tab = open_tab("/?storm=1")
  tab.set_frame_rate(4)
  pour(tab, "Lime Green")
  tab.click("Commit and stir")
  tab.click("Logbook")
  tab.click("Another storm")
  wait(3s)
  expect tab.is_visible("Gap 1 of 7") and tab.is_visible("No stirring until you commit.")
  tab.back()
  expect tab.is_visible("66% · The seam shows")
}
