import test_tabs { css }
import ../helpers { heading, is_painted, open_still, patch_lazily, patch_two_storms, press_all }

with test_tabs

test "a paint's page shows the patch that blamed it, on its target and beside the best recipe" {
  set_time_limit(2m)
  tab = open_still()
  patch_lazily(tab, 7)
  for label in ["Paint book", "Plum Purple"] { tab.click(label) }
  expect tab.texts(css(".worst h5")) == ["Storm Barnaby, No. 1, violet, 40%"]
  expect tab.texts(css(".worst dd")) == ["1 Plum Purple", "5 Cloud White + 1 Plum Purple"]
  expect is_painted(tab, ".worst .target", "139, 71, 191")
  expect is_painted(tab, ".worst .patch", "103, 27, 156")
}

test "a paint that was poured but never blamed has no patches on its page" {
  set_time_limit(2m)
  tab = open_still()
  press_all(tab, "11111122sn123sn113s")
  tab.click("Paint book")

  // Anywhere on a paint's row will do.
  tab.point_at(css(".paints tr:nth-child(6)"), 600.0, 20.0)
  tab.pointer_down()
  tab.pointer_up()
  expect tab.texts(css("dialog h3")) == ["Cloud White"]
  expect tab.count(css(".worst li")) == 0 and tab.is_visible("No note has blamed it yet.")
}

test "a page has the five worst patches, with ties by storm number and then order of play" {
  set_time_limit(3m)
  tab = open_still()
  patch_two_storms(tab)
  tab.click("Paint book")
  expect tab.texts(css(".totals")) == ["14 patches, 0 perfect, 1,228 points lost"]
  expect tab.texts(css(".paints .name"))[..4]
    == ["Cloud White", "Blush Pink", "Coral Red", "Soot Black"]
  expect tab.texts(css(".paints td:not(:first-child)"))[..12].join(" ")
    == "7 7 660 1 1 100 1 1 100 1 1 100"

  tab.click("Cloud White")
  expect tab.is_visible("Practice")
  expect tab.texts(css(".worst h5")) == [
    "Storm Barnaby, No. 1, orange, 0%",
    "Storm Barnaby, No. 1, violet, 0%",
    "Storm Barnaby, No. 1, red, 0%",
    "Storm Barnaby, No. 1, blue, 0%",
    "Storm Clementine, No. 2, blue, 0%",
  ]

  for label in ["All paints", "Soot Black"] { tab.click(label) }
  expect tab.texts(css(".worst h5")) == ["Storm Clementine, No. 2, red, 0%"]
  expect not tab.is_visible("Practice")
}

test "the book can be read by keyboard, and its keys never reach the game" {
  set_time_limit(2m)
  tab = open_still()
  tab.press("1")
  tab.press_in("Paint book", "enter")

  // The stops are Close, the table, and then each paint.
  for key in ["tab", "tab", "tab", "tab", "enter", "1", "s"] { tab.press(key) }
  expect tab.is_focused(css("h3", text: "Bluebell Blue"))
  for key in ["shift+tab", "shift+tab", "enter", "1", "s"] { tab.press(key) }
  expect tab.is_focused("Bluebell Blue") and tab.count(css(".paints")) == 1
  tab.press("escape")
  expect tab.is_focused("Paint book") and tab.texts(css("output")) == ["1", "0"]
  expect heading(tab) == "Gap 1 of 7"
}
