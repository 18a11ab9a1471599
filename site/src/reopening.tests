// A storm reopens where it was left.
import test_tabs { BrowserTab, css, open_tab, wait }
import ./helpers {
  heading, open_still, patch_lazily, pour, press_all, rainbow_color, save_unheard, saved_lime,
  wait_for_a_frame,
}

with test_tabs

test "a reload keeps the patches that are up" {
  set_time_limit(2m)
  tab = open_still()
  patch_lazily(tab, 2)
  tab.reload()
  expect tab.is_visible("Gap 3 of 7")
  pour(tab, "Plum Purple")
  tab.click("Commit and stir")
  expect tab.is_visible("Your average is 64%.")
}

test "a reload empties a bucket that hasn't been committed, and doesn't use up the guess" {
  tab = open_still()
  pour(tab, "Lime Green")
  tab.reload()
  expect tab.is_visible("Gap 1 of 7") and tab.texts(css("output")) == ["0", "0"]
}

test "a reload in the middle of the stirring doesn't give a second guess" {
  tab = open_tab("/?storm=1")
  tab.set_frame_rate(4)
  pour(tab, "Lime Green")
  tab.click("Commit and stir")
  wait(1s)
  expect tab.is_visible("Stirring…")
  tab.reload()
  press_all(tab, "1s")
  expect tab.is_visible("66% · The seam shows")
  tab.click("Next gap")
  expect tab.is_visible("Gap 2 of 7")
}

fn expect_the_lime_report(tab: BrowserTab) {
  expect heading(tab) == "66% · The seam shows"
  expect tab.texts(css(".recipe p")) == ["1 Lime Green", "3 Puddle Blue + 1 Lime Green"]
  expect tab.is_visible("You underestimated Lime Green's strength.")
  expect tab.name_of(css("#scene")) == "A rainbow over a village, with 1 of its 7 gaps patched"
}

test "a reload during the stirring gives the report, until the player has moved on" {
  set_time_limit(2m)
  tab = open_tab("/?storm=1")
  tab.set_frame_rate(4)
  pour(tab, "Lime Green")
  tab.click("Commit and stir")
  wait(1s)
  expect tab.is_visible("Stirring…")
  tab.reload()
  expect_the_lime_report(tab)
  wait_for_a_frame()
  expect rainbow_color(tab, -2.0, 315.5) == "#7acd52"

  tab.visit("/?storm=2")
  tab.click("Logbook")
  tab.click("Storm Barnaby")
  expect_the_lime_report(tab)

  tab.click("Tinker with it")
  pour(tab, "Puddle Blue", 3)
  expect tab.is_visible("This would score 100%.")
  tab.reload()
  expect_the_lime_report(tab)

  tab.click("Next gap")
  tab.reload()
  tab.press("t")
  expect heading(tab) == "Gap 2 of 7" and tab.texts(css("output")) == ["0", "0", "0"]
}

test "the last patch gets its report too, and reading a note again isn't saved" {
  set_time_limit(2m)
  tab = open_still()
  patch_lazily(tab, 6)
  pour(tab, "Mallard Green")
  tab.click("Commit and stir")
  tab.reload()
  expect heading(tab) == "62% · The seam shows"
  tab.click("See the rainbow")
  expect heading(tab) == "The rainbow is whole: 61%"
  for label in ["Red, 36%", "Logbook", "Close"] { tab.click(label) }
  expect heading(tab) == "36% · An eyesore"
  tab.reload()
  expect heading(tab) == "The rainbow is whole: 61%"
}

type Way = reload | link | logbook | back | new_tab

fn leave_and_return(tab: BrowserTab, way: Way) -> BrowserTab {
  match way {
    :reload => tab.reload()
    :link => tab.visit("/?storm=1")
    :logbook | :back => {
      for label in ["Logbook", "Today's storm"] { tab.click(label) }
      expect heading(tab) == "Gap 1 of 7"
      if way == :back {
        tab.back()
      } else {
        for label in ["Logbook", "Storm Barnaby"] { tab.click(label) }
      }
    }
    :new_tab => {
      tab.close()
      return open_still()
    }
  }

  tab
}

test "wherever a storm is left, every way back leads to the same bench" {
  set_time_limit(5m)
  way = each(Way.all)
  var tab = open_still()
  for _ in 0..7 {
    for keys in ["1s", "n"] {
      press_all(tab, keys)
      left = tab.texts(css(".bench"))
      tab = leave_and_return(tab, way)
      expect tab.texts(css(".bench")) == left
    }
  }

  expect heading(tab).starts_with("The rainbow is whole")
}

test "moving on a day later changes neither the patch nor the day played" {
  set_time_limit(2m)
  tab = open_still()
  press_all(tab, "2st1")
  tab.hide()
  wait(24h)
  tab.show()
  tab.click("Next gap")
  expect tab.stored(:unsent, "logbook") == saved_lime.replace("2027-01-08", "2027-03-01")
}

test "a tab that's behind can move on without losing a later patch or its report" {
  set_time_limit(2m)
  first = open_still(browser: "awake")
  second = open_still()
  press_all(first, "2s")
  save_unheard(first, second)
  second.reload()
  press_all(first, "n3s")
  save_unheard(first, second)
  expect_the_lime_report(second)

  second.click("Next gap")
  expect second.stored(:unsent, "logbook") == first.stored(:unsent, "logbook")
  for tab in [first, second, open_still()] {
    expect heading(tab).starts_with("86%") and tab.is_visible("Your average is 76%.")
  }
}

test "a tab that missed the moving on can't get back to that bucket by the logbook" {
  set_time_limit(2m)
  tab = open_still()
  press_all(tab, "2s")
  tab.visit(each("/?storm=1", "/?storm=2"))
  tab.store(:unsent, "logbook", saved_lime, is_heard: false)
  for label in ["Logbook", "Storm Barnaby"] { tab.click(label) }
  expect heading(tab) == "Gap 2 of 7"
}

test "a tab follows another to the next gap, and keeps its bucket while other storms are played" {
  set_time_limit(2m)
  first = open_still()
  press_all(first, "2st")
  second = open_still()
  second.click("Next gap")
  wait(100ms)
  expect heading(first) == "Gap 2 of 7"

  first.press("1")
  second.visit("/?storm=2")
  press_all(second, "1sn")
  for label in ["Logbook", "Storm Barnaby"] { first.click(label) }
  expect first.texts(css("output")) == ["1", "0", "0"]
}

test "a patch that's going up gets its report, though another tab has moved on from it" {
  set_time_limit(2m)
  first = open_tab("/?storm=1")
  first.set_frame_rate(4)
  press_all(first, "2s")
  open_still().click("Next gap")
  expect first.is_visible("Stirring…")
  wait(3s)
  expect_the_lime_report(first)
}
