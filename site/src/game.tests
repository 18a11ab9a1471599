import test_tabs { css, open_tab, wait }
import ./helpers { open_still, patch_lazily, press_all, saved_lime, unsaved_message }

with test_tabs

test "a reload keeps the patches that are up" {
  set_time_limit(2m)
  tab = open_still()
  patch_lazily(tab, 2)
  tab.reload()
  expect tab.is_visible("Gap 3 of 7")
  helpers.pour(tab, "Plum Purple")
  tab.click("Commit and stir")
  expect tab.is_visible("Your average is 64%.")
}

test "a reload empties a bucket that hasn't been committed, and doesn't use up the guess" {
  tab = open_still()
  helpers.pour(tab, "Lime Green")
  tab.reload()
  expect tab.is_visible("Gap 1 of 7") and tab.texts(css("output")) == ["0", "0"]
}

test "a reload in the middle of the stirring doesn't give a second guess" {
  tab = open_tab("/?storm=1")
  tab.set_frame_rate(4)
  helpers.pour(tab, "Lime Green")
  tab.click("Commit and stir")
  wait(1s)
  expect tab.is_visible("Stirring…")
  tab.reload()
  press_all(tab, "1s")
  expect tab.is_visible("66% · The seam shows")
  tab.click("Next gap")
  expect tab.is_visible("Gap 2 of 7")
}

test "a second tab keeps up, so a gap can't be guessed at twice" {
  set_time_limit(2m)
  first = open_still()
  second = open_still()
  helpers.pour(second, "Puddle Blue")
  helpers.pour(first, "Lime Green")
  first.click("Commit and stir")
  wait(100ms)
  expect first.is_visible("66% · The seam shows") and second.is_visible("66% · The seam shows")
  second.click("Next gap")
  expect second.is_visible("Gap 2 of 7") and second.texts(css("output")) == ["0", "0", "0"]
}

test "the game goes on if nothing can be saved" {
  tab = open_still()
  tab.set_storage_full(true)
  patch_lazily(tab, 2)
  expect tab.is_visible("Gap 3 of 7")
}

test "if a patch can't be saved the player is told, and only a reload gives another guess" {
  set_time_limit(2m)
  tab = open_still()
  tab.set_storage_full(true)
  patch_lazily(tab, 1)
  expect tab.is_visible(unsaved_message)
  tab.click("Logbook")
  tab.click("Another storm")
  tab.back()
  expect tab.is_visible("Gap 2 of 7")
  tab.reload()
  expect tab.is_visible("Gap 1 of 7")
}

test "a patch that couldn't be saved is saved with the next one" {
  set_time_limit(2m)
  tab = open_still()
  tab.set_storage_full(true)
  patch_lazily(tab, 1)
  tab.set_storage_full(false)
  press_all(tab, "3s")
  tab.reload()
  tab.click("Next gap")
  expect tab.is_visible("Gap 3 of 7")
}

test "an earlier build's logbook is carried over, whichever storm is patched next" {
  set_time_limit(2m)
  tab = open_still()
  tab.store(:local, "logbook", saved_lime)
  tab.reload()
  expect tab.is_visible("Gap 2 of 7")
  tab.visit("/?storm=2")
  press_all(tab, "1sn")
  expect tab.stored(:local, "logbook") == saved_lime
  tab.store(:local, "logbook", none)
  for storm in [1, 2] {
    tab.visit("/?storm={storm}")
    tab.reload()
    expect tab.is_visible("Gap 2 of 7")
  }
}

test "a tab that slept through another's patch can't replace it, and shows no second score" {
  set_time_limit(2m)
  tab = open_still()
  helpers.pour(tab, "Puddle Blue", 3)
  helpers.pour(tab, "Lime Green")
  tab.store(:unsent, "logbook", saved_lime, is_heard: false)
  expect tab.is_visible("Gap 1 of 7")
  always(() => not tab.is_visible("100% · A perfect match"), () => tab.click("Commit and stir"))
  expect tab.is_visible("Gap 2 of 7") and tab.stored(:unsent, "logbook") == saved_lime
  press_all(tab, "3s")
  expect tab.is_visible("Your average is 76%.")
}

test "two tabs on different storms keep each other's patches" {
  set_time_limit(2m)
  tab = open_still("/?storm=2")
  tab.store(:unsent, "logbook", saved_lime, is_heard: false)
  press_all(tab, "1sn")
  for storm in [1, 2] {
    tab.visit("/?storm={storm}")
    expect tab.is_visible("Gap 2 of 7")
  }
}

test "a logbook that's been damaged is passed over" {
  set_time_limit(2m)
  tab = open_still()
  patch_lazily(tab, 1)
  text = tab.stored(:unsent, "logbook") else ""
  expect text.contains(`["lime"]`)
  for damaged in [text.replace("lime", "soot"), text.replace(`["lime"]`, "[]"), "rain"] {
    tab.store(:unsent, "logbook", damaged)
    tab.reload()
    expect tab.is_visible("Gap 1 of 7")
  }
}

test "what a later build has added to the logbook is set aside when it's saved over" {
  tab = open_still()
  later = saved_lime.replace("66,", `66,"wind":9,`)
  tab.store(:unsent, "logbook", later)
  press_all(tab, "3s")
  expect tab.is_visible("Your average is 76%.") and tab.stored(:unsent, "logbook.replaced") == later
}
