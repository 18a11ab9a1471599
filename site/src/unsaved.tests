// A patch that's committed is saved, or the player is told that it isn't.
import test_tabs { BrowserTab }
import ./helpers { heading, open_still, plum_round, pour }

with test_tabs

const warning = "Your changes couldn't be saved on this device."

fn copies_of(tab: BrowserTab, message: Str) -> Int {
  tab.screen().split_text(message).list().size - 1
}

fn commit(tab: BrowserTab, paint: Str) {
  pour(tab, paint)
  tab.click("Commit and stir")
}

fn dismiss(tab: BrowserTab) {
  tab.click("Dismiss")
  expect copies_of(tab, warning) == 0
}

test "a dismissed warning comes back with the next commit that isn't saved, and never twice" {
  set_time_limit(2m)
  tab = open_still()
  tab.set_storage_full(true)
  commit(tab, "Lime Green")
  expect heading(tab).starts_with("66%") and copies_of(tab, warning) == 1
  dismiss(tab)
  tab.click("Next gap")
  expect copies_of(tab, warning) == 0
  commit(tab, "Apricot Orange")
  expect heading(tab).starts_with("86%") and copies_of(tab, warning) == 1
  tab.click("Next gap")
  commit(tab, "Plum Purple")
  expect heading(tab).starts_with("40%") and copies_of(tab, warning) == 1
}

test "each of a round's commits gets the warning" {
  set_time_limit(2m)
  tab = open_still(plum_round)
  tab.set_storage_full(true)
  for _ in 0..3 {
    commit(tab, "Plum Purple")
    expect copies_of(tab, warning) == 1
    dismiss(tab)
    tab.press("n")
  }
}
