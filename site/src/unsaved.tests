// A patch that's committed is saved, or the player is told that it isn't.
import random
import test_tabs { BrowserTab }
import ./helpers { heading, open_still, plum_round, pour, press_all }

with test_tabs

const warning = "Your changes couldn't be saved on this device."

fn copies_of(tab: BrowserTab, message: Str) -> Int {
  tab.screen().split_text(message).list().size - 1
}

fn commit(tab: BrowserTab, paint: Str) {
  pour(tab, paint)
  tab.click("Commit and stir")
}

fn dismiss(tab: BrowserTab) {
  tab.click("Dismiss")
  expect copies_of(tab, warning) == 0
}

test "a dismissed warning comes back with the next commit that isn't saved, and never twice" {
  set_time_limit(2m)
  tab = open_still()
  tab.set_storage_full(true)
  commit(tab, "Lime Green")
  expect heading(tab).starts_with("66%") and copies_of(tab, warning) == 1
  dismiss(tab)
  tab.click("Next gap")
  expect copies_of(tab, warning) == 0
  commit(tab, "Apricot Orange")
  expect heading(tab).starts_with("86%") and copies_of(tab, warning) == 1
  tab.click("Next gap")
  commit(tab, "Plum Purple")
  expect heading(tab).starts_with("40%") and copies_of(tab, warning) == 1
}

test "each of a round's commits gets the warning" {
  set_time_limit(2m)
  tab = open_still(plum_round)
  tab.set_storage_full(true)
  for _ in 0..3 {
    commit(tab, "Plum Purple")
    expect copies_of(tab, warning) == 1
    dismiss(tab)
    tab.press("n")
  }
}

// The tab is on Plum Purple's round 1, and Back leads to storm 1 without a reload.
fn open_both() -> BrowserTab {
  tab = open_still()
  for label in ["Paint book", "Plum Purple", "Practice"] { tab.click(label) }
  tab
}

fn switch_rainbow(tab: BrowserTab) {
  if tab.address() == plum_round { tab.back() } else { tab.forward() }
}

fn saved_texts(tab: BrowserTab) -> List<Text?> {
  ["logbook", "practice"].map(key => tab.stored(:unsent, key))
}

test "whatever came before it, a commit is saved or leaves just one warning on show" {
  set_time_limit(5m)
  var dice = random.new(each(0..4))
  tab = open_both()
  for _ in 0..10 {
    tab.set_storage_full(dice.below(4) > 0)
    if dice.below(3) == 0 { tab.click("Mute") }
    if dice.below(2) == 0 { switch_rainbow(tab) }
    tab.press("n")
    if not heading(tab).starts_with("Gap") {
      switch_rainbow(tab)
      tab.press("n")
    }

    expect copies_of(tab, warning) <= 1
    if dice.below(2) == 0 and copies_of(tab, warning) == 1 { dismiss(tab) }
    before = saved_texts(tab)
    press_all(tab, "1s")
    expect heading(tab).contains("% · ") and copies_of(tab, warning) <= 1
    expect saved_texts(tab) != before or copies_of(tab, warning) == 1
  }
}
