// A patch that's committed is saved, or the player is told that it isn't.
import random
import test_tabs { BrowserTab, css, wait }
import ./helpers {
  copies_of, heading, listed, open_still, open_storm_and_round, overruled_message, patch_lazily,
  patch_with, plum_round, pour, press_all, saved_lime, switch_rainbow, unsaved_message,
}

with test_tabs

fn commit(tab: BrowserTab, paint: Str) {
  pour(tab, paint)
  tab.click("Commit and stir")
}

fn dismiss(tab: BrowserTab) {
  tab.click("Dismiss")
  expect copies_of(tab, unsaved_message) == 0
}

test "if nothing can be saved the player is told and goes on, and only a reload gives another guess" {
  set_time_limit(2m)
  tab = open_still()
  tab.set_storage_full(true)
  patch_lazily(tab, 1)
  expect tab.is_visible(unsaved_message)
  commit(tab, "Apricot Orange")
  tab.click("Next gap")
  expect tab.is_visible("Gap 3 of 7")
  tab.click("Logbook")
  tab.click("Another storm")
  tab.back()
  expect tab.is_visible("Gap 3 of 7")
  tab.reload()
  expect tab.is_visible("Gap 1 of 7")
}

test "a patch that couldn't be saved is saved with the next one" {
  set_time_limit(2m)
  tab = open_still()
  tab.set_storage_full(true)
  patch_lazily(tab, 1)
  tab.set_storage_full(false)
  press_all(tab, "3s")
  tab.reload()
  tab.click("Next gap")
  expect tab.is_visible("Gap 3 of 7")
}

test "a round's patch that couldn't be saved gets a warning, and is saved with the next one" {
  set_time_limit(2m)
  tab = open_still(plum_round)
  tab.set_storage_full(true)
  press_all(tab, "3sn")
  expect tab.is_visible(unsaved_message)
  tab.set_storage_full(false)
  press_all(tab, "3sn")
  tab.reload()
  expect heading(tab) == "Gap 3 of 3"
}

test "a dismissed warning comes back with the next commit that isn't saved, and never twice" {
  set_time_limit(2m)
  tab = open_still()
  tab.set_storage_full(true)
  commit(tab, "Lime Green")
  expect heading(tab).starts_with("66%") and copies_of(tab, unsaved_message) == 1
  dismiss(tab)
  tab.click("Next gap")
  expect copies_of(tab, unsaved_message) == 0
  commit(tab, "Apricot Orange")
  expect heading(tab).starts_with("86%") and copies_of(tab, unsaved_message) == 1
  tab.click("Next gap")
  commit(tab, "Plum Purple")
  expect heading(tab).starts_with("40%") and copies_of(tab, unsaved_message) == 1
}

test "each of a round's commits gets the warning" {
  set_time_limit(2m)
  tab = open_still(plum_round)
  tab.set_storage_full(true)
  for _ in 0..3 {
    commit(tab, "Plum Purple")
    expect copies_of(tab, unsaved_message) == 1
    dismiss(tab)
    tab.press("n")
  }
}

fn saved_texts(tab: BrowserTab) -> List<Text?> {
  ["logbook", "practice"].map(key => tab.stored(:unsent, key))
}

test "whatever came before it, a commit is saved or leaves just one warning on show" {
  set_time_limit(5m)
  var dice = random.new(each(0..4))
  tab = open_storm_and_round()
  for _ in 0..10 {
    tab.set_storage_full(dice.below(4) > 0)
    if dice.below(3) == 0 { tab.click("Mute") }
    if dice.below(2) == 0 { switch_rainbow(tab) }
    tab.press("n")
    if not heading(tab).starts_with("Gap") {
      switch_rainbow(tab)
      tab.press("n")
    }

    expect copies_of(tab, unsaved_message) <= 1
    if dice.below(2) == 0 and copies_of(tab, unsaved_message) == 1 { dismiss(tab) }
    before = saved_texts(tab)
    press_all(tab, "1s")
    expect heading(tab).contains("% · ") and copies_of(tab, unsaved_message) <= 1
    expect saved_texts(tab) != before or copies_of(tab, unsaved_message) == 1
  }
}

// Presses keys while the storage is full, and then dismisses the warning and makes room.
fn play_unsaved(tab: BrowserTab, keys: Str) {
  tab.set_storage_full(true)
  press_all(tab, keys)
  dismiss(tab)
  tab.set_storage_full(false)
}

test "a tab saves its patches once there's room, and keeps what another tab has saved since" {
  set_time_limit(2m)
  tab = open_still()
  play_unsaved(tab, "2s")
  other = open_still("/?storm=2")
  press_all(other, "1s")
  expect heading(other).starts_with("37%")
  tab.click("Next gap")
  commit(tab, "Apricot Orange")
  expect copies_of(tab, unsaved_message) == 0
  tab.reload()
  expect heading(tab).starts_with("86%")
  expect listed(tab) == ["Storm Barnaby", "2 of 7", "76%", "Storm Clementine", "1 of 7", "37%"]
}

test "so does a tab whose round couldn't be saved" {
  set_time_limit(2m)
  tab = open_still(plum_round)
  play_unsaved(tab, "3s")
  other = open_still("/?practice=plum&round=2")
  commit(other, "Plum Purple")
  report = other.texts(css(".bench"))
  tab.click("Next gap")
  commit(tab, "Plum Purple")
  expect copies_of(tab, unsaved_message) == 0
  for each_tab in [tab, other] { each_tab.reload() }
  expect tab.is_visible("Your average is 24%.") and other.texts(css(".bench")) == report
}

test "an unsaved patch gives way to another tab's, and its tab says so and saves again" {
  set_time_limit(2m)
  tab = open_still()
  play_unsaved(tab, "2s")
  commit(open_still(), "Puddle Blue")
  wait(100ms)
  expect heading(tab).starts_with("23%") and copies_of(tab, overruled_message) == 1
  tab.click("Next gap")
  commit(tab, "Apricot Orange")
  tab.reload()
  expect listed(tab) == ["Storm Barnaby", "2 of 7", "54%"]
}

test "a tab with unsaved patches hears of other storms, and a round's commit saves its own too" {
  set_time_limit(2m)
  tab = open_storm_and_round()
  switch_rainbow(tab)
  play_unsaved(tab, "2s")
  press_all(open_still("/?storm=2"), "1s")
  wait(100ms)
  both: List<Text> = ["Storm Barnaby", "1 of 7", "66%", "Storm Clementine", "1 of 7", "37%"]
  expect listed(tab) == both
  switch_rainbow(tab)
  commit(tab, "Plum Purple")
  tab.reload()
  expect heading(tab).starts_with("48%") and listed(tab) == both
}

test "a patch that's dropped from a rainbow that isn't on the bench is named, and costs no other" {
  set_time_limit(2m)
  tab = open_storm_and_round()
  switch_rainbow(tab)
  play_unsaved(tab, "2sn3sn1s")
  switch_rainbow(tab)
  play_unsaved(tab, "3sn")
  other = open_still(browser: "awake")
  press_all(other, "2sn1s")
  tab.store(:unsent, "logbook", other.stored(:unsent, "logbook"), is_heard: each(true, false))
  commit(tab, "Plum Purple")
  expect copies_of(tab, "Storm Barnaby, No. 1, gap 2: {overruled_message}") == 1
  expect copies_of(tab, overruled_message) == 1 and copies_of(tab, unsaved_message) == 0
  tab.reload()
  expect tab.is_visible("Your average is 24%.")
    and listed(tab) == ["Storm Barnaby", "2 of 7", "33%"]
}

test "a tab that slept through a rival to its unsaved patch is told at its next commit" {
  set_time_limit(2m)
  tab = open_still()
  play_unsaved(tab, "1sn3sn1")
  tab.store(:unsent, "logbook", saved_lime, is_heard: false)
  tab.press("s")
  expect heading(tab) == "Gap 2 of 7" and copies_of(tab, overruled_message) == 1
  expect tab.stored(:unsent, "logbook") == saved_lime
}

test "if another tab saves the same scoops in any order, the patches after them are kept" {
  set_time_limit(2m)
  tab = open_still()
  play_unsaved(tab, "1112sn3sn1")
  press_all(open_still(), each("1112s", "2111s"))
  wait(100ms)
  expect heading(tab) == "Gap 3 of 7" and tab.is_visible("1 of 16 scoops")
  expect copies_of(tab, overruled_message) == 0
  tab.press("s")
  tab.reload()
  expect listed(tab) == ["Storm Barnaby", "3 of 7", "62%"]
}

test "a mute that's saved leaves a patch's warning, which goes once moving on has saved the patch" {
  set_time_limit(2m)
  tab = open_still()
  tab.set_storage_full(true)
  commit(tab, "Lime Green")
  tab.set_storage_full(false)
  tab.click("Mute")
  expect copies_of(tab, unsaved_message) == 1
  tab.click("Next gap")
  expect copies_of(tab, unsaved_message) == 0
  tab.reload()
  expect heading(tab) == "Gap 2 of 7" and tab.attribute("Mute", "aria-pressed") == "true"
}

test "if only the moving on can't be saved, it gets the warning, and a reload gives the report" {
  set_time_limit(2m)
  tab = open_still()
  commit(tab, "Lime Green")
  tab.set_storage_full(true)
  tab.click("Next gap")
  expect heading(tab) == "Gap 2 of 7" and copies_of(tab, unsaved_message) == 1
  tab.reload()
  expect heading(tab) == "66% · The seam shows" and copies_of(tab, unsaved_message) == 0
}

test "an unsaved patch opens a friend's card and counts in the book, until a reload" {
  set_time_limit(2m)
  tab = open_still("/?storm=1&gap=1&patch=2puddle-1lime")
  tab.set_storage_full(true)
  commit(tab, "Lime Green")
  expect tab.texts(css(".friend strong")) == ["93% · You'd never know"]
  expect tab.is_visible(unsaved_message)
  for label in ["Close", "Paint book"] { tab.click(label) }
  expect tab.is_visible("1 patch, 0 perfect, 34 points lost")
  tab.reload()
  expect heading(tab) == "Gap 1 of 7"
  tab.click("Paint book")
  expect tab.is_visible("0 patches, 0 perfect, 0 points lost")
}

test "an unsaved round counts as finished, and is saved with the next round's first patch" {
  set_time_limit(2m)
  tab = open_still(plum_round)
  tab.set_storage_full(true)
  patch_with(tab, "Plum Purple")
  expect heading(tab) == "The rainbow is whole: 32%"
  tab.click("Next round")
  expect tab.address() == "/?practice=plum&round=2" and copies_of(tab, unsaved_message) == 1
  tab.set_storage_full(false)
  commit(tab, "Plum Purple")
  expect heading(tab).starts_with("48%") and copies_of(tab, unsaved_message) == 0
  tab.reload()
  for label in ["Paint book", "Plum Purple"] { tab.click(label) }
  expect tab.texts(css(".rounds :is(p, a)"))
    == ["You've finished 1 round of practice.", "Round 1 32%"]
}

test "the message that names a round outlasts a commit in a storm, and the other patch stands" {
  set_time_limit(2m)
  named = "Plum Purple, round 1, gap 1: {overruled_message}"
  tab = open_still(plum_round)
  tab.set_storage_full(true)
  commit(tab, "Plum Purple")
  dismiss(tab)
  for label in ["Logbook", "Today's storm"] { tab.click(label) }
  tab.set_storage_full(false)
  other = open_still(plum_round)
  commit(other, "Cloud White")
  wait(100ms)
  expect heading(other).starts_with("0%") and tab.is_visible(named)
  press_all(tab, "1s")
  expect heading(tab).contains("% · ") and tab.is_visible(named)
  tab.back()
  expect heading(tab).starts_with("0%") and tab.texts(css("#yours p")) == ["1 Cloud White"]
}

test "the warning goes, and nobody is blamed, once another tab has saved the same patch" {
  set_time_limit(2m)
  tab = open_still()
  tab.set_storage_full(true)
  commit(tab, "Lime Green")
  tab.set_storage_full(false)
  expect copies_of(tab, unsaved_message) == 1
  other = open_still()
  commit(other, "Lime Green")
  wait(1s)
  expect heading(tab) == "66% · The seam shows"
  expect tab.count(css(".toast")) == 0 and other.count(css(".toast")) == 0
}

test "an earlier build's logbook still stands in after a save has failed" {
  set_time_limit(2m)
  tab = open_still()
  tab.store(:local, "logbook", saved_lime)
  tab.reload()
  tab.set_storage_full(true)
  commit(tab, "Apricot Orange")
  expect heading(tab).starts_with("86%") and copies_of(tab, unsaved_message) == 1
  expect listed(tab) == ["Storm Barnaby", "2 of 7", "76%"]
  tab.reload()
  expect heading(tab) == "Gap 2 of 7"
}
