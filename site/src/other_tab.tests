// A tab whose gap is patched elsewhere says so.
import test_tabs { css, wait }
import ./helpers {
  copies_of, heading, open_still, open_storm_and_round, overruled_message, plum_round, pour,
  press_all, save_unheard, saved_lime, saved_round, switch_rainbow, unsaved_message,
}

with test_tabs

test "a second tab keeps up, so a gap can't be guessed at twice" {
  set_time_limit(2m)
  first = open_still()
  second = open_still()
  pour(second, "Puddle Blue")
  pour(first, "Lime Green")
  first.click("Commit and stir")
  wait(100ms)
  expect first.is_visible("66% · The seam shows") and second.is_visible("66% · The seam shows")
  second.click("Next gap")
  expect second.is_visible("Gap 2 of 7") and second.texts(css("output")) == ["0", "0", "0"]
}

test "a tab that slept through another's patch can't replace it, and shows no second score" {
  set_time_limit(2m)
  tab = open_still()
  pour(tab, "Puddle Blue", 3)
  pour(tab, "Lime Green")
  tab.store(:unsent, "logbook", saved_lime, is_heard: false)
  expect tab.is_visible("Gap 1 of 7")
  always(() => not tab.is_visible("100% · A perfect match"), () => tab.click("Commit and stir"))
  expect tab.is_visible("Gap 2 of 7") and tab.stored(:unsent, "logbook") == saved_lime
  press_all(tab, "3s")
  expect tab.is_visible("Your average is 76%.")
}

test "two tabs on different storms keep each other's patches" {
  set_time_limit(2m)
  tab = open_still("/?storm=2")
  tab.store(:unsent, "logbook", saved_lime, is_heard: false)
  press_all(tab, "1sn")
  for storm in [1, 2] {
    tab.visit("/?storm={storm}")
    expect tab.is_visible("Gap 2 of 7")
  }
}

test "a perfect recipe gives way to another tab's patch, and the player is told" {
  set_time_limit(2m)
  is_heard = each(true, false)
  first = open_still(browser: if is_heard { "tab" } else { "awake" })
  second = open_still()
  pour(second, "Puddle Blue", 3)
  pour(second, "Lime Green")
  pour(first, "Lime Green")
  always(
    () => not heading(second).contains("100%"),
    () => {
      first.click("Commit and stir")
      if not is_heard {
        save_unheard(first, second)
        second.click("Commit and stir")
      }

      wait(100ms)
    },
  )

  expect second.is_visible(overruled_message) and not first.is_visible(overruled_message)
  for tab in [first, second] {
    expect heading(tab) == "66% · The seam shows" and tab.texts(css("#yours p")) == ["1 Lime Green"]
  }
}

type News = at_once | at_its_commit

// The keys that the other tab presses, while this one holds a scoop from the first can. It commits
// the same recipe or another, and then stays, moves on, patches the next gap or finishes the storm.
const rivals = ["1s", "1sn", "1sn1s", "2s", "2sn", "2sn1sn1sn1sn1sn1sn1sn"]

test "however its gap was patched, a tab says so, saves nothing and opens as a reload would" {
  set_time_limit(5m)
  news = each(News.all)
  other = open_still(browser: if news == :at_once { "tab" } else { "awake" })
  tab = open_still()
  tab.press("1")
  press_all(other, each(rivals))
  if news == :at_its_commit {
    save_unheard(other, tab)
    tab.set_reduced_motion(false)
    always(() => not tab.is_visible("Stirring…"), () => tab.press("s"))
  }

  wait(100ms)
  expect copies_of(tab, overruled_message) == 1
  expect tab.stored(:unsent, "logbook") == other.stored(:unsent, "logbook")
  shown = tab.texts(css(".bench"))
  expect shown == other.texts(css(".bench"))
  tab.reload()
  expect tab.texts(css(".bench")) == shown and not tab.is_visible(overruled_message)
}

test "the message waits for a player who's in the other tab, and goes once they carry on" {
  set_time_limit(2m)
  other = open_still()
  tab = open_still()
  wait(6s)
  tab.hide()
  press_all(other, "2sn1s")
  other.close()
  wait(1m)
  tab.show()
  wait(12s)
  expect copies_of(tab, overruled_message) == 1
  for label in each("OK", "Next gap", "Logbook,Today's storm").split(',') { tab.click(label) }
  wait(1s)
  expect not tab.is_visible(overruled_message)
}

test "a tab that's on a report follows a later patch with no message, since it has lost nothing" {
  set_time_limit(2m)
  tab = open_still()
  press_all(tab, "2s")
  other = open_still(browser: "awake")
  press_all(other, "2sn3s")
  tab.store(:unsent, "logbook", other.stored(:unsent, "logbook"))
  expect tab.is_visible("Your average is 76%.") and not tab.is_visible(overruled_message)
}

// The browser has no lock, so both saves can seem to succeed.
test "of two tabs that commit at the same moment, the one whose patch is lost says so" {
  tab = open_still()
  press_all(tab, "1s")
  tab.store(:unsent, "logbook", saved_lime)
  expect tab.is_visible(overruled_message) and heading(tab) == "Gap 2 of 7"
}

test "of two tabs on a round, the first guess stands, and the other tab is told" {
  set_time_limit(2m)
  is_heard = each(true, false)
  first = open_still(plum_round, browser: if is_heard { "tab" } else { "awake" })
  second = open_still(plum_round)
  press_all(second, "11113")
  press_all(first, "3s")
  if not is_heard {
    second.store(:unsent, "practice", first.stored(:unsent, "practice"), is_heard: false)
    always(() => not heading(second).contains("100%"), () => second.press("s"))
  }

  wait(100ms)
  expect second.is_visible(overruled_message)
  expect heading(second).starts_with("48%")
  expect second.stored(:unsent, "practice") == first.stored(:unsent, "practice")
}

test "tabs on a storm and on two paints' rounds of the same number leave each other alone" {
  set_time_limit(3m)
  tabs = ["/?storm=1", plum_round, "/?practice=lime&round=1"].map(address => open_still(address))
  for key in ["1", "s", "n"] {
    for tab in tabs { tab.press(key) }
  }

  for tab in tabs {
    expect heading(tab).starts_with("Gap 2") and tab.count(css(".toast")) == 0
    tab.reload()
    expect heading(tab).starts_with("Gap 2")
  }
}

// After a crash, the first tab to open puts back what was lost, and the others hear each key.
test "a restored tab doesn't blame another for the patches that come back" {
  tab = open_still()
  tab.store(:unsent, "practice", saved_round(1, ["plum"]))
  tab.store(:unsent, "logbook", saved_lime)
  expect heading(tab) == "Gap 2 of 7" and not tab.is_visible(overruled_message)
}

type Press = nothing | key | can | bare_click

test "a tab is quiet about a new patch just when it's under five seconds old, with nothing pressed" {
  set_time_limit(5m)
  (age, press) = each(
    (0s, Press.nothing),
    (4.5s, Press.nothing),
    (5.1s, Press.nothing),
    (0s, Press.key),
    (0s, Press.can),
    (0s, Press.bare_click),
  )
  (address, key, text) = each(
    ("/?storm=1", "logbook", Text(saved_lime)),
    (plum_round, "practice", saved_round(1, ["plum"])),
  )
  tab = open_still(address)
  tab.store(:local, "muted", "true")
  wait(age)
  match press {
    :nothing => {}
    :key => tab.press("1")
    :can => tab.click(css("li:first-child > .can"))
    :bare_click => tab.fire_event(css("li:first-child > .can"), "click")
  }

  tab.store(:unsent, key, text)
  expect heading(tab).starts_with("Gap 2")
  expect tab.is_visible(overruled_message) == (age > 5s or press != :nothing)
}

test "a commit that's overruled while other work can't be saved has its message over the warning" {
  set_time_limit(2m)
  tab = open_storm_and_round()
  tab.set_storage_full(true)
  press_all(tab, "3s")
  tab.click("Dismiss")
  switch_rainbow(tab)
  tab.store(:unsent, "logbook", saved_lime, is_heard: false)
  press_all(tab, "1s")
  [top, bottom] = tab.texts(css(".toast"))[..] else panic("there are two messages")
  expect top.starts_with(overruled_message) and bottom.starts_with(unsaved_message)
}
