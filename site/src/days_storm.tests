// A tab at the plain address keeps its day's storm past midnight, and over a reload while it's
// under way.
import clock { FakeClock }
import test_tabs { BrowserTab, css, wait }
import ./helpers { heading, open_still, pour, press_all, storm_in, todays_number }

// This is noon on 2027-01-09, the day of No. 20827.
with test_tabs, Clock = FakeClock { ms: 1_799_496_000_000 }

fn sleep_a_day(tab: BrowserTab) {
  tab.hide()
  wait(24h)
  tab.show()
}

test "midnight doesn't take today's storm away, though the logbook leads to the new one" {
  set_time_limit(2m)
  tab = open_still("/")
  today = todays_number()
  tab.press("1")
  sleep_a_day(tab)
  tab.press("1")
  expect storm_in(tab) == today and tab.is_visible("2 of 16 scoops")
  tab.click("Logbook")
  tab.click("Today's storm")
  expect storm_in(tab) == today + 1
}

test "a reload after midnight keeps the storm that's under way, until its rainbow has been seen" {
  set_time_limit(2m)
  tab = open_still("/")
  expect storm_in(tab) == 20827
  press_all(tab, "1sn".repeat(3))
  sleep_a_day(tab)
  tab.reload()
  expect storm_in(tab) == 20827 and heading(tab) == "Gap 4 of 7"
  expect storm_in(open_still("/")) == 20828

  press_all(tab, "1sn1sn1sn1s")
  tab.click("See the rainbow")
  expect storm_in(tab) == 20827 and heading(tab).starts_with("The rainbow is whole")
  tab.reload()
  expect storm_in(tab) == 20828 and heading(tab) == "Gap 1 of 7"
}

test "a scoop that isn't committed keeps no storm, and a link keeps even a finished one" {
  set_time_limit(2m)
  (address, keys, storm) = each(("/", "1", 20828), ("/?storm=20827", "1sn".repeat(7), 20827))
  tab = open_still(address)
  press_all(tab, keys)
  sleep_a_day(tab)
  tab.reload()
  expect storm_in(tab) == storm
}

test "wherever a day's storm is left, a reload on a later day gives the same bench" {
  set_time_limit(5m)
  tab = open_still("/")
  for keys in ["1s"] + List.filled(6, ["n", "1s"]).flat_map(gap => gap) {
    press_all(tab, keys)
    left = tab.texts(css(".bench"))
    sleep_a_day(tab)
    tab.reload()
    expect storm_in(tab) == 20827 and tab.texts(css(".bench")) == left
  }
}

// What a tab has done since it opened the plain address, and the storm that it reloads the next
// day.
table Detour            | storm: Int {
  commits_by_logbook    | 20827
  finishes_a_round      | 20827
  visits_the_new_storm  | 20827
  commits_in_a_round    | 20828
  follows_another_tab   | 20828
  finishes_by_logbook   | 20828
  finishes_in_other_tab | 20828
  finishes_unsaved      | 20828
}

test "only a tab's own commit keeps its storm, and only that storm's rainbow lets it go" {
  set_time_limit(5m)
  detour = each(Detour.all)
  tab = open_still("/")
  if detour is not :commits_by_logbook | :commits_in_a_round | :follows_another_tab {
    press_all(tab, "1sn")
  }

  match detour {
    :commits_by_logbook | :finishes_by_logbook | :visits_the_new_storm => {
      if detour == :visits_the_new_storm { sleep_a_day(tab) }
      for label in ["Logbook", "Today's storm"] { tab.click(label) }
      expect storm_in(tab) == if detour == :visits_the_new_storm { 20828 } else { 20827 }
      press_all(tab, "1sn".repeat(if detour == :finishes_by_logbook { 6 } else { 1 }))
      tab.back()
    }
    :finishes_a_round | :commits_in_a_round => {
      for label in ["Paint book", "Plum Purple", "Practice"] { tab.click(label) }
      press_all(tab, "1sn".repeat(if detour == :finishes_a_round { 3 } else { 1 }))
      tab.back()
    }
    :follows_another_tab | :finishes_in_other_tab => {
      other = open_still("/")
      press_all(other, "1sn".repeat(6))
      other.close()
    }
    :finishes_unsaved => {
      tab.set_storage_full(true)
      press_all(tab, "1sn".repeat(6))
    }
  }

  if detour != :visits_the_new_storm { sleep_a_day(tab) }
  tab.reload()
  expect tab.address() == "/" and storm_in(tab) == detour.storm
}

test "a link opens its own storm in a tab that's keeping one, and a commit there keeps none" {
  set_time_limit(2m)
  (kept, linked) = (open_still("/"), open_still("/?storm=20827"))
  for tab in [kept, linked] { press_all(tab, "1sn") }
  linked.hide()
  sleep_a_day(kept)
  linked.show()
  kept.visit("/?storm=1")
  linked.visit("/")
  expect storm_in(kept) == 1 and storm_in(linked) == 20828
}

// This is noon on 2027-03-01.
test "a kept storm's link has its own number, and its entry has the day of the latest patch"
    with Clock = FakeClock { ms: 1_803_902_400_000 } {
  set_time_limit(2m)
  tab = open_still("/")
  expect storm_in(tab) == 20878
  pour(tab, "Mallard Green")
  press_all(tab, "sn")
  sleep_a_day(tab)
  tab.reload()
  pour(tab, "Marigold Yellow")
  for label in ["Commit and stir", "Copy link"] { tab.click(label) }
  expect (tab.copied() else "").ends_with("?storm=20878&gap=2&patch=1marigold")
  expect tab.address() == "/"
  tab.click("Logbook")
  expect tab.texts(css("td")) == ["Storm Rufus", "2027-03-02", "2 of 7", "29%"]
}
