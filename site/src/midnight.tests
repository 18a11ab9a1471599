// A tab at the plain address keeps its day's storm over a reload, while that's under way.
import clock { FakeClock }
import test_tabs { BrowserTab, css, wait }
import ./helpers { heading, open_still, press_all }

// This is noon on 2027-01-09, the day of No. 20827.
with test_tabs, Clock = FakeClock { ms: 1_799_496_000_000 }

fn storm_in(tab: BrowserTab) -> Text { tab.texts(css("hgroup p"))[0].cut_last(' ').1 else "" }

fn sleep_a_day(tab: BrowserTab) {
  tab.hide()
  wait(24h)
  tab.show()
}

test "a reload after midnight keeps the storm that's under way, until its rainbow has been seen" {
  set_time_limit(2m)
  tab = open_still("/")
  expect storm_in(tab) == "20827"
  press_all(tab, "1sn".repeat(3))
  sleep_a_day(tab)
  tab.reload()
  expect storm_in(tab) == "20827" and heading(tab) == "Gap 4 of 7"
  expect storm_in(open_still("/")) == "20828"

  press_all(tab, "1sn1sn1sn1s")
  tab.click("See the rainbow")
  expect storm_in(tab) == "20827" and heading(tab).starts_with("The rainbow is whole")
  tab.reload()
  expect storm_in(tab) == "20828" and heading(tab) == "Gap 1 of 7"
}

test "a scoop that isn't committed keeps no storm, and a link keeps even a finished one" {
  set_time_limit(2m)
  (address, keys, storm) = each(("/", "1", "20828"), ("/?storm=20827", "1sn".repeat(7), "20827"))
  tab = open_still(address)
  press_all(tab, keys)
  sleep_a_day(tab)
  tab.reload()
  expect storm_in(tab) == storm
}
