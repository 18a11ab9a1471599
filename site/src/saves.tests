// A logbook that another build of the page has saved.
import test_tabs
import ./helpers { damaged_logbook_message, heading, open_still, press_all, saved_lime }

with test_tabs

test "an earlier build's logbook is carried over, whichever storm is patched next" {
  set_time_limit(2m)
  tab = open_still()
  tab.store(:local, "logbook", saved_lime)
  tab.reload()
  expect tab.is_visible("Gap 2 of 7")
  tab.visit("/?storm=2")
  press_all(tab, "1sn")
  expect tab.stored(:local, "logbook") == saved_lime
  tab.store(:local, "logbook", none)
  for storm in [1, 2] {
    tab.visit("/?storm={storm}")
    tab.reload()
    expect tab.is_visible("Gap 2 of 7")
  }
}

test "a patch from before reports were saved counts as moved on from" {
  tab = open_still()
  tab.store(:unsent, "logbook", saved_lime)
  tab.reload()
  expect heading(tab) == "Gap 2 of 7" and not tab.is_visible(damaged_logbook_message)
}

test "what a later build has added to the logbook is set aside when it's saved over" {
  tab = open_still()
  later = saved_lime.replace("66,", `66,"wind":9,`)
  tab.store(:unsent, "logbook", later)
  press_all(tab, "3s")
  expect tab.is_visible("Your average is 76%.") and tab.stored(:unsent, "logbook.replaced") == later
}
