// The address says which storm or round is opened.
import test_tabs
import ./helpers { open_still, storm_in, subtitle, todays_number }

with test_tabs

test "a link names its storm" {
  tab = open_still("/?storm=1")
  expect tab.is_visible("After Storm Barnaby, No. 1")
}

test "an address that names no real storm opens today's" {
  set_time_limit(2m)
  tab = open_still("/")
  today = todays_number()
  expect storm_in(tab) == today
  for wrong in ["0", "-4", "1000000", "rain", ""] {
    tab.visit("/?storm={wrong}")
    expect storm_in(tab) == today
  }
}

test "a valid storm outranks a round, and a bad paint or round opens today's storm" {
  set_time_limit(3m)
  tab = open_still("/?storm=1&practice=plum&round=2")
  expect subtitle(tab) == "After Storm Barnaby, No. 1"
  tab.visit("/?storm=0&practice=plum&round=999999")
  expect subtitle(tab) == "Practicing Plum Purple, round 999999"
  for query in [
    "practice=soot&round=1", "practice=teal&round=1", "practice=Plum&round=1", "round=1",
    "practice=plum&round=0", "practice=plum&round=1000000", "practice=plum&round=x",
    "practice=plum",
  ] {
    tab.visit("/?{query}")
    expect storm_in(tab) == todays_number()
  }
}
