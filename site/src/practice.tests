// A practice round is played as a storm is. Plum Purple's round 1 has a violet, a green and an
// indigo, and one scoop of Plum Purple in each scores 48, 0 and 49.
import test_tabs { css, open_tab }
import ./helpers {
  color_in, heading, logbook_cells, open_still, patch_lazily, patch_with, plum_round, press_all,
  rainbow_color, storm_in, subtitle, todays_number, wait_for_a_frame,
}

with test_tabs

test "a link gives everyone the same round, and finishing it touches no other rainbow" {
  set_time_limit(3m)
  tab = open_still("/?practice=thunder&round=3")
  friend = open_still("/?practice=thunder&round=3", browser: "friend")
  expect subtitle(tab) == "Practicing Thunder Blue, round 3"
  for (gap, recipe) in [(1, "1222s"), (2, "1123s"), (3, "111114s")] {
    wait_for_a_frame()
    expect heading(tab) == "Gap {gap} of 3" and tab.screen() == friend.screen()
    expect color_in(tab, css("#mat"), 0.05, 0.9) == ["#da3862", "#3955ae", "#0084cb"][gap - 1]
    expect color_in(friend, css("#mat"), 0.05, 0.9) == color_in(tab, css("#mat"), 0.05, 0.9)
    press_all(tab, "{recipe}n")
    press_all(friend, "1sn")
  }

  expect heading(tab) == "The rainbow is whole: 100%"
  tab.visit("/?storm=3")
  expect heading(tab) == "Gap 1 of 7"
  tab.visit("/?practice=plum&round=3")
  expect heading(tab) == "Gap 1 of 3"
}

test "a round has three gaps, and the other four bands are whole" {
  tab = open_still(plum_round)
  wait_for_a_frame()
  expect tab.name_of(css("#scene")) == "A rainbow over a village, with 0 of its 3 gaps patched"
  gaps = [
    (-20.0, 396.5), (22.0, 369.5), (-48.0, 342.5), (-2.0, 315.5), (36.0, 288.5), (-32.0, 261.5),
    (14.0, 234.5),
  ]
  expect gaps.map(((_, radius)) => rainbow_color(tab, 66.0, radius))
    == ["#e54d58", "#fa9c4a", "#fcdc60", "#61b43b", "#349cd6", "#3e44ad", "#8641bb"]
  expect gaps.map(
    ((at, radius)) => rainbow_color(tab, at, radius) == rainbow_color(tab, 66.0, radius)
  ) == [true, true, true, false, true, false, false]
}

test "a finished round shows its score and patches, and its copy has a link but no recipes" {
  set_time_limit(2m)
  tab = open_still(plum_round)
  patch_with(tab, "Plum Purple")
  expect heading(tab) == "The rainbow is whole: 32%"
  expect tab.texts(css(".sample strong")) == ["0%", "49%", "48%"]
  tab.click("Copy result")
  [boast, scores, link] = (tab.copied() else "").lines()[..] else panic("it isn't three lines")
  expect boast == "I practiced Plum Purple, round 1: 32%" and scores == "🍏0 🫐49 🍇48"
  expect link.starts_with("http") and link.ends_with(plum_round)

  tab.click("Violet, 48%")
  expect tab.texts(css(".recipe p")) == ["1 Plum Purple", "4 Cloud White + 1 Plum Purple"]
  for label in ["See the rainbow", "Today's storm"] { tab.click(label) }
  expect storm_in(tab) == todays_number()
}

test "a round reopens where it was left, and leaves the storms' logbook as it was" {
  set_time_limit(3m)
  tab = open_still()
  patch_lazily(tab, 1)
  storms = tab.stored(:unsent, "logbook")
  tab.visit(plum_round)
  for keys in ["1s", "n", "1s", "n", "1s", "n"] {
    press_all(tab, keys)
    left = tab.texts(css(".bench"))
    tab.reload()
    expect tab.texts(css(".bench")) == left and tab.stored(:unsent, "logbook") == storms
  }

  tab.click("Logbook")
  expect logbook_cells(tab) == ["Storm Barnaby", "1 of 7", "66%"]
  tab.click("Storm Barnaby")
  expect heading(tab) == "Gap 2 of 7"
}

test "a reload during a round's stirring gives no second guess, and tinkering changes no score" {
  set_time_limit(2m)
  tab = open_tab(plum_round)
  tab.set_frame_rate(4)
  press_all(tab, "3s")
  expect tab.is_visible("Stirring…")
  tab.reload()
  press_all(tab, "1s")
  expect heading(tab).starts_with("48%")
  press_all(tab, "t1111")
  expect tab.is_visible("This would score 100%.")
  tab.reload()
  expect heading(tab).starts_with("48%")
}
