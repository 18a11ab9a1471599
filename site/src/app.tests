import test_tabs { css }
import ./helpers { open_still, press_all }

with test_tabs

// The page runs as JavaScript, and the rules' own tests as native code. Both have to agree.
test "a link gives the best recipes that are pinned for its storm" {
  set_time_limit(2m)
  tab = open_still("/?storm=999999")
  var cans = List<Int>(), best = List<Text>()
  for _ in 0..7 {
    cans.push(tab.count(css(".can")))
    press_all(tab, "1s")
    best += tab.texts(css("#best p"))
    tab.press("n")
  }

  expect cans == [2, 3, 3, 3, 4, 4, 5]
  expect best == [
    "7 Marigold Yellow + 1 Foxglove Pink",
    "2 Foxglove Pink + 5 Puddle Blue",
    "2 Puddle Blue + 3 Lime Green",
    "4 Cloud White + 1 Marigold Yellow + 1 Apricot Orange",
    "4 Cloud White + 1 Poppy Red + 1 Foxglove Pink",
    "1 Bluebell Blue + 5 Puddle Blue + 1 Mallard Green",
    "4 Foxglove Pink + 1 Thunder Blue + 3 Mallard Green",
  ]
}

test "random clicks and reloads don't break the page" {
  set_time_limit(3m)
  open_still().run_random_steps(60)
}

test "muting is remembered" {
  tab = open_still()
  expect tab.attribute("Mute", "aria-pressed") == "false"
  tab.click("Mute")
  tab.reload()
  expect tab.attribute("Mute", "aria-pressed") == "true"
}
