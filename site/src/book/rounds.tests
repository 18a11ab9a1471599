import test_tabs { BrowserTab, css, open_tab, wait }
import ../helpers {
  heading, logbook_cells, open_still, patch_lazily, patch_with, plum_round, pour, press_all,
  saved_round,
}

with test_tabs

fn open_page(tab: BrowserTab, paint: Str) {
  for label in ["Paint book", paint] { tab.click(label) }
}

// What the open page says of the practice, and then each of its links.
fn progress(tab: BrowserTab) -> List<Text> { tab.texts(css(".rounds :is(p, a)")) }

const none_yet = "You've finished 0 rounds of practice."
const just_one = "You've finished 1 round of practice."

test "a round is finished by seeing its rainbow, and stays out of the book's counts" {
  set_time_limit(3m)
  tab = open_still()
  patch_lazily(tab, 7)
  open_page(tab, "Plum Purple")
  expect progress(tab) == [none_yet]
  tab.click("Practice")
  expect tab.address() == plum_round and tab.is_visible("Practicing Plum Purple, round 1")
  expect heading(tab) == "Gap 1 of 3"
  for keys in ["sn", "sn", "s"] {
    pour(tab, "Plum Purple")
    press_all(tab, keys)
  }

  tab.reload()
  expect heading(tab) == "49% · An eyesore"
  tab.visit(each(plum_round, "/?storm=1"))
  open_page(tab, "Plum Purple")
  expect progress(tab) == [none_yet]
  tab.click("Practice")
  expect tab.address() == plum_round and heading(tab) == "49% · An eyesore"
  tab.click("See the rainbow")
  expect heading(tab) == "The rainbow is whole: 32%"
  tab.click("Next round")
  expect tab.address() == "/?practice=plum&round=2" and heading(tab) == "Gap 1 of 3"

  tab.click("Paint book")
  expect tab.is_visible("7 patches, 0 perfect, 270 points lost")
  tab.click("Plum Purple")
  expect progress(tab) == [just_one, "Round 1 32%"] and tab.count(css(".worst li")) == 1
  for label in ["Close", "Logbook"] { tab.click(label) }
  expect logbook_cells(tab) == ["Storm Barnaby", "7 of 7", "61%"]
}

test "a later round that's finished first is listed, and practice still starts at round 1" {
  set_time_limit(2m)
  tab = open_still("/?practice=thunder&round=3")
  press_all(tab, "1222sn1123sn111114sn")
  open_page(tab, "Plum Purple")
  expect progress(tab) == [none_yet]
  for label in ["All paints", "Thunder Blue"] { tab.click(label) }
  expect progress(tab) == [just_one, "Round 3 100%"]
  for label in each("Practice", "Close,Next round").split(',') { tab.click(label) }
  expect tab.address() == "/?practice=thunder&round=1" and heading(tab) == "Gap 1 of 3"
}

test "the five highest rounds are linked in rising order, and a damaged one isn't finished" {
  set_time_limit(2m)
  tab = open_still()
  whole = [10, 2, 999_999, 1, 9, 4, 100].map(round => saved_round(round, ["plum", "plum", "plum"]))
  others = saved_round(3, ["plum", "plum", "mud"]) + saved_round(11, ["plum", "plum"])
  tab.store(:unsent, "practice", whole.join("") + others, is_heard: false)
  open_page(tab, "Plum Purple")
  expect progress(tab) == [
    "You've finished 7 rounds of practice.",
    "Round 4 26%",
    "Round 9 32%",
    "Round 10 28%",
    "Round 100 17%",
    "Round 999999 22%",
  ]
  tab.click(css(".rounds a", text: "Round 9 32%"))
  expect heading(tab) == "The rainbow is whole: 32%" and tab.count(css("dialog")) == 0
  tab.click("Next round")
  expect tab.address() == "/?practice=plum&round=3"
}

test "a page hears of another tab's round, but gives no score while a patch is going up here" {
  set_time_limit(2m)
  tab = open_tab(plum_round)
  tab.set_frame_rate(4)
  tab.store(:unsent, "practice", saved_round(1, ["plum", "plum"]))
  press_all(tab, "3s")
  open_page(tab, "Plum Purple")
  open_still(plum_round).click("See the rainbow")
  expect tab.is_visible("Stirring…") and progress(tab) == [none_yet]
  wait(3s)
  expect progress(tab) == [just_one, "Round 1 32%"]

  patch_with(open_still("/?practice=plum&round=2"), "Plum Purple")
  wait(100ms)
  expect progress(tab)[1..] == ["Round 1 32%", "Round 2 32%"]
}
