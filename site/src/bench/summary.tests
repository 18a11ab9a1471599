import test_tabs { css }
import ../helpers {
  is_painted, open_still, patch_lazily, rainbow_color, subtitle, wait_for_a_frame,
}

with test_tabs

test "a finished rainbow has each patch in its own band, and their average" {
  set_time_limit(2m)
  tab = open_still()
  patch_lazily(tab, 7)
  expect tab.is_focused(css("h2", text: "The rainbow is whole: 61%"))
  expect tab.texts(css(".sample strong")) == ["36%", "86%", "63%", "66%", "62%", "77%", "40%"]
  expect is_painted(tab, "li:first-child .target", "227, 88, 97")
  expect is_painted(tab, "li:first-child .patch", "216, 41, 150")

  wait_for_a_frame()
  gaps = [
    (-20.0, 396.5), (22.0, 369.5), (-48.0, 342.5), (-2.0, 315.5), (36.0, 288.5), (-32.0, 261.5),
    (14.0, 234.5),
  ]
  patches = gaps.map(((degrees, radius)) => rainbow_color(tab, degrees, radius))
  expect patches == ["#d82996", "#ffa25c", "#f8f052", "#7acd52", "#00a29d", "#005fab", "#671b9c"]

  tab.click("Violet, 40%")
  expect tab.is_visible("40% · An eyesore") and tab.is_visible("Your average is 61%.")
  expect tab.texts(css(".recipe p")) == ["1 Plum Purple", "5 Cloud White + 1 Plum Purple"]
  tab.double_click("See the rainbow")
  expect tab.is_visible("The rainbow is whole: 61%")
}

test "a result can be copied after a reload, and then there's another storm" {
  set_time_limit(2m)
  tab = open_still()
  patch_lazily(tab, 7)
  tab.reload()
  tab.click("Copy result")
  lines = (tab.copied() else "").lines()
  expect lines[0] == "I patched the rainbow after Storm Barnaby: 61%"
  expect lines[1] == "🍓36 🍊86 🍋63 🍏66 💧62 🫐77 🍇40"
  expect lines[2].starts_with("http") and lines[2].ends_with("/?storm=1")

  tab.click("Another storm")
  expect tab.is_visible("Gap 1 of 7") and tab.texts(css("output")) == ["0", "0"]
  (_, number) = tab.address().cut('=')
  expect subtitle(tab).ends_with("No. {number else ""}") and number != "1"
}
