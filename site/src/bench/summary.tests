import test_tabs { css }
import ../helpers { open_still, patch_lazily, pour, scene_color, wait_for_a_frame }

with test_tabs

test "a finished rainbow has each patch in its own band, and their average" {
  set_time_limit(2m)
  tab = open_still()
  patch_lazily(tab, 7)
  expect tab.is_focused(css("h2", text: "The rainbow is whole: 61%"))
  expect tab.texts(css(".sample strong")) == ["36%", "86%", "63%", "66%", "62%", "77%", "40%"]
  expect (tab.attribute(css("li:first-child .target"), "style") else "").contains("227, 88, 97")
  expect (tab.attribute(css("li:first-child .patch"), "style") else "").contains("216, 41, 150")

  wait_for_a_frame()
  gaps = [
    (-20.0, 396.5), (22.0, 369.5), (-48.0, 342.5), (-2.0, 315.5), (36.0, 288.5), (-32.0, 261.5),
    (14.0, 234.5),
  ]
  patches = gaps.map(((degrees, radius)) => {
    scene_color(
      tab,
      radius * degrees.to_radians().sin(),
      -40.0 - radius * degrees.to_radians().cos(),
    )
  })

  expect patches == ["#d82996", "#ffa25c", "#f8f052", "#7acd52", "#00a29d", "#005fab", "#671b9c"]

  tab.click("Violet, 40%")
  expect tab.is_visible("40% · An eyesore") and tab.is_visible("Your average is 61%.")
  expect tab.texts(css(".recipe p")) == ["1 Plum Purple", "5 Cloud White + 1 Plum Purple"]
  tab.double_click("See the rainbow")
  expect tab.is_visible("The rainbow is whole: 61%")
}

test "a result can be copied, and then there's another storm" {
  set_time_limit(2m)
  tab = open_still()
  patch_lazily(tab, 7)
  tab.click("Copy result")
  lines = (tab.copied() else "").lines()
  expect lines[0] == "I patched the rainbow after Storm Barnaby: 61%"
  expect lines[1] == "🍓36 🍊86 🍋63 🍏66 💧62 🫐77 🍇40"
  expect lines[2].starts_with("http") and lines[2].ends_with("/?storm=1")

  tab.click("Another storm")
  expect tab.is_visible("Gap 1 of 7") and tab.texts(css("output")) == ["0", "0"]
  (_, number) = tab.address().cut('=')
  expect tab.texts(css("hgroup p"))[0].ends_with("No. {number else ""}") and number != "1"
}
