import test_tabs { css }
import ../helpers { color_in, is_painted, open_still, pour, press_all, wait_for_a_frame }

with test_tabs

test "the bench shows the target, and each can with its strength" {
  tab = open_still()
  wait_for_a_frame()
  expect tab.is_visible("Gap 1 of 7") and tab.is_visible("Match this green")
  expect color_in(tab, css("#mat"), 0.1, 0.8) == "#59c37f"
  expect tab.texts(css(".can .name")) == ["Puddle Blue", "Lime Green"]
  expect tab.texts(css(".can small")) == ["weak", "mild"]
  expect is_painted(tab, "li:first-child ellipse[style]", "58, 190, 232")
  expect is_painted(tab, "li:last-child ellipse[style]", "122, 205, 82")
  expect tab.count(css("li:last-child circle[fill='#252b42']")) == 2
}

test "scoops are counted as they're poured, taken back and emptied out" {
  tab = open_still()
  pour(tab, "Puddle Blue", 3)
  tab.click(css("li:last-child .counter button:last-child"))
  expect tab.texts(css("output")) == ["3", "1"] and tab.is_visible("4 of 16 scoops")
  tab.click("Take back Puddle Blue")
  expect tab.texts(css("output")) == ["2", "1"]
  tab.click("Empty")
  expect tab.texts(css("output")) == ["0", "0"] and tab.is_disabled("Take back Lime Green")
}

test "a full bucket says so, and takes no more" {
  tab = open_still()
  pour(tab, "Lime Green", 16)
  expect tab.is_visible("The bucket is full.") and tab.is_disabled("Pour Puddle Blue")
  tab.click(css("li:first-child .counter button:last-child"))
  expect tab.texts(css("output")) == ["0", "16"]
}

test "the scoops lie unmixed in the bucket" {
  tab = open_still()
  pour(tab, "Puddle Blue", 2)
  pour(tab, "Lime Green", 2)
  wait_for_a_frame()
  var seen = Set<Text>()
  for x in 10..17 {
    for y in 7..14 {
      seen.add(color_in(tab, css("#mat"), F64(x) / 20.0, F64(y) / 20.0))
    }
  }

  // The last is what they would make if they were stirred.
  expect seen.has("#3abee8") and seen.has("#7acd52") and not seen.has("#68c668")
}

test "the page says the same of a right guess as of a wrong one, until it's committed" {
  (right, wrong) = (open_still(), open_still())
  press_all(right, "1112")
  press_all(wrong, "2221")
  for tab in [right, wrong] { tab.press("t") }
  expect right.texts(css("output")) == ["3", "1"] and wrong.texts(css("output")) == ["1", "3"]
  all_else = css("main :not(output, :has(output))")
  expect right.texts(all_else) == wrong.texts(all_else)
  expect right.count(css(".recipe, .spectrum")) == 0

  right.press("s")
  expect right.is_visible("100% · A perfect match") and right.count(css(".recipe, .spectrum")) == 3
}
