// The colors and scores here were worked out separately, in Python.
import test_tabs { css, open_tab, wait }
import ../helpers { bucket_color, is_painted, open_still, pour, scene_color, wait_for_a_frame }

with test_tabs

test "a patch goes up beside the best recipe, with a note" {
  tab = open_still()
  pour(tab, "Lime Green")
  pour(tab, "Puddle Blue")
  tab.click("Commit and stir")
  expect tab.is_focused(css("h2", text: "84% · Good from the ground"))
  expect tab.texts(css(".recipe p"))
    == ["1 Puddle Blue + 1 Lime Green", "3 Puddle Blue + 1 Lime Green"]
  expect tab.count(css("#yours .bar span")) == 2 and tab.count(css("#best .bar span")) == 4
  expect is_painted(tab, "#yours .swatch", "104, 198, 104")
  expect is_painted(tab, "#best .swatch", "89, 195, 127")
  expect is_painted(tab, "#best .bar :nth-child(3)", "58, 190, 232")
  expect is_painted(tab, "#best .bar :nth-child(4)", "122, 205, 82")
  expect tab.is_visible("You underestimated Lime Green's strength.")
  expect tab.is_visible(
    "It was 50% of your mix, where 25% would do. Puddle Blue needed 75%, and got 50%. "
      + "The patch came out yellower and more vivid."
  )

  wait_for_a_frame()
  expect bucket_color(tab) == "#68c668"
  expect scene_color(tab, -11.0, -355.0) == "#68c668"
  expect scene_color(tab, 108.0, -336.0) == "#59c37f"
}

test "twice the best recipe, in any order, leaves no seam" {
  tab = open_still()
  pour(tab, "Lime Green")
  pour(tab, "Puddle Blue", 6)
  pour(tab, "Lime Green")
  tab.click("Commit and stir")
  expect tab.is_visible("100% · A perfect match") and tab.is_visible("Nothing was underestimated.")
  wait_for_a_frame()
  for x in -90..70 by 16 {
    expect scene_color(tab, F64(x), -40.0 - (315.5 * 315.5 - F64(x * x)).sqrt()) == "#59c37f"
  }
}

test "the next gap has its own cans and an empty bucket, and the last patch stays up" {
  tab = open_still()
  expect tab.is_disabled("Commit and stir")
  pour(tab, "Lime Green")
  tab.click("Commit and stir")
  tab.click("Next gap")
  expect tab.is_focused(css("h2", text: "Gap 2 of 7")) and tab.is_visible("Match this orange")
  expect tab.texts(css(".can .name")) == ["Cloud White", "Marigold Yellow", "Apricot Orange"]
  expect tab.texts(css("output")) == ["0", "0", "0"]
  wait_for_a_frame()
  expect scene_color(tab, -11.0, -355.0) == "#7acd52"
  expect scene_color(tab, 138.0, -383.0) != "#ffae6e"
}

test "nothing can be changed, or committed again, while the paint is stirred and goes up" {
  tab = open_tab("/?storm=1")
  tab.set_frame_rate(4)
  pour(tab, "Lime Green")
  tab.double_click("Commit and stir")
  expect tab.is_visible("Stirring…") and tab.is_disabled("Empty")
  tab.click(css("li:first-child .counter button:last-child"))
  wait(1s)
  expect scene_color(tab, -11.0, -355.0) != "#7acd52" and tab.count(css(".remark")) == 0
  wait(1s)
  expect tab.is_visible("Up it goes…") and tab.texts(css("output")) == ["0", "1"]
  wait(1s)
  expect tab.is_visible("66% · The seam shows")
  tab.click("Next gap")
  expect tab.is_visible("Gap 2 of 7")
}

test "the chart has the patch's spectrum, under a line for the target's" {
  tab = open_still()
  pour(tab, "Lime Green")
  tab.click("Commit and stir")
  patch = "0,92 10,92 20,91 30,88 40,80 50,60 60,38 70,32 "
    + "80,42 90,58 100,70 110,76 120,78 130,78 140,76 150,72"
  target = "0,84 10,84 20,82 30,77 40,66 50,47 60,36 70,43 "
    + "80,56 90,69 100,76 110,79 120,80 130,79 140,77 150,74"
  expect tab.attribute(css(".spectrum polygon"), "points") == "0,100 {patch} 150,100"
  expect tab.attribute(css(".spectrum polyline"), "points") == target
}
