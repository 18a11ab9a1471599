import test_tabs { BrowserTab, css }
import ../helpers { bucket_color, open_still, pour, scene_color, wait_for_a_frame }

with test_tabs

fn tinker_with_lime() -> BrowserTab {
  tab = open_still()
  pour(tab, "Lime Green")
  expect not tab.is_visible("Tinker with it")
  tab.click("Commit and stir")
  tab.click("Tinker with it")
  tab
}

test "tinkering shows each new color and its score, and leaves the patch alone" {
  tab = tinker_with_lime()
  expect tab.is_visible("This would score 66%.")
  lime_alone = tab.attribute(css(".spectrum polygon"), "points")
  pour(tab, "Puddle Blue", 2)
  expect tab.attribute(css(".spectrum polygon"), "points") != lime_alone
  wait_for_a_frame()
  expect tab.is_visible("This would score 93%.") and bucket_color(tab) == "#5fc475"
  expect scene_color(tab, -11.0, -355.0) == "#7acd52"

  tab.click("Back to the note")
  wait_for_a_frame()
  expect tab.is_visible("66% · The seam shows") and bucket_color(tab) == "#7acd52"
}

test "a bucket can be emptied by tinkering, and its scoops don't carry over" {
  tab = tinker_with_lime()
  tab.click("Take back Lime Green")
  wait_for_a_frame()
  expect tab.is_visible("The bucket is empty.") and bucket_color(tab) == "#d6d9df"
  pour(tab, "Puddle Blue")
  tab.click("Next gap")
  expect tab.is_visible("No stirring until you commit.")
}
