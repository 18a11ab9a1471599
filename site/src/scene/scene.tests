import test_tabs { BrowserTab, css, wait }
import ../helpers { color_in, open_still, patch_lazily, pour, rainbow_color, wait_for_a_frame }

with test_tabs

test "each band is drawn in its target's color, with red outermost" {
  tab = open_still()
  wait_for_a_frame()
  radii = [396.5, 369.5, 342.5, 315.5, 288.5, 261.5, 234.5]
  expect radii.map(radius => rainbow_color(tab, 66.0, radius))
    == ["#e35861", "#ffae6e", "#ffdb7b", "#59c37f", "#369cc7", "#4156a0", "#8b47bf"]
}

test "the village has its say on each patch, and then waits for the next" {
  tab = open_still()
  expect tab.count(css(".remark")) == 0
  pour(tab, "Lime Green")
  tab.click("Commit and stir")
  expect tab.texts(css(".remark")) == ["Well, it's a color."]
  tab.click("Next gap")
  expect tab.count(css(".remark")) == 0
}

// The outline spills a little onto the band outside it.
test "the gap that's being worked on is outlined, and no other" {
  tab = open_still()
  wait_for_a_frame()
  expect rainbow_color(tab, -2.0, 331.5) != "#ffdb7b"
    and rainbow_color(tab, 22.0, 385.5) == "#e35861"
  patch_lazily(tab, 1)
  wait_for_a_frame()
  expect rainbow_color(tab, -2.0, 331.5) == "#ffdb7b"
    and rainbow_color(tab, 22.0, 385.5) != "#e35861"
}

// This is the height of the clouds, which drift.
fn colors_across_the_sky(tab: BrowserTab) -> List<Text> {
  List.filled_by(30, i => color_in(tab, css("#scene"), (F64(i) + 0.5) / 30.0, 0.35))
}

test "the scene holds still just when the device asks for less motion" {
  set_time_limit(2m)
  tab = open_still()
  wait_for_a_frame()
  before = colors_across_the_sky(tab)
  wait(3s)
  expect colors_across_the_sky(tab) == before
  tab.set_reduced_motion(false)
  wait(3s)
  expect colors_across_the_sky(tab) != before
}
