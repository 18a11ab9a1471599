// A phone, held either way, for the tests of what fits its screen.
import test_tabs { BrowserTab, css, open_blank_tab }

pub data Phone { width: Int, height: Int }

pub fn Phone.open(self, is_still: Bool, address: Str = "/?storm=1") -> BrowserTab {
  tab = open_blank_tab()
  tab.add_touch_screen()
  tab.resize(@width, @height)
  tab.set_reduced_motion(is_still)
  tab.set_frame_rate(4)
  tab.visit(address)
  tab
}

// Each match is wholly on the screen, and none covers another.
pub fn Phone.expect_together(self, tab: BrowserTab, selectors: [Str]) {
  boxes = selectors.flat_map(selector => tab.bounding_boxes(css(selector)))
  for i, box in boxes {
    expect box.x >= 0.0 and box.x + box.width <= F64(@width)
    expect box.y >= 0.0 and box.y + box.height <= F64(@height)
    expect not boxes[..i].any(other => other.overlaps(box))
  }
}

pub fn Phone.has_in_sight(self, tab: BrowserTab, selector: Str) -> Bool {
  box = tab.bounding_box(css(selector))
  box.y >= 0.0 and box.y + box.height <= F64(@height)
}
