import test_tabs { css, open_tab }

with test_tabs

test "a link names its storm" {
  tab = open_tab("/?storm=1")
  expect tab.is_visible("After Storm Barnaby, No. 1")
}

test "an address that names no real storm opens today's" {
  today = open_tab("/").texts(css("hgroup p"))
  for wrong in ["0", "-4", "1000000", "rain", ""] {
    expect open_tab("/?storm={wrong}").texts(css("hgroup p")) == today
  }
}
