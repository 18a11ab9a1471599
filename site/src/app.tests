import test_tabs { css }
import ./helpers { open_still }

with test_tabs

test "a link names its storm" {
  tab = open_still("/?storm=1")
  expect tab.is_visible("After Storm Barnaby, No. 1")
}

test "an address that names no real storm opens today's" {
  set_time_limit(2m)
  tab = open_still("/")
  today = "No. {Clock.now().ms() / 86_400_000}"
  expect tab.texts(css("hgroup p"))[0].ends_with(today)
  for wrong in ["0", "-4", "1000000", "rain", ""] {
    tab.visit("/?storm={wrong}")
    expect tab.texts(css("hgroup p"))[0].ends_with(today)
  }
}
