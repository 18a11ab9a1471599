// A tab whose gap is patched elsewhere says so.
import test_tabs { BrowserTab, css, wait }
import ./helpers { heading, open_still, pour, save_unheard }

with test_tabs

const message = "This gap was patched in another tab, and that patch stands."

test "a perfect recipe gives way to another tab's patch, and the player is told" {
  set_time_limit(2m)
  is_heard = each(true, false)
  first = open_still(browser: if is_heard { "tab" } else { "awake" })
  second = open_still()
  pour(second, "Puddle Blue", 3)
  pour(second, "Lime Green")
  pour(first, "Lime Green")
  always(
    () => not heading(second).contains("100%"),
    () => {
      first.click("Commit and stir")
      if not is_heard {
        save_unheard(first, second)
        second.click("Commit and stir")
      }

      wait(100ms)
    },
  )

  expect second.is_visible(message) and not first.is_visible(message)
  for tab in [first, second] {
    expect heading(tab) == "66% · The seam shows" and tab.texts(css("#yours p")) == ["1 Lime Green"]
  }
}
