// A logbook that's been damaged.
import test_tabs { BrowserTab, css }
import ./helpers { heading, open_still, patch_lazily, pour }

with test_tabs

const message = "Some of your logbook couldn't be read."

// Each storm in the logbook, with its score.
fn listed(tab: BrowserTab) -> Text {
  tab.click("Logbook")
  cells = tab.texts(css("td:is(:first-child, :last-child)"))
  tab.click("Close")
  cells.join(" ")
}

test "one unreadable entry loses only its own storm, and the player is told" {
  set_time_limit(2m)
  tab = open_still()
  patch_lazily(tab, 1)
  tab.visit("/?storm=2")
  pour(tab, "Foxglove Pink")
  for label in ["Commit and stir", "Next gap"] { tab.click(label) }
  expect not tab.is_visible(message)
  damaged = (tab.stored(:unsent, "logbook") else "").replace("lime", "teal")
  tab.store(:unsent, "logbook", damaged, is_heard: false)
  tab.reload()
  expect heading(tab) == "Gap 2 of 7" and tab.is_visible(message)
  tab.visit("/?storm=1")
  expect heading(tab) == "Gap 1 of 7"

  tab.visit("/?storm=3")
  pour(tab, "Mallard Green")
  tab.click("Commit and stir")
  tab.reload()
  expect listed(tab) == "Storm Dougal 35% Storm Clementine 37%" and not tab.is_visible(message)
  expect tab.stored(:unsent, "logbook.unread") == damaged
}

test "a logbook that can't be read at all starts empty, and the player is told" {
  set_time_limit(2m)
  tab = open_still()
  expect not tab.is_visible(message)
  tab.store(:unsent, "logbook", "rain")
  tab.reload()
  expect heading(tab) == "Gap 1 of 7" and tab.is_visible(message)
  patch_lazily(tab, 1)
  tab.reload()
  expect heading(tab) == "Gap 2 of 7" and tab.stored(:unsent, "logbook.unread") == "rain"
}
