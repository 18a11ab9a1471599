import test_tabs { BrowserTab, css, wait }
import ./helpers {
  heading, is_painted, open_still, patch_lazily, patch_with, plum_round, pour, press_all, storm_in,
  todays_number,
}
import ./phone { Phone }

with test_tabs

const unreadable = "That link's patch couldn't be read."
const violet_link = "/?storm=1&gap=3&patch=2cloud-1plum"

const violet_card: List<Text> = [
  "A friend's patch",
  "The violet gap",
  "2 Cloud White + 1 Plum Purple",
  "71% · The seam shows",
]

fn waiting_message(gap: Int) -> Text {
  "A friend's patch for gap {gap} will show once yours is up."
}

// The card's lines, of which there are none if it isn't showing.
fn shown(tab: BrowserTab) -> List<Text> { tab.texts(css(".friend :is(h2, h3, p, strong)")) }

fn has_colors(tab: BrowserTab, patch: Str, target: Str) -> Bool {
  is_painted(tab, ".friend .patch", patch) and is_painted(tab, ".friend .target", target)
}

fn all_saved(tab: BrowserTab) -> List<(Text, Text?)> {
  [test_tabs.TabStorageArea.unsent, :local].flat_map(
    area => tab.stored_keys(area).map(key => (key, tab.stored(area, key)))
  )
}

test "a link shows its card, and closing that leaves my rainbow and my book as they were" {
  set_time_limit(2m)
  tab = open_still()
  patch_lazily(tab, 7)
  saved = all_saved(tab)
  for link in [violet_link, "/?storm=1&gap=3&patch=1plum-2cloud"] {
    tab.visit(link)
    expect shown(tab) == violet_card and has_colors(tab, "122, 50, 176", "139, 71, 191")
  }

  tab.click("Close")
  expect shown(tab).is_empty() and tab.address() == "/?storm=1"
  expect heading(tab) == "The rainbow is whole: 61%" and tab.is_visible("Violet, 40%")
  tab.click("Paint book")
  wait(1s)
  expect tab.is_visible("7 patches, 0 perfect, 270 points lost")
  tab.reload()
  expect shown(tab).is_empty() and heading(tab) == "The rainbow is whole: 61%"
  expect all_saved(tab) == saved and not saved.is_empty()
}

test "keys do nothing behind the card, and Escape goes back to my report" {
  set_time_limit(2m)
  tab = open_still()
  press_all(tab, "2s")
  tab.visit("/?storm=1&gap=1&patch=4puddle-2lime")
  expect shown(tab)[2..] == ["4 Puddle Blue + 2 Lime Green", "93% · You'd never know"]
  expect has_colors(tab, "95, 196, 117", "89, 195, 127")
  tab.visit("/?storm=1&gap=1&patch=12puddle-4lime")
  expect shown(tab)[3] == "100% · A perfect match"
  expect tab.is_focused(css("h2", text: "A friend's patch"))
  press_all(tab, "nt")
  tab.press("escape")
  expect shown(tab).is_empty() and tab.address() == "/?storm=1"
  expect heading(tab) == "66% · The seam shows"
  expect tab.is_focused(css(".panel h2"))
  tab.press("n")
  expect heading(tab) == "Gap 2 of 7"
}

test "a round's link has a card too" {
  set_time_limit(2m)
  tab = open_still(plum_round)
  patch_with(tab, "Plum Purple")
  saved = all_saved(tab)
  tab.visit("{plum_round}&gap=1&patch=3cloud-1plum")
  expect shown(tab)[1..]
    == ["The violet gap", "3 Cloud White + 1 Plum Purple", "91% · You'd never know"]
  expect has_colors(tab, "129, 58, 182", "134, 65, 187")
  for key in ["tab", "enter"] { tab.press(key) }
  expect shown(tab).is_empty() and tab.address() == plum_round
  expect heading(tab) == "The rainbow is whole: 32%" and all_saved(tab) == saved
  expect not tab.is_visible(unreadable)

  tab.visit("{plum_round}&gap=4&patch=3cloud-1plum")
  expect tab.is_visible(unreadable) and shown(tab).is_empty()
  expect heading(tab) == "The rainbow is whole: 32%"
}

test "a link can't stir for a gap that I haven't patched, and its card waits until mine is up" {
  set_time_limit(2m)
  waiting = waiting_message(3)
  tab = open_still(violet_link)
  expect tab.is_visible(waiting) and heading(tab) == "Gap 1 of 7" and all_saved(tab).is_empty()
  patch_lazily(tab, 2)
  tab.reload()
  pour(tab, "Plum Purple")
  tab.set_reduced_motion(false)
  expect shown(tab).is_empty() and not tab.screen().contains("71%")
  tab.click("Commit and stir")
  for step in ["Stirring…", "Up it goes…"] {
    expect tab.is_visible(step) and tab.is_visible(waiting) and shown(tab).is_empty()
    wait(1.5s)
  }

  expect shown(tab) == violet_card and not tab.is_visible(waiting)
  tab.click("Close")
  expect heading(tab) == "40% · An eyesore" and tab.address() == "/?storm=1"
  expect tab.is_focused(css(".panel h2"))
}

test "the link that I copy gives a friend my report's color and score" {
  set_time_limit(2m)
  tab = open_still()
  press_all(tab, "21121s")
  tab.click("Copy link")
  (_, query) = (tab.copied() else "").cut('?')
  friend = open_still("/?{query else ""}", browser: "friend")
  press_all(friend, "1s")
  expect shown(friend)[2..] == [tab.texts(css("#yours p"))[0], heading(tab)]
  expect friend.attribute(css(".friend .patch"), "style")
    == tab.attribute(css("#yours .swatch"), "style")
}

test "a card for an earlier gap leaves the next one waiting, and the rest of the address" {
  tab = open_still()
  patch_lazily(tab, 1)
  tab.visit("/?gap=1&from=ada&storm=1&patch=1puddle&gap=2#top")
  expect shown(tab)[1..3] == ["The green gap", "1 Puddle Blue"]
  press_all(tab, "1s")
  tab.press("escape")
  expect tab.address() == "/?from=ada&storm=1#top"
  expect heading(tab) == "Gap 2 of 7" and tab.texts(css("output")) == ["0", "0", "0"]
}

test "a waiting card goes with its storm, and opens once another tab has patched its gap" {
  set_time_limit(2m)
  tab = open_still("/?storm=1&gap=1&patch=1puddle")
  tab.click("Logbook")
  tab.click("Another storm")
  press_all(tab, "1s")
  expect tab.count(css(".toast")) == 0 and shown(tab).is_empty()
  always(() => shown(tab).is_empty(), () => tab.back())
  expect tab.is_visible(waiting_message(1))

  press_all(open_still(), "2s")
  expect shown(tab)[2] == "1 Puddle Blue"

  // The other tab's patch is mentioned, and dismissing that doesn't let keys past the card.
  tab.click("OK")
  press_all(tab, "nt")
  tab.click("Close")
  expect heading(tab) == "66% · The seam shows"
}

test "a patch that can't be read is mentioned, and the link opens as it would have without it" {
  set_time_limit(3m)
  tab = open_still()
  patch_lazily(tab, 7)
  saved = all_saved(tab)
  for query in [
    "gap=0&patch=1lime", "gap=8&patch=1lime", "gap=1", "patch=1lime", "gap=1&patch=",
    "gap=1&patch=lime", "gap=1&patch=1teal", "gap=1&patch=1plum", "gap=1&patch=1lime-1lime",
    "gap=1&patch=0puddle-1lime", "gap=1&patch=13puddle-4lime",
    "gap=1&patch=99999999999999999999lime", "gap=1&patch=1puddle-9223372036854775807lime", "gap",
    "patch=", "gap=9007199254740993&patch=1lime", "gap=1&patch=%ff%lime",
  ] {
    tab.visit("/?storm=1&{query}")
    expect tab.is_visible(unreadable) and shown(tab).is_empty()
    expect heading(tab) == "The rainbow is whole: 61%"
  }

  tab.click("Another storm")
  expect not tab.is_visible(unreadable) and all_saved(tab) == saved
}

test "a patch needs a storm or a round of its own, and isn't taken for one of today's" {
  set_time_limit(2m)
  tab = open_still("/")
  press_all(tab, "1s")
  tab.click("Copy link")
  (_, todays) = (tab.copied() else "").cut('&')
  for patch in ["gap=1&patch=1lime", todays else panic("the link has a patch")] {
    for start in ["storm=0&", "practice=soot&round=1&", ""] {
      tab.visit("/?{start}{patch}")
      expect tab.is_visible(unreadable) and shown(tab).is_empty()
      expect storm_in(tab) == todays_number()
    }
  }
}

test "the longest card can be read and closed without scrolling, and a link can be copied" {
  set_time_limit(5m)
  (width, height) = each((390, 844), (667, 375), (320, 640), (640, 300))
  phone = Phone { width, height }
  tab = phone.open(true)
  patch_lazily(tab, 7)
  tab.visit("/?storm=1&gap=7&patch=4cloud-1soot-1blush-5bluebell-5mallard")
  wait(1s)
  expect tab.texts(css("dialog :is(h3, p, strong)")) == [
    "The blue gap",
    "4 Cloud White + 1 Soot Black + 1 Blush Pink + 5 Bluebell Blue + 5 Mallard Green",
    "18% · An eyesore",
  ]
  expect is_painted(tab, "dialog .patch", "57, 106, 125")
  expect is_painted(tab, "dialog .target", "54, 156, 199")
  expect not tab.overflows_horizontally(css("html, dialog"))
  phone.expect_together(tab, ["dialog :is(h2, .target, h3, p, strong, footer button)"])
  expect tab.bounding_box("Close").height >= 44.0
  tab.tap("Close")

  wait(1s)
  tab.tap("Blue, 62%")
  wait(1s)
  tab.tap("Copy link")
  expect (tab.copied() else "").ends_with("/?storm=1&gap=7&patch=1mallard")
  expect not tab.overflows_horizontally(css("html"))
}
