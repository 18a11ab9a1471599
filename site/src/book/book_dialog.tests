import test_tabs { BrowserTab, css, open_tab, wait }
import ../helpers {
  heading, is_painted, open_still, patch_lazily, patch_two_storms, pour, press_all, saved_lime,
  saved_round,
}
import ../phone { Phone }

with test_tabs

fn totals(tab: BrowserTab) -> Text { tab.texts(css(".totals")).join(" and ") }

// Each paint with its three numbers, as in "Lime Green 1 1 34".
fn paints(tab: BrowserTab) -> List<Text> {
  numbers = tab.texts(css(".paints td:not(:first-child)"))
  names = tab.texts(css(".paints .name"))
  List.filled_by(names.size, i => "{names[i]} {numbers[3 * i..3 * i + 3].join(" ")}")
}

test "the book leaves the game alone, and counts a patch only once it's up" {
  set_time_limit(2m)
  tab = open_tab("/?storm=1")
  tab.set_frame_rate(4)
  pour(tab, "Lime Green")
  tab.click("Paint book")
  empty = paints(tab)
  expect totals(tab) == "0 patches, 0 perfect, 0 points lost"
  expect empty.size == 16 and empty == empty.sorted() and empty.all(it => it.ends_with(" 0 0 0"))
  expect empty[0] == "Apricot Orange 0 0 0" and empty[15] == "Thunder Blue 0 0 0"
  press_all(tab, "1s")
  tab.click(css(".totals"))
  press_all(tab, "1s")
  tab.click("Close")
  expect heading(tab) == "Gap 1 of 7" and tab.texts(css("output")) == ["0", "1"]

  for label in ["Commit and stir", "Paint book"] { tab.click(label) }
  always(() => totals(tab) == "0 patches, 0 perfect, 0 points lost", () => wait(2.5s))
  expect tab.is_visible("Up it goes…") and paints(tab) == empty
  wait(1s)
  expect totals(tab) == "1 patch, 0 perfect, 34 points lost"
  expect paints(tab)[0] == "Lime Green 1 1 34"
  tab.press("n")
  tab.press("escape")
  expect heading(tab) == "66% · The seam shows"
}

test "the paints that lost the most come first, each with its color, strength and a bar" {
  set_time_limit(2m)
  tab = open_still()
  patch_lazily(tab, 7)
  tab.click("Paint book")
  expect totals(tab) == "7 patches, 0 perfect, 270 points lost"
  expect paints(tab)[..8] == [
    "Foxglove Pink 1 1 64", "Plum Purple 1 1 60", "Mallard Green 1 1 38", "Primrose Yellow 1 1 37",
    "Lime Green 1 1 34", "Thunder Blue 1 1 23", "Apricot Orange 1 1 14", "Bluebell Blue 0 0 0",
  ]
  expect paints(tab)[15] == "Soot Black 0 0 0"
  expect tab.texts(css(".paints small"))[..5] == ["strong", "fierce", "strong", "weak", "mild"]
  expect is_painted(tab, ".paints tr:first-child .swatch", "216, 41, 150")
  bars = tab.bounding_boxes(css(".paints .bar")).map(box => box.width)
  expect bars.map(width => (64.0 * width / bars[0]).round())
    == [64.0, 60.0, 38.0, 37.0, 34.0, 23.0, 14.0]
}

test "a perfect patch blames nothing, a mixed one blames one paint, and tinkering doesn't count" {
  set_time_limit(2m)
  tab = open_still()
  press_all(tab, "11111122sn123sn113st111")
  expect tab.is_visible("This would score 100%.")
  for _ in 0..2 {
    tab.click("Paint book")
    expect totals(tab) == "3 patches, 1 perfect, 75 points lost"
    expect paints(tab)[..3]
      == ["Marigold Yellow 1 1 46", "Plum Purple 1 1 29", "Apricot Orange 1 0 0"]
    expect paints(tab).has("Cloud White 2 0 0") and paints(tab).has("Puddle Blue 1 0 0")
    tab.reload()
  }
}

test "damaged patches don't count, and another tab's are counted while the book is open" {
  set_time_limit(2m)
  tab = open_still()
  is_from_an_older_build = each(false, true)
  tab.store(
    if is_from_an_older_build { :local } else { :unsent },
    "logbook",
    `{"entries":[[1,{"patches":[["lime"],["soot"],["plum"]],"average":50,"day":"2027-01-08"}],[2,{"patches":[["foxglove"]],"average":37,"day":"2027-01-08"}],[3,{"patches":[["teal"]],"average":35,"day":"2027-01-08"}]]}`,
    is_heard: false,
  )
  if is_from_an_older_build { tab.reload() }
  tab.click("Paint book")
  expect totals(tab) == "2 patches, 0 perfect, 97 points lost"
  expect paints(tab)[..2] == ["Foxglove Pink 1 1 63", "Lime Green 1 1 34"]
  expect paints(tab).has("Soot Black 0 0 0") and paints(tab).has("Plum Purple 0 0 0")

  other = open_still("/?storm=3")
  pour(other, "Mallard Green")
  other.press("s")
  wait(100ms)
  expect totals(tab) == "3 patches, 0 perfect, 162 points lost"
  expect paints(tab)[0] == "Mallard Green 1 1 65"
}

test "an overruled guess doesn't count, and the patch that stands does" {
  tab = open_still()
  press_all(tab, "1")
  tab.store(:unsent, "logbook", saved_lime, is_heard: false)
  tab.press("s")
  tab.click("Paint book")
  expect totals(tab) == "1 patch, 0 perfect, 34 points lost"
    and paints(tab).has("Puddle Blue 0 0 0")
}

test "the book's button is clear of the title, and the book never scrolls sideways" {
  set_time_limit(5m)
  (width, height) = each((390, 844), (667, 375), (320, 640))
  phone = Phone { width, height }
  tab = phone.open(true)
  patch_two_storms(tab)
  tab.store(:unsent, "practice", saved_round(999_999, ["plum", "plum", "plum"]))
  phone.expect_together(tab, ["hgroup", ".tools button"])
  tab.tap("Paint book")
  expect tab.count(css(".paints td")) == 16 * 4
  for next in ["Cloud White", "All paints", "Plum Purple", "Close"] {
    expect not tab.overflows_horizontally(css("html, dialog, .paints, dialog :is(td, li, dd)"))
    book = tab.bounding_box(css("dialog"))
    for box in tab.bounding_boxes(css("dialog :is(td, li, button)")) {
      expect 0.0 <= book.x <= box.x and box.x + box.width <= book.x + book.width <= F64(width)
    }

    tab.scroll_by(css("dialog"), 0.0, 2000.0)
    wait(1s)
    phone.expect_together(tab, ["dialog h2", "dialog header button"])
    tab.tap(next)
  }

  expect tab.count(css("dialog")) == 0
}
