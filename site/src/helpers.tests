// Steps for the page's tests. Storm 1 starts with a green, #59c37f, which is made from three scoops
// of Puddle Blue and one of Lime Green.
import test_tabs { BrowserTab, css, open_blank_tab, wait }

// Nothing moves in this tab, and it draws few frames, so the tests are quick and exact.
pub fn open_still(address: Str = "/?storm=1", browser: Str = "tab") -> BrowserTab {
  tab = open_blank_tab(browser: browser)
  tab.set_reduced_motion(true)
  tab.set_frame_rate(4)
  tab.visit(address)
  tab
}

pub fn pour(tab: BrowserTab, paint: Str, scoops: Int = 1) {
  for _ in 0..scoops { tab.click("Pour {paint}") }
}

pub fn press_all(tab: BrowserTab, keys: Str) {
  for key in keys.chars { tab.press("{key}") }
}

// A canvas's color, at fractions of its width and height.
pub fn color_in(tab: BrowserTab, canvas: Str, across: F64, down: F64) -> Text {
  box = tab.bounding_box(canvas)
  color = tab.color_at(canvas, box.width * across, box.height * down)
  "#{color.r.hex(2)}{color.g.hex(2)}{color.b.hex(2)}"
}

pub fn wait_for_a_frame() { wait(300ms) }

// The middle of the bucket, which stands toward the mat's right.
pub fn bucket_color(tab: BrowserTab) -> Text { color_in(tab, css("#mat"), 0.64, 0.5) }

// The scene's color at a point in its own coordinates, which are in scene/stage.stet.
pub fn scene_color(tab: BrowserTab, x: F64, y: F64) -> Text {
  box = tab.bounding_box(css("#scene"))
  scale = min(box.width / 860.0, box.height / 480.0)
  color_in(tab, css("#scene"), 0.5 + x * scale / box.width, 1.0 + y * scale / box.height)
}

// The color of a place on the rainbow, by its angle from straight up and its radius.
pub fn rainbow_color(tab: BrowserTab, degrees: F64, radius: F64) -> Text {
  angle = degrees.to_radians()
  scene_color(tab, radius * angle.sin(), -40.0 - radius * angle.cos())
}

// Whether an element's own style has a color, given as in "89, 195, 127".
pub fn is_painted(tab: BrowserTab, selector: Str, rgb: Str) -> Bool {
  (tab.attribute(css(selector), "style") else "").contains("rgb({rgb})")
}

// One scoop of each of these patches storm 1's gaps in turn, and scores 66, 86, 40, 36, 77, 63
// and 62.
pub const lazy_choices: List<Text> = [
  "Lime Green", "Apricot Orange", "Plum Purple", "Foxglove Pink", "Thunder Blue", "Primrose Yellow",
  "Mallard Green",
]

pub fn patch_lazily(tab: BrowserTab, gaps: Int) {
  for i, paint in lazy_choices[..gaps] {
    pour(tab, paint)
    tab.click("Commit and stir")
    tab.click(if i == 6 { "See the rainbow" } else { "Next gap" })
  }
}

// Patches all of storm 2 and then all of storm 1, with a scoop from the first can in each gap.
pub fn patch_two_storms(tab: BrowserTab) {
  for storm in [2, 1] {
    tab.visit("/?storm={storm}")
    press_all(tab, "1sn".repeat(7))
  }
}

pub const plum_round = "/?practice=plum&round=1"

// The tab is on Plum Purple's round 1, and can switch to storm 1 and back without a reload.
pub fn open_storm_and_round() -> BrowserTab {
  tab = open_still()
  for label in ["Paint book", "Plum Purple", "Practice"] { tab.click(label) }
  tab
}

pub fn switch_rainbow(tab: BrowserTab) {
  if tab.address() == plum_round { tab.back() } else { tab.forward() }
}

// Finishes a round with one scoop of this paint in each gap.
pub fn patch_with(tab: BrowserTab, paint: Str) {
  for _ in 0..3 {
    pour(tab, paint)
    press_all(tab, "sn")
  }
}

// This says which screen the bench is showing.
pub fn heading(tab: BrowserTab) -> Text { tab.texts(css(".panel h2")).join(" and ") }

// This says which storm or round is open.
pub fn subtitle(tab: BrowserTab) -> Text { tab.texts(css("hgroup p"))[0] }

pub fn storm_in(tab: BrowserTab) -> Int? { (try subtitle(tab).cut_text("No. ").1).to_int() }

// Today's storm, for a tab in the tests' usual time zone.
pub fn todays_number() -> Int { Clock.now().ms() / 86_400_000 }

// Each storm's name, gaps and score, in a logbook that's open.
pub fn logbook_cells(tab: BrowserTab) -> List<Text> { tab.texts(css("td:not(:nth-child(2))")) }

// The same, from a look at the logbook that leaves it closed.
pub fn listed(tab: BrowserTab) -> List<Text> {
  tab.click("Logbook")
  cells = logbook_cells(tab)
  tab.click("Close")
  cells
}

pub const unsaved_message = "Your changes couldn't be saved on this device."
pub const overruled_message = "This gap was patched in another tab, and that patch stands."
pub const damaged_logbook_message = "Some of your logbook couldn't be read."
pub const damaged_practice_message = "Some of your practice couldn't be read."

pub fn copies_of(tab: BrowserTab, message: Str) -> Int {
  tab.screen().split_text(message).list().size - 1
}

// One scoop of Lime Green for storm 1's first gap, which has been moved on from. Before reports
// were saved, every patch was written like this.
pub const saved_lime = `{"entries":[[1,{"patches":[["lime"]],"average":66,"day":"2027-01-08"}]]}`

// Two tabs of one browser always hear each other. So one that's to miss the news is opened in
// another browser, and this slips it what the first has saved.
pub fn save_unheard(from: BrowserTab, to: BrowserTab) {
  to.store(:unsent, "logbook", from.stored(:unsent, "logbook"), is_heard: false)
}

// The saved line for one of Plum Purple's rounds, with one scoop of each of these paints in turn.
pub fn saved_round(round: Int, paints: [Str]) -> Text {
  patches = paints.map(paint => "[\"{paint}\"]").join(",")
  entry = `{"patches":[` + patches + `],"average":50,"day":"2027-01-08"}`
  `{"paint":"plum","round":` + "{round}" + `,"entry":` + entry + "}\n"
}
