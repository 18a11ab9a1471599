// The page's address says which storm or practice round is being played. Without one, it's the
// day's storm. It may also have a patch that a friend has sent.
import browser
import router
import time
import ./rules/bands { Band }
import ./rules/mixing { Recipe }
import ./rules/numbering { RainbowNumber }
import ./rules/patch_link { SentPatch, read_patch, spell }
import ./rules/pigments { Pigment }
import ./rules/rainbow { Rainbow }
import ./rules/round { PracticePaint }
import ./rules/storm { StormNumber }
import ./saves

const patch_names = ["gap", "patch"]
const kept_key = "days-storm"

// This doesn't follow the clock, so that midnight can't take a storm away from someone.
var days_storm = Rainbow { series: :storms, number: kept_storm() else todays_storm() }

live named = named_storm() else named_round()
var began_with_link = @named is not none
pub live rainbow = @named else @days_storm
pub live sent_patch = named_patch()

pub live is_patch_unreadable =
  @sent_patch is none and patch_names.any(name => router.query(name) is not none)

// The day's storm that this tab has committed in, unless it's since been finished in another.
fn kept_storm() -> StormNumber? {
  number = try number_in(Storage.get(:session, kept_key))
  entry = saves.storms.entries.get(number) else return number
  if entry.patches.size < Band.all.size or entry.is_on_report { number } else { none }
}

// After a commit in its day's storm, a tab has that storm at the plain address over a reload. A tab
// that has only come by a link has no day's storm to keep.
pub fn keep(patched: Rainbow) {
  if patched != @days_storm or (@began_with_link and @named is not none) { return }
  _ = Storage.set(:session, kept_key, "{patched.number}")
}

pub fn let_go(finished: Rainbow) {
  if finished == @days_storm { _ = Storage.set(:session, kept_key, none) }
}

fn named_storm() -> Rainbow? {
  Rainbow { series: :storms, number: try number_in(router.query("storm")) }
}

fn named_round() -> Rainbow? {
  paint = try PracticePaint.of(try Pigment.from_name(try router.query("practice")))
  Rainbow { series: :practice(paint), number: try number_in(router.query("round")) }
}

fn named_patch() -> SentPatch? {
  read_patch(try router.query("gap"), try router.query("patch"), (try @named).jobs())
}

// The rest of the address stays, and Back doesn't bring the patch up again.
pub fn drop_patch() {
  here = URL(window.location.href)
  for name in patch_names { here.search_params.delete(name) }
  rest = Href.on_this_site("{here.pathname}{here.search}{here.hash}")
  router.replace(rest else query_for(@rainbow))
}

fn number_in(text: Text?) -> RainbowNumber? { RainbowNumber.of(try (try text).to_int()) }

// Each day's storm is numbered by the days since 1970, on the player's own calendar.
fn todays_storm() -> StormNumber { StormNumber.of(local_time().ms() / 24h.ms()) else 1 }

fn local_time() -> Moment { Clock.now() + 1m * Window.utc_offset_minutes() }

pub fn local_date() -> time.Date { time.date(local_time()) }

pub fn go_to_todays_storm() { router.push("?storm={todays_storm()}") }

// Six digits keep these clear of the days to come.
pub fn go_to_another_storm() { router.push("?storm={100_000 + Random.below(900_000)}") }

pub fn query_for(wanted: Rainbow) -> Href {
  match wanted.series {
    :storms => "?storm={wanted.number}"
    :practice(paint) => "?practice={paint.name}&round={wanted.number}"
  }
}

pub fn link_to(wanted: Rainbow) -> Text {
  "{window.location.origin}{window.location.pathname}{query_for(wanted)}"
}

// `at` counts from 0, and a link's gaps from 1.
pub fn link_to_patch(wanted: Rainbow, at: Int, patch: Recipe) -> Text {
  "{link_to(wanted)}&gap={at + 1}&patch={spell(patch)}"
}
