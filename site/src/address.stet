// The page's address, which may name a storm or a practice round, and a patch that a friend has
// sent.
import browser
import router
import ./calendar
import ./rules/mixing { Recipe }
import ./rules/numbering { RainbowNumber }
import ./rules/patch_link { SentPatch, read_patch, spell }
import ./rules/pigments { Pigment }
import ./rules/rainbow { Rainbow }
import ./rules/round { PracticePaint }

const patch_names = ["gap", "patch"]

// This is none at the plain address, which is any that doesn't name a real storm or round.
pub live rainbow = named_storm() else named_round()
pub live sent_patch = named_patch()

pub live is_patch_unreadable =
  @sent_patch is none and patch_names.any(name => router.query(name) is not none)

fn named_storm() -> Rainbow? { Rainbow.after_storm(try number_in(router.query("storm"))) }

fn named_round() -> Rainbow? {
  paint = try PracticePaint.of(try Pigment.from_name(try router.query("practice")))
  Rainbow { series: :practice(paint), number: try number_in(router.query("round")) }
}

fn named_patch() -> SentPatch? {
  read_patch(try router.query("gap"), try router.query("patch"), (try @rainbow).jobs())
}

// The rest of the address stays, and Back doesn't bring the patch up again.
pub fn drop_patch(on_bench: Rainbow) {
  here = URL(window.location.href)
  for name in patch_names { here.search_params.delete(name) }
  rest = Href.on_this_site("{here.pathname}{here.search}{here.hash}")
  router.replace(rest else query_for(on_bench))
}

fn number_in(text: Text?) -> RainbowNumber? { RainbowNumber.of(try (try text).to_int()) }

pub fn go_to(wanted: Rainbow) { router.push(query_for(wanted)) }

pub fn go_to_todays_storm() { go_to(Rainbow.after_storm(calendar.todays_storm())) }

// Six digits keep these clear of the days to come.
pub fn go_to_another_storm() { go_to(Rainbow.after_storm(100_000 + Random.below(900_000))) }

pub fn query_for(wanted: Rainbow) -> Href {
  match wanted.series {
    :storms => "?storm={wanted.number}"
    :practice(paint) => "?practice={paint.name}&round={wanted.number}"
  }
}

pub fn link_to(wanted: Rainbow) -> Text {
  "{window.location.origin}{window.location.pathname}{query_for(wanted)}"
}

// `at` counts from 0, and a link's gaps from 1.
pub fn link_to_patch(wanted: Rainbow, at: Int, patch: Recipe) -> Text {
  "{link_to(wanted)}&gap={at + 1}&patch={spell(patch)}"
}
