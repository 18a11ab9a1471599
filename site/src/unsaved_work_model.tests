// Two tabs play a storm and a round while the storage fills and empties, beside a plain model.
import random
import test_tabs { BrowserTab, css, wait }
import ./helpers {
  open_storm_and_round, overruled_message, plum_round, press_all, switch_rainbow, unsaved_message,
}
import ./rules/logbook
import ./rules/mixing { Recipe }
import ./rules/practice
import ./rules/rainbow { Rainbow }

with test_tabs

const rainbows = [
  Rainbow { series: :storms, number: 1 },
  Rainbow { series: :practice(:plum), number: 1 },
]

fn on_bench(tab: BrowserTab) -> Int {
  if tab.address() == plum_round { 1 } else { 0 }
}

// The patches that a reload would find, for each rainbow.
fn saved_by(tab: BrowserTab) -> List<List<Recipe>> {
  storms = logbook.salvage(tab.stored(:unsent, "logbook") else "")
  rounds = practice.salvage(tab.stored(:unsent, "practice") else "").logbook(:plum)
  [storms, rounds].map(book => book.entries.get(1)?.patches else [])
}

test "a commit with room saves all of its tab's patches, and only a saved one overrules them" {
  set_time_limit(5m)
  var dice = random.new(each(0..6))
  jobs = rainbows.map(rainbow => rainbow.jobs())
  tabs = [open_storm_and_round(), open_storm_and_round()]
  var saved = List.filled(2, List<Recipe>())
  var known = List.filled(2, saved)
  for _ in 0..12 {
    (me, rival) = if dice.below(2) == 0 { (0, 1) } else { (1, 0) }
    (tab, other) = (tabs[me], tabs[rival])
    if dice.below(3) == 0 { switch_rainbow(tab) }
    (at, can, has_room) = (on_bench(tab), dice.below(2), dice.below(5) < 2)
    job = jobs[at].get(known[me][at].size) else continue

    tab.set_storage_full(not has_room)
    press_all(tab, "n{can + 1}s")
    wait(100ms)
    known[me][at].push([job.cans[can]])
    expect tab.is_visible(unsaved_message) == not has_room
    if has_room { saved = known[me] }
    expect saved_by(tab) == saved

    for i, patches in saved {
      if known[rival][i].starts_with(patches) { continue }
      if not patches.starts_with(known[rival][i]) {
        expect other.screen().contains(overruled_message)
      }

      known[rival][i] = patches
    }

    for i, shown in tabs {
      expect shown.name_of(css("#scene")).contains("with {known[i][on_bench(shown)].size} of its")
      while shown.count(css(".toast")) > 0 {
        shown.click(css(".toast:first-of-type [aria-label=Dismiss]"))
        wait(1s)
      }
    }
  }
}
