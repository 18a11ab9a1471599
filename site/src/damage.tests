// A logbook, or a practice round, that's been damaged.
import test_tabs
import ./helpers {
  copies_of, damaged_logbook_message, damaged_practice_message, heading, listed, open_still,
  patch_lazily, plum_round, pour, press_all, saved_lime, saved_round,
}

with test_tabs

test "a logbook that's been damaged is passed over" {
  set_time_limit(2m)
  tab = open_still()
  patch_lazily(tab, 1)
  text = tab.stored(:unsent, "logbook") else ""
  expect text.contains(`["lime"]`)
  for damaged in [text.replace("lime", "soot"), text.replace(`["lime"]`, "[]"), "rain"] {
    tab.store(:unsent, "logbook", damaged)
    tab.reload()
    expect tab.is_visible("Gap 1 of 7")
  }
}

test "one unreadable entry loses only its own storm, and the player is told" {
  set_time_limit(2m)
  tab = open_still()
  patch_lazily(tab, 1)
  tab.visit("/?storm=2")
  pour(tab, "Foxglove Pink")
  for label in ["Commit and stir", "Next gap"] { tab.click(label) }
  expect not tab.is_visible(damaged_logbook_message)
  damaged = (tab.stored(:unsent, "logbook") else "").replace("lime", "teal")
  tab.store(:unsent, "logbook", damaged, is_heard: false)
  tab.reload()
  expect heading(tab) == "Gap 2 of 7" and tab.is_visible(damaged_logbook_message)
  tab.visit("/?storm=1")
  expect heading(tab) == "Gap 1 of 7"

  tab.visit("/?storm=3")
  pour(tab, "Mallard Green")
  tab.click("Commit and stir")
  tab.reload()
  expect listed(tab) == ["Storm Dougal", "1 of 7", "35%", "Storm Clementine", "1 of 7", "37%"]
  expect not tab.is_visible(damaged_logbook_message)
  expect tab.stored(:unsent, "logbook.unread") == damaged
}

test "a logbook that can't be read at all starts empty, and the player is told" {
  set_time_limit(2m)
  tab = open_still()
  expect not tab.is_visible(damaged_logbook_message)
  tab.store(:unsent, "logbook", "rain")
  tab.reload()
  expect heading(tab) == "Gap 1 of 7" and tab.is_visible(damaged_logbook_message)
  patch_lazily(tab, 1)
  tab.reload()
  expect heading(tab) == "Gap 2 of 7" and tab.stored(:unsent, "logbook.unread") == "rain"

  tab.store(:unsent, "logbook", "hail")
  press_all(tab, "3sn")
  expect tab.stored(:unsent, "logbook.unread") == "rain"
  expect tab.stored(:unsent, "logbook.unread.2") == "hail"
}

const barnaby = `[1,{"patches":[["lime"]],"average":66,"day":"2027-01-08"}]`
const clementine = `[2,{"patches":[["foxglove"]],"average":37,"day":"2027-01-07"}]`
const dougal = `[3,{"patches":[["mallard"]],"average":35,"day":"2027-01-06","is_on_report":true}]`

fn logbook_of(entries: [Str]) -> Text { `{"entries":[` + entries.join(",") + "]}" }

test "whichever part of an entry is damaged, the storms on each side of it are saved again" {
  set_time_limit(5m)
  tab = open_still()
  for (part, damage) in [
    ("[1,", "[0,"),
    ("[1,", `["one",`),
    ("[1,", "["),
    ("[1,", "[2,"),
    ("[1,", "[3,"),
    ("patches", "patch"),
    (`["lime"]`, "[]"),
    (`"lime"`, `"\ud800"`),
    ("66", "101"),
    ("66", `66,"average":1e999`),
    ("01-08", "02-30"),
    ("}", `,"is_on_report":7}`),
    ("}", "},1"),
    (barnaby, "null"),
    (barnaby, "[".repeat(300) + "]".repeat(300)),
  ] {
    tab.store(:unsent, "logbook", logbook_of([clementine, barnaby.replace(part, damage), dougal]))
    tab.reload()
    expect heading(tab) == "Gap 1 of 7"
    press_all(tab, "2sn")
    again = barnaby.replace("01-08", "03-01")
    expect tab.stored(:unsent, "logbook") == logbook_of([clementine, dougal, again])
    expect tab.is_visible(damaged_logbook_message)
  }
}

type Discovery = on_opening | in_an_earlier_build | at_once | at_a_commit | at_moving_on

test "whenever damage is found, it's mentioned once, its text is kept and no other storm is lost" {
  set_time_limit(5m)
  found = each(Discovery.all)
  damaged = logbook_of([clementine, dougal.replace("mallard", "teal")])
  tab = open_still()
  if found == :on_opening or found == :at_once { tab.store(:unsent, "logbook", damaged) }
  if found == :in_an_earlier_build { tab.store(:local, "logbook", damaged) }
  if found == :on_opening or found == :in_an_earlier_build { tab.reload() }
  if found == :at_a_commit { tab.store(:unsent, "logbook", damaged, is_heard: false) }
  expect tab.is_visible(damaged_logbook_message) == (Int(found) < Int(Discovery.at_a_commit))
  press_all(tab, "2s")

  var kept = damaged
  if found == :at_moving_on {
    kept = damaged.replace("[[2,", "[" + barnaby.replace("}", `,"is_on_report":true}`) + ",[2,")
    tab.store(:unsent, "logbook", kept, is_heard: false)
  }

  tab.press("n")
  expect listed(tab) == ["Storm Barnaby", "1 of 7", "66%", "Storm Clementine", "1 of 7", "37%"]
  expect copies_of(tab, damaged_logbook_message) == 1
  expect (tab.stored(:unsent, "logbook.unread") else tab.stored(:local, "logbook")) == kept
  tab.reload()
  expect heading(tab) == "Gap 2 of 7" and not tab.is_visible(damaged_logbook_message)
  expect listed(tab) == ["Storm Barnaby", "1 of 7", "66%", "Storm Clementine", "1 of 7", "37%"]
}

test "an earlier build's logbook doesn't stand in for a later one that can't be read" {
  tab = open_still()
  tab.store(:local, "logbook", saved_lime)
  tab.reload()
  expect heading(tab) == "Gap 2 of 7" and not tab.is_visible(damaged_logbook_message)
  tab.store(:unsent, "logbook", "rain")
  tab.reload()
  expect heading(tab) == "Gap 1 of 7" and tab.is_visible(damaged_logbook_message)
}

test "a damaged text is kept even if the tab already had all that could be read of it" {
  tab = open_still()
  tab.store(:unsent, "logbook", logbook_of([clementine]))
  damaged = logbook_of([clementine, "null"])
  tab.store(:unsent, "logbook", damaged, is_heard: each(true, false))
  press_all(tab, "2s")
  expect tab.stored(:unsent, "logbook.unread") == damaged
    and tab.is_visible(damaged_logbook_message)
}

test "a patch that couldn't be saved over damage is saved with the next, beside the other storms" {
  set_time_limit(2m)
  tab = open_still()
  damaged = logbook_of([clementine, "null"])
  tab.store(:unsent, "logbook", damaged)
  tab.set_storage_full(true)
  press_all(tab, "2sn")
  tab.set_storage_full(false)
  press_all(tab, "3s")
  tab.reload()
  expect listed(tab) == ["Storm Barnaby", "2 of 7", "76%", "Storm Clementine", "1 of 7", "37%"]
  expect tab.stored(:unsent, "logbook.unread") == damaged
}

test "damage to a round loses no other round or storm, is mentioned once, and its text is kept" {
  set_time_limit(5m)
  tab = open_still()
  tab.store(:unsent, "logbook", logbook_of([barnaby]))
  saved = List.filled_by(3, i => saved_round(i + 1, ["plum"]))
  (part, damage) = each((`["plum"]`, `["teal"]`), (`"entry"`, `"entry`), (`"round":1`, `"round":0`))
  damaged = saved[1] + saved[0].replace(part, damage) + saved[2]
  tab.visit(plum_round)
  expect not tab.is_visible(damaged_practice_message)
  tab.store(:unsent, "practice", damaged, is_heard: each(true, false))
  expect heading(tab) == "Gap 1 of 3"
  press_all(tab, "3sn")
  expect copies_of(tab, damaged_practice_message) == 1
    and not tab.is_visible(damaged_logbook_message)
  expect tab.stored(:unsent, "practice.unread") == damaged
  expect tab.stored(:unsent, "logbook") == logbook_of([barnaby])

  for round in 1..=3 {
    tab.visit("/?practice=plum&round={round}")
    tab.reload()
    expect heading(tab) == "Gap 2 of 3" and not tab.is_visible(damaged_practice_message)
  }
}

test "damage to both saves gets both messages, and each save is mended only by its own game" {
  set_time_limit(2m)
  tab = open_still(plum_round)
  for key in ["logbook", "practice"] { tab.store(:unsent, key, "rain") }
  tab.reload()
  expect tab.is_visible(damaged_logbook_message) and tab.is_visible(damaged_practice_message)
  press_all(tab, "3sn")
  expect tab.stored(:unsent, "logbook") == "rain" and tab.stored(:unsent, "logbook.unread") is none
  tab.reload()
  expect heading(tab) == "Gap 2 of 3"
  expect tab.is_visible(damaged_logbook_message) and not tab.is_visible(damaged_practice_message)
}
