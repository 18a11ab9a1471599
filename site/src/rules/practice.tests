import ./helpers { some_day }
import ./rainbow { Rainbow }
import ./shift { Shift }

// Patches a round's first gap with a scoop of its paint.
fn begin(edit practice: Practice, paint: PracticePaint, round: RoundNumber) {
  shift = Shift(Rainbow { series: :practice(paint), number: round }.jobs(), [[paint]])
  var logbook = practice.logbook(paint)
  expect logbook.record(round, shift, some_day())
  practice.set_logbook(paint, logbook)
}

fn three_rounds() -> Practice {
  var practice = Practice()
  begin(edit practice, :plum, 1)
  begin(edit practice, :plum, 2)
  begin(edit practice, :lime, 2)
  practice
}

test "rounds are read back as they were saved, each under its own paint" {
  text = three_rounds().text()
  expect salvage(text) == three_rounds() and not is_damaged(text)
  expect salvage(text).logbook(:plum).entries.keys() == [1, 2]
  expect salvage(text).logbook(:lime).entries.keys() == [2]
  expect salvage(text).logbook(:mud).entries.is_empty()
}

test "whichever letter of a round's line is lost or changed, the other rounds stay" {
  set_time_limit(2m)
  whole = three_rounds()
  [before, line, after] = whole.text().lines()[..] else panic("there are three rounds")
  for at in 0..line.size {
    for letter in ["", "\"", "\n", "]", "x"] {
      read = salvage("{before}\n{line[..at]}{letter}{line[at + 1..]}\n{after}\n")
      expect read.logbook(:plum).entries.get(1) == whole.logbook(:plum).entries.get(1)
      expect read.logbook(:lime) == whole.logbook(:lime)
    }
  }
}

test "a line that's been given another's round gives way to the one that fits it" {
  whole = three_rounds()
  (part, damage) =
    each((`"plum","round":2`, `"plum","round":1`), (`"plum","round":2`, `"lime","round":2`))
  text = whole.text().replace(part, damage)
  expect is_damaged(text)
  expect salvage(text).logbook(:plum).entries.keys() == [1]
  expect salvage(text).logbook(:plum).entries.get(1) == whole.logbook(:plum).entries.get(1)
  expect salvage(text).logbook(:lime) == whole.logbook(:lime)
}

test "a line for Soot Black, or for a round that there isn't, can't be read" {
  (part, damage) =
    each((`"lime","round"`, `"soot","round"`), (`"lime","round":2`, `"lime","round":0`))
  text = three_rounds().text().replace(part, damage)
  expect is_damaged(text) and salvage(text).logbooks.keys() == [:plum]
}
