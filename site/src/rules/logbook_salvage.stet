// Reads a logbook from its saved text, which may be damaged.
part of logbook

// A saved logbook, with its entries left unread.
data UnreadLogbook is Json { entries: List<json.RawJson> }

// Reads a saved logbook an entry at a time, so that damage to one doesn't lose the others.
pub fn salvage(text: Str) -> Logbook {
  unread = json.try_decode<UnreadLogbook>(text) else return Logbook()
  readable = unread.entries.filter_map(raw => json.try_decode<(RainbowNumber, Entry)>(raw.text()))
  from_readable(:storms, readable)
}

// Makes a logbook of the entries that could be read from a save.
pub fn from_readable(series: Series, readable: [(RainbowNumber, Entry)]) -> Logbook {
  // No rainbow that can be read is lost, and none is made up.
  claim every numbered in readable { result.entries.has(numbered.0) }
  claim every number, entry in result.entries { readable.has((number, entry)) }

  var entries = Map<RainbowNumber, Entry>()
  for (number, entry) in readable {
    // If a number comes twice, one of the two has been damaged.
    if not entries.has(number) or could_belong_to(entry, Rainbow { series, number }) {
      entries[number] = entry
    }
  }

  Logbook { entries }
}

fn could_belong_to(entry: Entry, rainbow: Rainbow) -> Bool {
  shift = Shift(rainbow.jobs(), entry.patches)
  shift.patches == entry.patches and judging.average(shift.scores()) == entry.average
}

pub fn is_damaged(text: Str) -> Bool { json.try_decode<Logbook>(text) is none }
