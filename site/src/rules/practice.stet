// The record of every round that's been worked on. It's kept in the browser, apart from the storms.
import json { Json }
import ./logbook { Entry, Logbook, from_readable }
import ./round { PracticePaint, RoundNumber }

// A paint's rounds are entered in a Logbook, so all that's proved of a storm's entry holds for
// them.
pub type Practice { logbooks: Map<PracticePaint, Logbook> }
pub Practice is Json

pub fn Practice.new() -> Practice { Practice { logbooks: Map() } }

pub fn Practice.logbook(self, paint: PracticePaint) -> Logbook {
  @logbooks.get(paint) else Logbook()
}

pub fn Practice.set_logbook(edit self, paint: PracticePaint, take logbook: Logbook) {
  claim @logbooks.get(paint) == logbook
  claim every other: PracticePaint {
    other == paint or @logbooks.get(other) == (old @logbooks).get(other)
  }

  @logbooks[paint] = logbook
}

// Each round is saved as a line of its own, so that even a lost quote mark spoils no other.
data Line { paint: PracticePaint, round: RoundNumber, entry: Entry }
Line is Json { is_saved = true }

pub fn Practice.text(self) -> Text {
  var text = ""
  for paint, logbook in @logbooks {
    for round, entry in logbook.entries {
      text.add("{json.encode(Line { paint, round, entry })}\n")
    }
  }

  text
}

fn readable_lines(text: Str) -> List<Line> {
  text.lines().filter_map(line => json.try_decode<Line>(line))
}

// Whether a line can't be read, or has been given another's round.
pub fn is_damaged(text: Str) -> Bool {
  Set.of(readable_lines(text).map(line => (line.paint, line.round))).size != text.lines().size
}

pub fn salvage(text: Str) -> Practice { sort_out(readable_lines(text)) }

fn sort_out(lines: [Line]) -> Practice {
  // No round that can be read is lost, and none is made up.
  claim every line in lines { result.logbook(line.paint).entries.has(line.round) }
  claim every paint, logbook in result.logbooks {
    every round, entry in logbook.entries {
      any line in lines {
        line.paint == paint and line.round == round and line.entry == entry
      }
    }
  }

  var logbooks = Map<PracticePaint, Logbook>()
  for at, line in lines {
    invariant every earlier in lines[..at] { logbooks.has(earlier.paint) }
    invariant every any_line in lines {
      if logbooks.get(any_line.paint) is some(logbook) { logbook.entries.has(any_line.round) }
    }

    if logbooks.has(line.paint) { continue }
    readable = lines.filter(other => other.paint == line.paint).map(it => (it.round, it.entry))
    logbooks[line.paint] = from_readable(:practice(line.paint), readable)
  }

  Practice { logbooks }
}
