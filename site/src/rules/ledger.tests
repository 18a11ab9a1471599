import ./logbook { salvage }
import ./shift { Shift }

fn logbook_of(number: Int, patches: Str, is_on_report: Bool = false) -> Logbook {
  salvage(
    "\{\"entries\":[[{number},\{\"patches\":{patches},\"average\":50,\"day\":\"2027-01-08\",\"is_on_report\":{is_on_report}}]]}"
  )
}

fn marked(series: Series, logbook: Logbook) -> Ledger {
  var ledger = Ledger()
  for number, entry in logbook.entries { ledger.mark(Rainbow { series, number }, entry) }
  ledger
}

// The sheets, while some other storm is on the bench.
fn sheets_of(ledger: Ledger, series: Series, logbook: Logbook) -> List<Sheet>? {
  ledger.sheets(
    series,
    logbook,
    Rainbow.after_storm(99),
    Play(Shift(Rainbow.after_storm(99).jobs())),
  )
}

test "patches are marked up to the first that's damaged, and never from an earlier entry" {
  logbook = logbook_of(1, `[["lime"],["soot"],["plum"]]`)
  ledger = marked(:storms, logbook)
  marks = sheets_of(ledger, :storms, logbook)?.first()?.marks else []
  expect marks.map(mark => (mark.band, mark.score, mark.blamed)) == [(:green, 66, :lime)]
  expect sheets_of(ledger, :storms, logbook_of(1, `[["puddle"]]`)) is none
  expect sheets_of(ledger, :practice(:lime), logbook) is none
}

test "a round has a score only once it's been seen whole, with no patch damaged" {
  (patches, is_on_report, score): (Str, Bool, Score?) = each(
    (`[["plum"],["plum"],["plum"]]`, false, 32),
    (`[["plum"],["plum"],["plum"]]`, true, none),
    (`[["plum"],["plum"]]`, false, none),
    (`[["plum"],["plum"],["lime"]]`, false, none),
  )
  logbook = logbook_of(1, patches, is_on_report)
  sheets = sheets_of(marked(:practice(:plum), logbook), :practice(:plum), logbook) else []
  expect sheets.map(sheet => sheet.score) == [score]
}

test "a patch has no mark until it's up, but a round's stirring holds back no storm's" {
  logbook = logbook_of(1, `[["lime"]]`)
  on_bench = each(Rainbow.after_storm(1), Rainbow { series: :practice(:lime), number: 1 })
  var play = Play(Shift(on_bench.jobs()))
  play.pour(:lime)
  play.commit()
  var counts = List<Int>()
  for _ in 0..3 {
    sheets = marked(:storms, logbook).sheets(:storms, logbook, on_bench, play) else []
    counts.push(sheets.sum(sheet => sheet.marks.size))
    play.finish_step()
  }

  expect counts == if on_bench == Rainbow.after_storm(1) { [0, 0, 1] } else { [1, 1, 1] }
}
