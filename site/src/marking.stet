// Marks what's been saved, when something is going to show it. Play never waits for this.
import ./game
import ./rules/ledger { Ledger, Sheet }
import ./rules/rainbow { Rainbow, Series }
import ./unsaved_work

// How long the marking may keep the page from drawing, or from hearing a press.
const turn = 40ms

var ledger = Ledger()

// A sheet for each of a series' entries. If the caller is stopped, what's been marked is kept.
pub fn sheets_of(series: Series) -> List<Sheet> {
  unsaved_work.settle(game.staying_on_bench)
  loop {
    logbook = unsaved_work.added_to_saved(series)
    if @ledger.sheets(series, logbook, game.rainbow, game.play) is some(sheets) { return sheets }

    var turn_began = Clock.monotonic()
    for number, entry in logbook.entries {
      rainbow = Rainbow { series, number }
      if @ledger.has_marked(rainbow, entry) { continue }
      if Clock.monotonic() - turn_began > turn {
        await sleep(1ms)
        turn_began = Clock.monotonic()
      }

      @ledger.mark(rainbow, entry)
    }
  }
}

// Keeps up with a series. While it's working, it has the sheets from before, if there are any.
pub helper watch(series: Series) {
  pub var sheets: List<Sheet>? = none
  pub var is_working = true

  task keep_up {
    restart on unsaved_work.added_to_saved(series), game.rainbow, game.scores

    @is_working = true
    @sheets = await sheets_of(series)
    @is_working = false
  }
}
