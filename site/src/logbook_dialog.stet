// The storms that have been worked on, and ways to find more.
import fields
import time
import extra/data_table
import widgets/dialog
import ./address
import ./game
import ./rules/bands { Band }
import ./rules/rainbow { Rainbow }
import ./rules/storm { StormNumber, name_of }
import ./unsaved_work

data Line { number: StormNumber, name: Text, day: time.Date, patched: Int, average: Int }
Line is fields.Fields

pub view LogbookDialog(on.close) {
  live lines = unsaved_work.added_to_saved(:storms).entries.map((number, entry) => Line {
    number,
    name: name_of(number),
    day: entry.day,
    patched: entry.patches.size,
    average: entry.average,
  })

  live columns = [
    data_table.column("name", "Storm"),
    data_table.column("day", "Played"),
    data_table.column("patched", "Gaps", numeric: true),
    data_table.column("average", "Match", numeric: true),
  ]
  live table =
    data_table.table(@lines.reversed(), line => "{line.number}", @columns, default_sort: "-day")

  // A link to the storm that's open leaves the address as it is, so that wouldn't reopen it.
  task look_for_news { game.catch_up() }

  <dialog.Dialog aria-label="Logbook" on.close={on.close()}>
    <h2>"Logbook"</h2>
    <data_table.Table
      table={@table}
      label="Your storms"
      empty="Nothing yet. A storm is entered here with its first patch."
    >
      view cell(line, field) {
        match field {
          "name" => {
            link = address.query_for(Rainbow.after_storm(line.number))
            <a href={link} on.click={on.close()}>{line.name}</a>
          }
          "patched" => "{line.patched} of {Band.all.size}"
          "average" => "{line.average}%"
          else => "{@table.cell_text(line, field)}"
        }
      }
    </data_table.Table>
    if @table.page_count > 1 { <data_table.Footer table={@table}/> }
    <footer>
      <button
        on.click={
          address.go_to_todays_storm()
          on.close()
        }
      >
        "Today's storm"
      </button>
      <button
        on.click={
          address.go_to_another_storm()
          on.close()
        }
      >
        "Another storm"
      </button>
      <button class="primary" on.click={on.close()}>"Close"</button>
    </footer>
  </dialog.Dialog>
}
