// The book's totals, and each paint's share of them.
import extra/data_table
import ../rules/book { Tally, book_of }
import ../rules/ledger { Sheet }
import ../rules/mixing { can_color }
import ../rules/pigments { Pigment }

pub view PaintList(sheets: List<Sheet>, focused: Pigment?, on.choose: Pigment) {
  live book = book_of(sheets)
  live most_lost = @book.tallies.map(tally => tally.lost).max() else 0

  live columns = [
    data_table.column("paint", "Paint", sortable: false),
    data_table.column("patches", "Patches", sortable: false),
    data_table.column("notes", "Blamed", sortable: false),
    data_table.column("lost", "Points lost", sortable: false),
  ]
  live table = data_table.table(@book.tallies, tally => tally.paint.name, @columns)

  <p class="totals">
    "{@book.patches.with_noun("patch", "patches")}, {@book.perfect.with_commas()} perfect, "
    "{@book.lost.with_noun("point")} lost"
  </p>
  <p class="muted">
    "A patch loses 100 minus its score, all charged to the paint that its note blames. "
    "Choose a paint to see its worst patches, or to practice it."
  </p>
  <data_table.Table class="paints" table={@table} label="Paints" cards={false}>
    view cell(tally, field) {
      match field {
        "paint" => <Paint
          tally={tally}
          most_lost={@most_lost}
          autofocus={tally.paint == focused}
          on.click={on.choose(tally.paint)}
        />
        "patches" => "{tally.patches.with_commas()}"
        "notes" => "{tally.notes.with_commas()}"
        else => "{tally.lost.with_commas()}"
      }
    }
  </data_table.Table>
}

// The bar compares its points with the worst paint's.
view Paint(tally: Tally, most_lost: Int, ...button) {
  paint = tally.paint

  <div class="paint">
    <span class="swatch" style.background-color="{can_color(paint)}"></span>
    <button class="link row-link name" ...>{paint.label}</button>
    <small>{paint.strength.name}</small>
    if tally.lost > 0 {
      <span class="bar" style.width="{100.0 * F64(tally.lost) / F64(most_lost)}%"></span>
    }
  </div>
}
