// The paint book, which says which paints have cost the most points.
import widgets/dialog
import ../marking
import ./paint_list { PaintList }

pub view BookDialog(on.close) {
  live storms = marking.watch(:storms)

  <dialog.Dialog class="book" aria-label="Paint book" on.close={on.close()}>
    <header>
      <h2 tabindex="-1" autofocus>"Paint book"</h2>
      <button on.click={on.close()}>"Close"</button>
    </header>
    <p role="status">
      if @storms.is_working { <span class="spinner"></span>"Going through your patches…" }
    </p>
    if @storms.sheets is some(sheets) { <PaintList sheets={sheets}/> }
  </dialog.Dialog>
}
