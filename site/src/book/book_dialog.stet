// The paint book, which says which paints have cost the most points.
import icons { Icon }
import widgets/dialog
import ../marking
import ../rules/pigments { Pigment }
import ./paint_list { PaintList }
import ./paint_page { PaintPage }

pub view BookDialog(on.close) {
  live storms = marking.watch(:storms)

  // The paint whose page was opened last, which the list gives the focus back to.
  var chosen: Pigment? = none
  var is_on_page = false

  <dialog.Dialog class="book" aria-label="Paint book" on.close={on.close()}>
    <header>
      <h2 tabindex="-1" autofocus>"Paint book"</h2>
      if @is_on_page {
        <button on.click={@is_on_page = false}><Icon name={icons.arrow_left}/>"All paints"</button>
      }
      <button on.click={on.close()}>"Close"</button>
    </header>
    <p role="status">
      if @storms.is_working { <span class="spinner"></span>"Going through your patches…" }
    </p>
    if @storms.sheets is some(sheets) {
      if @is_on_page and @chosen is some(paint) {
        <PaintPage paint={paint} sheets={sheets} on.open={on.close()}/>
      } else {
        <PaintList
          sheets={sheets}
          focused={@chosen}
          on.choose={(@chosen, @is_on_page) = (value, true)}
        />
      }
    }
  </dialog.Dialog>
}
