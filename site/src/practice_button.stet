// Opens a paint's lowest-numbered unfinished round.
import ./address
import ./marking
import ./rules/progress { next_round }
import ./rules/rainbow { Rainbow }
import ./rules/round { PracticePaint }

pub view PracticeButton(paint: PracticePaint, on.open, children: view()) {
  var is_looking = false

  // With many rounds to check this takes a while, and it's called off if the button goes.
  task look_for_the_round {
    run while @is_looking

    if next_round(await marking.sheets_of(:practice(paint))) is some(number) {
      address.go_to(Rainbow { series: :practice(paint), number })
      on.open()
    }

    @is_looking = false
  }

  <button class="primary" aria-busy={@is_looking} on.click={@is_looking = true}>children()</button>
}
