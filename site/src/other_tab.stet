// Tells the player that a guess has given way to another tab's patch. The message doesn't time out,
// since they're most likely looking at the other tab.
import widgets/toasts
import ./rules/unsaved { Clash }

const overruled = "This gap was patched in another tab, and that patch stands."

// Where the guess was made: in the rainbow that's on the bench, or in one that has to be named.
pub type Place = bench | elsewhere(Clash)

var is_telling_of_bench = false

pub fn tell_of_patch(place: Place) {
  match place {
    :bench => @is_telling_of_bench = true
    :elsewhere(clash) => {
      message = "{clash.rainbow.title()}, gap {clash.gap + 1}: {overruled}"
      toasts.show(message, kind: :warning, duration: 0s)
    }
  }
}

// The bench's message goes once the player carries on. One that names its rainbow stays.
pub fn withdraw_from_bench() { @is_telling_of_bench = false }

task tell_of_bench {
  run while @is_telling_of_bench

  _ = await toasts.show_with_button(overruled, "OK", kind: :warning, duration: 0s)
  withdraw_from_bench()
}
