// The one warning for all that the browser won't save. A slot's own notice doesn't come back once
// it's been dismissed, so every slot that saves has that turned off, and reports here.
import widgets/toasts

pub type Loss = patches | muting

// What has failed since the warning was last dismissed, and hasn't been saved since.
var losses = Set<Loss>()
pub live is_showing = not @losses.is_empty()

pub fn raise(loss: Loss) { @losses.add(loss) }

pub fn withdraw(loss: Loss) { @losses.swap_remove(loss) }

task warn {
  run while @is_showing

  message = "Your changes couldn't be saved on this device."
  _ = await toasts.show_with_button(message, "OK", kind: :error, duration: 0s)
  @losses.clear()
}
