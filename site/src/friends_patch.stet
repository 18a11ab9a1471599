// The card for a patch that came in a link.
import router
import widgets/dialog
import widgets/toasts
import ./address
import ./game
import ./rules/judging { verdict }
import ./rules/results { card_for }
import ./scoops { Scoops }
import ./spot { Spot }

live sent = if game.staying_on_bench is not none { address.sent_patch } else { none }
live card = if @sent is some(sent) { card_for(sent, game.play) } else { none }

task tell_of_wait {
  run while @card is none
  restart on @sent

  patch = @sent else return
  message = "A friend's patch for gap {patch.at + 1} will show once yours is up."
  _ = await toasts.show_with_button(message, "OK", duration: 0s)
}

task tell_of_bad_link {
  run while address.is_patch_unreadable
  restart on router.url

  message = "That link's patch couldn't be read."
  _ = await toasts.show_with_button(message, "OK", kind: :warning, duration: 0s)
}

pub view FriendsPatch() {
  // Showing the card, and closing it, never save anything.
  claim never uses Storage.set

  if @card is some(card) {
    <dialog.Dialog
      class="friend"
      aria-label="A friend's patch"
      on.close={address.drop_patch(game.rainbow)}
    >
      <h2 tabindex="-1" autofocus>"A friend's patch"</h2>
      <div class="sent">
        <Spot
          class="colors"
          role="img"
          aria-label="Their patch, on the {card.band.name} to match"
          patch={card.patch.color}
          target={card.target}
        />
        <div>
          <h3>"The {card.band.name} gap"</h3>
          <Scoops recipe={card.patch.recipe}/>
          <strong>"{card.patch.score}% · {verdict(card.patch.score).label}"</strong>
        </div>
      </div>
      <footer>
        <button class="primary" on.click={address.drop_patch(game.rainbow)}>"Close"</button>
      </footer>
    </dialog.Dialog>
  }
}
