// The end of the day: all the patches, and what to do next.
import icons { Icon }
import ../address
import ../copying { copy_or_show }
import ../game
import ../practice_button { PracticeButton }
import ../rules/bands { Band }
import ../rules/judging { Verdict, average, verdict }
import ../rules/storm { name_of }
import ../spot { Spot }

table reference(overall: Verdict) -> Str {
  :perfect   => "Nobody will believe that there was a storm."
  :invisible => "The sun has asked for your number."
  :close     => "A sound day's work. The foreman nearly smiled."
  :patchy    => "It'll hold until the next storm."
  :eyesore   => "The village is calling it modern art."
}

table fruit(band: Band) -> Str {
  :red    => "🍓"
  :orange => "🍊"
  :yellow => "🍋"
  :green  => "🍏"
  :blue   => "💧"
  :indigo => "🫐"
  :violet => "🍇"
}

// The jobs' positions, from red to violet.
live rainbow_order =
  List.filled_by(game.scores.size, i => i).sorted_by(i => Int(game.shift.jobs[i].band))

// The recipes are left out, so that a friend can play the same rainbow.
action copy_result(overall: Int) {
  skip if running

  scores = @rainbow_order.map(i => "{fruit(game.shift.jobs[i].band)}{game.scores[i]}").join(" ")
  (number, link) = (game.rainbow.number, address.link_to(game.rainbow))
  (boast, noun) = match game.rainbow.series {
    :storms => ("I patched the rainbow after {name_of(number)}", "storm")
    :practice(paint) => ("I practiced {paint.label}, round {number}", "round")
  }

  success = "Your result is copied, with a link to this {noun}."
  await copy_or_show("{boast}: {overall}%\n{scores}\n{link}", link, success)
}

pub view Summary() {
  overall = average(game.scores) else return

  <section class="panel">
    <header>
      <h2 tabindex="-1" autofocus>"The rainbow is whole: {overall}%"</h2>
      <p>{reference(verdict(overall))}</p>
    </header>
    <ul class.few={game.rainbow.series != :storms}>
      for index in @rainbow_order {
        <li><Sample index={index}/></li>
      }
    </ul>
    <footer>
      <p>"Choose a patch to read its note again."</p>
      <button on.click={copy_result(overall)}><Icon name={icons.share_2}/>"Copy result"</button>
      match game.rainbow.series {
        :storms => <button class="primary" on.click={address.go_to_another_storm()}>
          <Icon name={icons.cloud_lightning}/>"Another storm"
        </button>
        :practice(paint) => {
          <button on.click={address.go_to_todays_storm()}>"Today's storm"</button>
          <PracticeButton key={game.rainbow} paint={paint}>"Next round"</PracticeButton>
        }
      }
    </footer>
  </section>
}

// A patch, which can be pressed to read its note again.
view Sample(index: Int) {
  score = game.scores.get(index) else return
  patch = game.shift.patch_color(index) else return
  job = game.shift.jobs[index]

  <button
    class="plain sample"
    aria-label="{job.band.label}, {score}%"
    on.click={game.review(index)}
  >
    <Spot class="colors" patch={patch} target={job.target}/>
    <strong>"{score}%"</strong>
    <small>{job.band.label}</small>
  </button>
}
