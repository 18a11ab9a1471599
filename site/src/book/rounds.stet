// The practice on a paint's page: how it has gone, and the way to more.
import ../address
import ../marking
import ../practice_button { PracticeButton }
import ../rules/progress { count_finished, latest_finishes }
import ../rules/rainbow { Rainbow }
import ../rules/round { PracticePaint }

pub view Rounds(paint: PracticePaint, on.open) {
  live rounds = marking.watch(:practice(paint))

  <section class="rounds" aria-label="Your practice">
    <p role="status">
      if @rounds.sheets is some(sheets) {
        "You've finished {count_finished(sheets).with_noun("round")} of practice."
      } else {
        "Going through your rounds…"
      }
    </p>
    <PracticeButton paint={paint} on.open={on.open()}>"Practice"</PracticeButton>
    <ol>
      for finish in latest_finishes(@rounds.sheets else []) key finish.round {
        link = address.query_for(Rainbow { series: :practice(paint), number: finish.round })
        <li>
          <a href={link} on.click={on.open()}>
            <small>"Round {finish.round}"</small>" "<strong>"{finish.score}%"</strong>
          </a>
        </li>
      }
    </ol>
  </section>
}
