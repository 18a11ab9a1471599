import icons { Icon }
import widgets/toasts
import ./bench/mat { Mat }
import ./bench/order { Order }
import ./bench/report { Report }
import ./bench/summary { Summary }
import ./bench/tinker { Tinker }
import ./game
import ./logbook_dialog { LogbookDialog }
import ./rules/storm { name_of }
import ./scene/scene { Scene }

var is_logbook_open = false

view Page() {
  <main class="light">
    <div class="outdoors">
      <Scene/>
      <header>
        <hgroup>
          <h1>"Paint for the Rainbow"</h1>
          <p>"After {name_of(game.storm)}, No. {game.storm}"</p>
        </hgroup>
        <div class="tools">
          <button aria-label="Logbook" on.click={@is_logbook_open = true}>
            <Icon name={icons.book_open}/>
            <span class="wide-only">"Logbook"</span>
          </button>
        </div>
      </header>
    </div>
    <Bench/>
    if @is_logbook_open { <LogbookDialog on.close={@is_logbook_open = false}/> }
    <toasts.ToastList/>
  </main>
}

view Bench() {
  <div class="bench">
    if game.phase != :finished { <Mat/> }
    match game.phase {
      :pouring | :stirring | :painting => <Order/>
      :reviewing => <Report/>
      :tinkering => <Tinker/>
      :finished => <Summary/>
    }
  </div>
}
