import widgets/toasts
import ./bench/mat { Mat }
import ./bench/order { Order }
import ./bench/report { Report }
import ./bench/summary { Summary }
import ./bench/tinker { Tinker }
import ./game
import ./rules/storm { name_of }
import ./scene/scene { Scene }

view Page() {
  <main class="light">
    <div class="outdoors">
      <Scene/>
      <header>
        <hgroup>
          <h1>"Paint for the Rainbow"</h1>
          <p>"After {name_of(game.storm)}, No. {game.storm}"</p>
        </hgroup>
      </header>
    </div>
    <Bench/>
    <toasts.ToastList/>
  </main>
}

view Bench() {
  <div class="bench">
    if game.phase != :finished { <Mat/> }
    match game.phase {
      :pouring | :stirring | :painting => <Order/>
      :reviewing => <Report/>
      :tinkering => <Tinker/>
      :finished => <Summary/>
    }
  </div>
}
