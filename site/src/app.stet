import widgets/tabs
import ./brief { Brief }
import ./film
import ./game
import ./masthead { Masthead }
import ./picture { Picture }

view Page() {
  <main>
    <Masthead/>
    <tabs.Panel id="seasons" class="season">
      <div class="cave-side" key={game.season_index}>
        <Brief/>
        <Picture frame={film.shoot(game.puzzle, game.orders).frame(0)}/>
      </div>
    </tabs.Panel>
  </main>
}
