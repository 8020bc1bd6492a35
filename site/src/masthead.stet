// The title, and a tab for each puzzle.
import widgets/tabs
import ./game
import ./star { StarRow }
import ./wheel_art { WheelIcon }

pub view Masthead() {
  <header class="masthead">
    <h1><WheelIcon kind={:comte}/>"The Cheese Cave Robot"</h1>
    <tabs.Tabs
      id="seasons"
      class="seasons"
      aria-label="Seasons"
      items={List.filled_by(game.puzzle_ids.size, index => Int(index))}
      selected={game.puzzle_index}
      on.select={game.open_puzzle(value)}
    >
      view label(index) {
        match game.maker_of(index) {
          :cellar_master => <span class="season-number">
            <span class="sr-only">"Season "</span>{index + 1}
          </span>
          :player => <span class="cave-name">"My cave"</span>
          :friend => <span class="cave-name">"Guest"</span>
        }
        <StarRow stars={game.best_stars(game.puzzle_ids[index])}/>
      }
    </tabs.Tabs>
  </header>
}
