// What a puzzle asks for: its story, and a recipe for each cheese.
import icons { Icon }
import ./card_art { care_icon }
import ./cheese { Care, Kind }
import ./game
import ./wheel_art { WheelIcon }

// Its children are the buttons beside the title.
pub view Brief(children: view()) {
  <section class="brief">
    <header>
      <h2>
        if game.maker == :cellar_master { <small>"Season {game.puzzle_index + 1} "</small> }
        {game.puzzle.title}
      </h2>
      <div class="tools">children()</div>
    </header>
    <p class="story">{game.puzzle.story}</p>
    <div class="recipes">
      for kind in game.puzzle.kinds() { <Recipe kind={kind}/> }
    </div>
  </section>
}

view Recipe(kind: Kind) {
  <section class="recipe" aria-label="Recipe for {kind.label}">
    <h3><WheelIcon kind={kind}/>{kind.label}</h3>
    if kind == :parmesan {
      <p>"Needs no care."<br/>"Don't ship it."</p>
    } else {
      <ol>
        for age in 0..=kind.ripe_at {
          <li>
            <span class="age">
              if age == 0 { "Age 0" } else { "{age}" }
            </span>
            for care in Care.all if kind.times_needed(care, age) > 0 {
              <span class="job job-{care.name}"><Icon name={care_icon(care)}/>" {care.name}"</span>
            }
            if age == kind.ripe_at {
              <span class="job job-ship"><Icon name={icons.truck}/>" ship"</span>
            }
          </li>
        }
      </ol>
    }
  </section>
}
