// The rules in brief, the rules in full, and the puzzle's hint.
import icons { Icon }
import widgets/dialog
import widgets/shortcuts
import ./commands
import ./game
import ./grading { daily_penalty, extra_penalty, missed_penalty }
import ./morning { battery }
import ./playback
import ./workshop

type Topic = hint | rules

pub view Reminder() {
  <p class="reminder">
    <strong>"The cart has no clock and no memory. "</strong>
    "It plays the same cards every morning, and can't read the ages that you see on the wheels. "
    "Make each wheel's place tell its age."
  </p>
}

pub view Help() {
  var topic: Topic? = none

  // The season waits, or its report could open on top of the help.
  fn open(chosen: Topic) {
    playback.pause()
    @topic = chosen
  }

  <button class="small" on.click={open(:hint)}><Icon name={icons.lightbulb}/>"Hint"</button>
  <button class="small" on.click={open(:rules)}><Icon name={icons.book_open}/>"Rules"</button>
  match @topic {
    some(:hint) => <Hint on.close={@topic = none}/>
    some(:rules) => <Rules on.close={@topic = none}/>
    none => {}
  }
}

view Hint(on.close) {
  fn load_solution() {
    workshop.open_fresh_copy()

    // A fresh copy may be just like the one that was open, and then nothing else would rewind.
    playback.start_over()
    on.close()
  }

  <dialog.Dialog aria-label="Hint" on.close={on.close()}>
    <div class="stack">
      <h2>"A word from the cellar master"</h2>
      if game.puzzle.hint is some(hint) { <p>{hint}</p> }
      if game.puzzle.solution is none {
        <p>"This cave has no solution yet. Your first routine to neglect no wheel will be it."</p>
      } else {
        <p class="muted">
          "Loading a solution opens a practice copy, which earns no stars. Your own cards and chalk stay as they are."
        </p>
      }
      <div class="row">
        if game.puzzle.solution is not none {
          <button class="ghost" on.click={load_solution()}>"Load a solution"</button>
        }
        <button class="primary end" autofocus on.click={on.close()}>"Let me try"</button>
      </div>
    </div>
  </dialog.Dialog>
}

view Rules(on.close) {
  <dialog.Dialog class="rules" aria-label="Rules" on.close={on.close()}>
    <div class="stack">
      <h2 tabindex="-1" autofocus>"The rules of the cave"</h2>
      <ul>
        <li>
          "Each morning the cart starts at the hatch, holding nothing, and plays your routine from the top."
        </li>
        <li>
          "A shelf holds one wheel, and so does the cart. New wheels wait in line at the hatch, oldest first, and age while they wait."
        </li>
        <li>
          "Turn and Wash work on the wheel that's being held. Put ships it, if the cart is at the chute."
        </li>
        <li>"If and Repeat can only ask about the cart's own spot, and what it's holding."</li>
        <li>"A card that can't be done is passed over, and does no harm."</li>
        <li>
          "The battery lasts for {battery} cards a day. A wheel that's still being held at the end goes back to the hatch."
        </li>
      </ul>
      <h3>"The tasting"</h3>
      <p>
        "A wheel starts with 100 points. It loses {missed_penalty} for each turn or wash that it misses, "
        "{extra_penalty} for each one too many, and {daily_penalty} for each day that it ships early or late. "
        "A ripe wheel that's never shipped gets nothing. One that's still ripening at the end isn't tasted, "
        "but its care so far must be right for the second star."
      </p>
      <h3>"Your own cave"</h3>
      <p>
        "In My cave, Design lets you choose the shelves, the days and the deliveries. It has no par until your own "
        "routine neglects no wheel. That routine becomes its solution, and any shorter one replaces it. "
        "Changing anything but the title clears the solution, the par and the stars. Your cards stay."
      </p>
      <p>
        "Once it's solved, Share gives you a link to send. A link opens its cave in the Guest tab, with the "
        "sender's par. Guest shows the last link that you opened, and each link keeps its own routine, chalk and stars."
      </p>
      <h3>"Keys"</h3>
      <shortcuts.Sheet commands={commands.all}/>
      <p>"In the routine, Alt, Shift and an arrow move a card."</p>
      <button class="primary" on.click={on.close()}>"Back to the cave"</button>
    </div>
  </dialog.Dialog>
}
