// The tray of cards, and the routine that's made from them.
import icons { Icon }
import ./card_art { CardFace, explanation, suit_of }
import ./editing { Gap }
import ./game
import ./icon_button { IconButton }
import ./routine_tree { RoutineTree }
import ./workshop

pub view Editor() {
  live par: Text = game.puzzle.par().map(cards => "par {cards}") else "no par"

  <section class="editor" aria-label="The routine" tabindex="-1">
    if game.is_practice { <PracticeNote/> }
    <header>
      <h2>"Routine"</h2>
      <p class="tally">"{game.plan.routine.lines.size.with_noun("card", "cards")} · {@par}"</p>
      <IconButton
        icon={icons.undo_2}
        label="Undo"
        disabled={not workshop.can_undo}
        on.click={workshop.undo_change()}
      />
      <IconButton
        icon={icons.redo_2}
        label="Redo"
        disabled={not workshop.can_redo}
        on.click={workshop.redo_change()}
      />
      <IconButton
        icon={icons.trash_2}
        label="Remove every card"
        disabled={game.plan.routine.lines.is_empty()}
        on.click={workshop.clear_cards()}
      />
    </header>
    <div
      class="tray"
      class.one-tier={game.puzzle.layout.tiers() == 1}
      role="group"
      aria-label="Cards to add"
    >
      for index, card in game.puzzle.deck() key index {
        <button
          class="command suit-{suit_of(card)}"
          aria-label="Add {card.title()}"
          data-tip={explanation(card)}
          on.click={workshop.add(card)}
        >
          <CardFace card={card}/>
        </button>
      }
    </div>
    <button
      class="plain dawn"
      data-tip="Put the next card first"
      on.click={workshop.point_at(Gap { at: 0, depth: 0 })}
    >
      <Icon name={icons.sunrise}/>"Every morning, from the hatch"
    </button>
    <RoutineTree/>
    <p class="advice">"Click a card in the routine to add after it, or drag to move it."</p>
  </section>
}

// The heading takes the button's place when the note goes, so a double click edits nothing.
view PracticeNote() {
  <div class="practice">
    <button class="small" on.click={game.end_practice()}>
      <Icon name={icons.arrow_left}/>"Back to my routine"
    </button>
    <p>
      <strong>"This is {whose(game.maker)} solution. "</strong>
      "Changes to it aren't kept, and it earns no stars."
    </p>
  </div>
}

table whose(maker: game.Maker) -> Str {
  :cellar_master => "the cellar master's"
  :player        => "your best"
  :friend        => "the sender's"
}
