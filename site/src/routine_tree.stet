// The routine as a tree of cards to drag about.
import icons { Icon }
import extra/tree_view
import extra/tree_view/movable
import extra/viewers/trees
import ./card_art { CardFace, suit_of }
import ./cards { Question }
import ./editing { Drop, cursor_id }
import ./game
import ./playback
import ./routine { Routine }
import ./stillness
import ./workshop

fn outline_of(rows: Routine) -> trees.Tree {
  trees.from_records(
    List.filled_by(rows.lines.size, at => at),
    at => {
      line = rows.lines[at]
      label = if line.id == cursor_id { "Next card" } else { line.card.label() }
      trees.Item { id: "{line.id}", label, is_branch: line.card.is_block() }
    },
    at => rows.parent_of(at).map(parent => "{rows.lines[parent].id}"),
  )
}

fn position_of(row_id: Str) -> Size? { game.plan.routine.position_of(try row_id.to_int()) }

fn land(move: movable.Move) {
  id = move.id.to_int() else return
  workshop.move(Drop { id, parent: move.parent?.to_int(), before: move.before?.to_int() })
}

// The tree scrolls to the card that's being played, unless that would be too fast to follow.
fn row_to_show() -> Text? {
  if not stillness.can_follow_cards { return none }
  if playback.is_playing and playback.pace != :slow { return none }
  "{game.plan.routine.lines[try playback.frame.step?.line].id}"
}

pub view RoutineTree() {
  live blocks = game.plan.routine.lines.filter(line => line.card.is_block())
  live tree = tree_view.tree(
    outline_of(workshop.draft.rows()),
    selected: row_to_show(),
    open: @blocks.map(line => "{line.id}"),
    selects_branches: true,
    on.select: if value.to_int() is some(id) { workshop.point_under(id) },
  )
  live scrolling = stillness.scrolling(row_to_show(), on.go_to: @tree.go_to(value))

  // The tree's Left key folds a block, which would then look empty.
  task unfold {
    run while @tree.shown.rows.size < @tree.shown.nodes.size

    for position in 0..@tree.shown.nodes.size {
      if @tree.row(position).is_open == false { @tree.toggle(position) }
    }
  }

  <movable.Movable tree={@tree} label="Routine" class="routine" on.move={land(value)}>
    view text(row) {
      if position_of(row.id) is some(at) { <PlacedCard at={at}/> } else { <Cursor/> }
    }
    view buttons(row) {
      if row.id.to_int() is some(id) and id != cursor_id {
        <button
          class="ghost icon small"
          aria-label="Remove {row.label}"
          on.click={workshop.remove(id)}
        >
          <Icon name={icons.x}/>
        </button>
      }
    }
  </movable.Movable>
}

view PlacedCard(at: Size) {
  routine = game.plan.routine
  line = routine.lines.get(at) else return

  <span class="command suit-{suit_of(line.card)}" class.playing={playback.frame.step?.line == at}>
    <CardFace card={line.card}/>
    if line.card.question() is some(question) {
      <QuestionPicker
        label="Question on card {at + 1}"
        question={question}
        on.pick={workshop.ask(line.id, value)}
      />
    }
    if line.card == :otherwise
        and not editing.follows_if(routine, editing.gap_before(routine, at)) {
      <small class="stray">"needs an If above it"</small>
    }
  </span>
}

// Its events are kept from the tree, which would take them for a drag or for its own keys.
view QuestionPicker(label: Str, question: Question, on.pick: Question) {
  live offered = game.puzzle.questions()

  // A card keeps its question through a redesign that takes it off offer.
  live choices = if @offered.has(question) { @offered } else { @offered + [question] }

  <span
    class="picker"
    role="presentation"
    on.pointerdown={event.stop_propagation()}
    on.mousedown={event.stop_propagation()}
    on.click={event.stop_propagation()}
    on.keydown={if not (event.ctrl or event.meta) { event.stop_propagation() }}
  >
    <select
      aria-label={label}
      value={question.label()}
      on.change={on.pick(@choices.first_where(it => it.label() == value) else return)}
    >
      for choice in @choices key choice {
        <option value={choice.label()}>{choice.label()}</option>
      }
    </select>
  </span>
}

view Cursor() {
  <span id="cursor" class="cursor">
    <span class="card-title">"Next card"</span>
    if workshop.draft.cursor.depth > 0 {
      <button class="link" on.click={workshop.step_out()}>
        <Icon name={icons.corner_down_left}/>"Leave block"
      </button>
    }
  </span>
}
