// The form in which the player designs My cave.
import icons { Icon }
import widgets/dialog
import ./cave { Cave }
import ./cheese { Kind }
import ./design { Sketch, fewest_days, most_cheeses, most_days, most_shelves, most_tiers }
import ./film { Frame }
import ./game
import ./layout { Layout, Spot }
import ./picture { Picture }
import ./puzzle { Delivery }
import ./shelves { Shelf }
import ./wheel_art { WheelIcon }

// A cheese that's put aside keeps its days until the form closes.
data CheeseChoice { key kind: Kind, is_chosen: Bool, days: List<Int> }

fn choices_in(design: Sketch) -> List<CheeseChoice> {
  Kind.all.filter(kind => kind != :parmesan).map(kind => {
    days = design.deliveries.filter(it => it.kind == kind).flat_map(it => it.days)
    CheeseChoice { kind, is_chosen: not days.is_empty(), days }
  })
}

pub view Designer(on.close) {
  var title = game.my_design.title
  var shape = game.my_design.layout
  var days: Int? = game.my_design.days
  var choices = choices_in(game.my_design)
  var parmesan = game.my_design.parmesan
  var was_refused = false
  var was_outrun = false
  var opened_with = game.my_design

  live sketch = Sketch {
    title: @title,
    layout: @shape,
    days: @days else 0,
    deliveries: @choices
      .filter(it => it.is_chosen)
      .map(it => Delivery { kind: it.kind, days: it.days }),
    parmesan: @parmesan,
  }.tidied()

  fn apply() {
    design = @sketch.settle() catch _ {
      @was_refused = true
      return
    }

    if game.redesign(design) { on.close() } else { @was_outrun = true }
  }

  // A click outside doesn't close it, since a calendar takes a while to fill in.
  <dialog.AlertDialog
    class="designer"
    role="dialog"
    aria-label="Design my cave"
    on.close={on.close()}
  >
    <form novalidate on.submit={apply()}>
      <div class="fields">
        <h2>"Design my cave"</h2>
        <div class="part">
          <label>"Title" <input value={edit @title}/></label>
          <Preview sketch={@sketch}/>
          <Tiers shape={edit @shape}/>
          <ParmesanPicker shape={@shape} spot={edit @parmesan}/>
        </div>
        <div class="part">
          <label class="length">
            "Days" <input type="number" min={fewest_days} max={most_days} value={edit @days}/>
          </label>
          <Cheeses choices={edit @choices} days={min(@sketch.days, most_days)}/>
        </div>
      </div>
      <footer>
        if @was_outrun or game.my_design != @opened_with {
          <p class="alert" role="alert">
            "Another tab has just changed this cave. Apply will replace it with this design."
          </p>
        }
        if @was_refused and @sketch.flaw() is some(flaw) {
          <p class="alert danger" role="alert">{flaw.reason()}</p>
        } else if game.my_puzzle.par() is some(par)
            and @sketch.untitled() != game.my_design.untitled() {
          <p class="alert warning" role="status">
            "This change clears your solution, its par of {par} and this cave's stars. Your cards stay."
          </p>
        }
        <button type="button" on.click={on.close()}>"Cancel"</button>
        <button class="primary">"Apply"</button>
      </footer>
    </form>
  </dialog.AlertDialog>
}

fn first_morning(sketch: Sketch) -> Frame {
  var scene = Cave(sketch.layout)
  if sketch.parmesan is some(spot) and sketch.layout.has_shelf(spot) {
    scene.stock(:parmesan, spot)
  }

  for kind in Kind.all.filter(it => sketch.brings(it, 1)) { scene.deliver(kind) }
  Frame { cave: scene, step: none }
}

view Preview(sketch: Sketch) {
  <div class="preview">
    <Picture frame={first_morning(sketch)} followed={none}>
      for spot in sketch.layout.shelves() key spot { <Shelf spot={spot}></Shelf> }
    </Picture>
  </div>
}

view Tiers(edit shape: Layout) {
  <div class="tiers" tabindex="-1">
    for tier, count in @shape.rows key tier {
      <label>
        "Tier {layout.tier_name(tier)}"
        <select value={count} on.change={@shape.rows[tier] = value}>
          for choice in 1..=most_shelves {
            <option value={choice}>{choice.with_noun("shelf", "shelves")}</option>
          }
        </select>
      </label>
    }
    <div class="row">
      <button
        type="button"
        class="small"
        disabled={@shape.tiers() >= most_tiers}
        on.click={@shape.rows.push(@shape.rows[0])}
      >
        <Icon name={icons.plus}/>"Add a tier"
      </button>
      if @shape.tiers() > 1 {
        <button type="button" class="small" on.click={_ = @shape.rows.pop()}>
          <Icon name={icons.minus}/>"Remove tier {layout.tier_name(@shape.tiers() - 1)}"
        </button>
      }
    </div>
  </div>
}

// A Parmesan whose shelf is removed stays chosen, so that Apply can say so.
view ParmesanPicker(shape: Layout, edit spot: Spot?) {
  <label>
    "Parmesan"
    <select
      value={@spot?.label() else "none"}
      on.change={@spot = shape.shelves().first_where(it => it.label() == value)}
    >
      <option value="none">"None"</option>
      for shelf in shape.shelves() key shelf {
        <option value={shelf.label()}>"On {shelf.label()}"</option>
      }
      if @spot is some(lost) and not shape.has_shelf(lost) {
        <option value={lost.label()} disabled>"On {lost.label()}, which isn't there"</option>
      }
    </select>
  </label>
}

view Cheeses(edit choices: List<CheeseChoice>, days: Int) {
  <fieldset class="cheeses">
    <legend>"Cheeses, up to {most_cheeses}"</legend>
    for index, choice in @choices {
      <label class="tile">
        <input type="checkbox" checked={edit @choices[index].is_chosen}/>
        <WheelIcon kind={choice.kind}/>{choice.kind.label}
        if choice.is_chosen { <Tick/> }
      </label>
    }
  </fieldset>
  for index, choice in @choices if choice.is_chosen {
    <DeliveryDays kind={choice.kind} ticked={edit @choices[index].days} days={days}/>
  }
}

view DeliveryDays(kind: Kind, edit ticked: List<Int>, days: Int) {
  live season_days = List.filled_by(max(0, days), index => index + 1)
  live is_daily = @season_days.all(day => @ticked.has(day))

  <div class="delivery" role="group" aria-label="Days when a {kind.label} comes">
    <div class="row">
      <WheelIcon kind={kind}/>
      <strong>{kind.label}</strong>
      <small class="muted">"ripens in {kind.ripe_at} days"</small>
      <button
        type="button"
        class="ghost small end"
        aria-label="{if @is_daily { "No days" } else { "Every day" }} for {kind.label}"
        on.click={@ticked = if @is_daily { [] } else { @season_days }}
      >
        if @is_daily { "No days" } else { "Every day" }
      </button>
    </div>
    <div class="dates">
      for day in @season_days {
        <label class="tile">
          <input
            type="checkbox"
            aria-label="{kind.label} on day {day}"
            checked={@ticked.has(day)}
            on.change={if checked { @ticked.push(day) } else { @ticked.retain(it => it != day) }}
          />
          {day}
          if @ticked.has(day) { <Tick/> }
        </label>
      }
    </div>
  </div>
}

// A high-contrast theme takes away a ticked tile's color.
view Tick() {
  <Icon name={icons.check} class="tick"/>
}
