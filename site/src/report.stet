// The tasting report that ends a season.
import widgets/dialog
import widgets/tabs
import ./almanac { seasons }
import ./batches
import ./game
import ./grading { Grade }
import ./journey
import ./ledger { Ledger, tone_of }
import ./morning
import ./playback
import ./remarks
import ./star { Star }
import ./tasting { Tasting, passing_score }
import ./travels { Travels }

type Section = neglected | every_wheel

pub view Report() {
  live has_next = playback.stars > 0 and game.puzzle_index + 1 < seasons.size

  <dialog.Dialog class="report" aria-label="Tasting report" on.close={playback.close_report()}>
    <div class="findings" tabindex="-1" autofocus>
      <Summary results={playback.results}/>
      if game.is_practice {
        <p class="alert">"This was a practice copy of the solution, so no stars were recorded."</p>
      }
      <BatteryWarning days={playback.reel.flat_battery_days()}/>
      if playback.results.neglected().is_empty() {
        <Ledger verdicts={playback.results.verdicts}/>
      } else {
        <Inquest results={playback.results}/>
      }
    </div>
    <div class="choices">
      <button class.primary={not @has_next} on.click={playback.close_report()}>
        "Back to the cave"
      </button>
      if @has_next {
        <button class="primary" on.click={game.open_puzzle(game.puzzle_index + 1)}>
          "Next season"
        </button>
      }
    </div>
  </dialog.Dialog>
}

view Inquest(results: Tasting) {
  var section = Section.neglected
  live journeys = journey.trace_all(playback.reel)

  <tabs.Tabs
    id="inquest"
    aria-label="Wheels"
    items={Section.all}
    selected={@section}
    on.select={@section = value}
  >
    view label(it) {
      match it {
        :neglected => "Neglected wheels ({results.neglected().size})"
        :every_wheel => "All wheels ({results.verdicts.size})"
      }
    }
  </tabs.Tabs>
  <tabs.Panel id="inquest" class="inquest">
    match @section {
      :neglected => {
        <p class="muted">"Choose a day to go back to that morning."</p>
        for batch in batches.of_neglected(results) key batch[0].number {
          <Travels batch={batch} journeys={@journeys}/>
        }
      }
      :every_wheel => <Ledger verdicts={results.verdicts}/>
    }
  </tabs.Panel>
}

view Summary(results: Tasting) {
  live challenge: Text =
    game.puzzle.par().map(par => "in {par} cards or fewer") else "to set the par"
  live goals: List<Text> = [
    "Average {passing_score} or more",
    "Neglect no wheel",
    "Do that {@challenge} (you used {game.plan.routine.lines.size})",
  ]

  <div class="summary">
    <ScoreWheel score={results.average()}/>
    <div class="verdict">
      <p class="occasion">"Tasting report · {game.puzzle.title}"</p>
      <h2>{remarks.headline(playback.stars)}</h2>
      <p class="grades">
        for grade in Grade.all if results.count(grade) > 0 {
          <span class="badge {tone_of(grade)}">
            "{results.count(grade)} {grade.label.lower_ascii()}"
          </span>
        }
      </p>
    </div>
    <ul class="goals">
      for star, goal in @goals key star {
        <li class.met={star < playback.stars}>
          <span
            role="img"
            aria-label={if star < playback.stars { "Earned:" } else { "Not earned:" }}
          >
            <Star is_earned={star < playback.stars}/>
          </span>
          {goal}
        </li>
      }
    </ul>
  </div>
}

// A wheel of cheese, with a wedge cut out for the points that were lost.
view ScoreWheel(score: Int) {
  <svg
    class="score-wheel"
    viewBox="-50 -50 100 100"
    role="img"
    aria-label="Average score: {score} out of 100"
  >
    <circle class="board" r="50"/>
    <g transform="rotate(-90)" stroke-dasharray="{score} 100">
      <circle class="paste" r="30" pathLength="100"/>
      <circle class="crust" r="43" pathLength="100"/>
    </g>
    <circle class="sticker" r="25"/>
    <text class="average" y="9">{score}</text>
  </svg>
}

view BatteryWarning(days: Int) {
  if days > 0 {
    <p class="alert warning">
      "The battery ran flat on {days.with_noun("morning", "mornings")}. It lasts for {morning.battery} cards, "
      "so look for a Repeat that never ends."
    </p>
  }
}
