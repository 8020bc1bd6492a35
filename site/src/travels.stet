// The travels of one neglected wheel: a map of where it went, and a diary of its days.
import icons { Icon }
import ./brief { care_icon }
import ./cheese { Care }
import ./game
import ./journey { Journey, Leg }
import ./ledger { GradeBadge }
import ./narration { wheel_name }
import ./playback
import ./remarks
import ./tasting { Verdict }
import ./trail_map { TrailMap }
import ./wheel_art { WheelIcon }

pub view Travels(verdict: Verdict, trip: Journey) {
  live kind = verdict.wheel.record.kind

  <article class="travels" aria-label="The travels of {wheel_name(verdict.number)}">
    <div class="traveler">
      <WheelIcon kind={@kind}/>
      <h3>"{wheel_name(verdict.number)} the {@kind.label}"</h3>
      <GradeBadge verdict={verdict}/>
      <q>{remarks.note(verdict)}</q>
    </div>
    <TrailMap shape={game.puzzle.layout} trip={trip}/>
    <ol class="diary">
      for age, leg in trip.legs {
        <li><DiaryDay verdict={verdict} age={age} leg={leg}/></li>
      }
    </ol>
  </article>
}

view DiaryDay(verdict: Verdict, age: Int, leg: Leg) {
  live faults = remarks.faults_at(verdict, age)

  <button
    class="plain diary-day"
    class.faulty={not @faults.is_empty()}
    on.click={playback.follow(verdict.number, leg.day)}
  >
    <small>"Age {age} · day {leg.day} "</small>
    <span class="route">"{leg.route(game.puzzle.layout)} "</span>
    for care in Care.all {
      times = verdict.wheel.record.times_given(care, age)
      if times > 0 {
        <span class="given given-{care.name}">
          <Icon name={care_icon(care)}/>"{remarks.care_count(care, times)} "
        </span>
      }
    }
    for fault in @faults { <span class="fault">"{fault} "</span> }
  </button>
}
