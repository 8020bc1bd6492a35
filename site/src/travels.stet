// A card for the wheels that went wrong in one way, with a map and a diary of one of them.
import icons { Icon }
import widgets/tabs
import ./batches { Batch }
import ./card_art { care_icon }
import ./cheese { Care }
import ./game
import ./journey { Journey, Leg }
import ./ledger { GradeBadge }
import ./narration { wheel_name }
import ./playback
import ./remarks
import ./tasting { Verdict }
import ./trail_map { TrailMap }
import ./wheel_art { WheelIcon }

// `journeys` has one for each wheel of the season.
pub view Travels(batch: Batch, journeys: [Journey]) {
  var chosen: Size? = none
  live shown = batch.first_where(it => it.number == @chosen) else batch[0]
  live name = wheel_name(@shown.number)
  live kind = @shown.wheel.record.kind
  live trip = journeys[@shown.number]
  live is_shared = batch.size > 1
  live title: Text = if @is_shared {
    "{batch.size} wheels of {@kind.label}"
  } else {
    "{@name} the {@kind.label}"
  }

  <article class="travels" aria-label={if @is_shared { @title } else { "The travels of {@name}" }}>
    <div class="traveler">
      <WheelIcon kind={@kind}/>
      <h3>{@title}</h3>
      <GradeBadge verdict={@shown}/>
      <q>{remarks.note(@shown)}</q>
    </div>
    if @is_shared {
      <tabs.Tabs
        id="batch-{batch[0].number}"
        class="names"
        aria-label={@title}
        items={batch}
        selected={@shown}
        on.select={@chosen = value.number}
      >
        view label(it) {
          <span>"{wheel_name(it.number)} "<small>"(day {it.wheel.arrived})"</small></span>
        }
      </tabs.Tabs>
      <tabs.Panel id="batch-{batch[0].number}" class="chosen-trail">
        <p class="whose">
          <strong>"{@name}'s map and diary. "</strong>"Choose a name to see another wheel's."
        </p>
        <Trail verdict={@shown} trip={@trip}/>
      </tabs.Panel>
    } else {
      <Trail verdict={@shown} trip={@trip}/>
    }
  </article>
}

view Trail(verdict: Verdict, trip: Journey) {
  <TrailMap shape={game.puzzle.layout} trip={trip}/>
  <ol class="diary">
    for age, leg in trip.legs {
      <li><DiaryDay verdict={verdict} age={age} leg={leg}/></li>
    }
  </ol>
}

view DiaryDay(verdict: Verdict, age: Int, leg: Leg) {
  live faults = remarks.faults_at(verdict, age)

  <button
    class="plain diary-day"
    class.faulty={not @faults.is_empty()}
    on.click={playback.follow(verdict.number, leg.day)}
  >
    <small>"Age {age} · day {leg.day} "</small>
    <span class="route">"{leg.route(game.puzzle.layout)} "</span>
    for care in Care.all {
      times = verdict.wheel.record.times_given(care, age)
      if times > 0 {
        <span class="given given-{care.name}">
          <Icon name={care_icon(care)}/>"{remarks.care_count(care, times)} "
        </span>
      }
    }
    for fault in @faults { <span class="fault">"{fault} "</span> }
  </button>
}
