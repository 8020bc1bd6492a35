// The picture of the cave, with the controls for running its season.
import icons { Icon }
import ./game
import ./icon_button { IconButton }
import ./narration
import ./picture { Picture }
import ./playback { Pace }
import ./scenery { Paints }
import ./shelves { Shelves }
import ./wheel_art { WheelIcon }

pub view Stage() {
  <section class="stage" aria-label="The season" style.--beat="{playback.beat_ms}ms">
    <Picture frame={playback.frame} followed={playback.followed_wheel}><Paints/><Shelves/></Picture>
    <p class="caption" aria-live={if playback.is_playing { "off" } else { "polite" }}>
      <strong>"Day {playback.frame.cave.day} of {game.puzzle.days} "</strong>
      <span>{narration.caption(playback.frame, game.plan.routine)}</span>
    </p>
    if playback.followed_wheel is some(wheel) {
      <p class="whereabouts">{narration.whereabouts(playback.frame.cave, wheel)}</p>
    }
    <input
      type="range"
      class="scrubber"
      aria-label="Steps into this morning"
      min="0"
      max={playback.steps_today}
      value={playback.steps_played}
      on.input={playback.seek_today(value)}
    />
    <Controls/>
    <Calendar/>
  </section>
}

view Controls() {
  <div class="controls">
    <button class="primary run" on.click={playback.toggle()}>
      if playback.is_playing {
        <Icon name={icons.pause}/>"Pause"
      } else {
        <Icon name={icons.play}/>
        if playback.frame_number == 0 or playback.is_at_end { "Run the season" } else { "Carry on" }
      }
    </button>
    <div class="steps">
      <IconButton
        icon={icons.rotate_ccw}
        label="Back to the start"
        disabled={playback.frame_number == 0}
        on.click={playback.seek(0)}
      />
      <IconButton
        icon={icons.step_back}
        label="Step back"
        disabled={playback.frame_number == 0}
        on.click={playback.step_back()}
      />
      <IconButton
        icon={icons.step_forward}
        label="Step forward"
        disabled={playback.is_at_end}
        on.click={playback.step_forward()}
      />
    </div>
    <div class="segmented" role="group" aria-label="Pace">
      for pace in Pace.all {
        <button aria-pressed={playback.pace == pace} on.click={playback.set_pace(pace)}>
          {pace.label}
        </button>
      }
    </div>
    <button class="taste" on.click={playback.finish()}>
      <Icon name={icons.utensils}/>"Go to the tasting"
    </button>
  </div>
}

view Calendar() {
  <nav class="calendar" aria-label="Days and their deliveries">
    for day in 1..=game.puzzle.days {
      arrivals = game.puzzle.arrivals(day)
      <button
        class="plain day"
        class.past={day < playback.frame.cave.day}
        aria-label="Day {day}"
        aria-current={if day == playback.frame.cave.day { "date" }}
        data-tip={
          if arrivals.is_empty() {
            "No delivery"
          } else {
            "Delivery: {arrivals.map(kind => Text(kind.label)).join(", ")}"
          }
        }
        on.click={playback.seek(playback.reel.dawn_of(day))}
      >
        <span>{day}</span>
        <span class="arrivals">
          for kind in arrivals { <WheelIcon kind={kind}/> }
        </span>
      </button>
    }
  </nav>
}
