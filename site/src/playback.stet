// Where the player is in the film of the open puzzle.
import ./film
import ./game
import ./tasting

pub table Pace | label: Str {
  slow         | "Slow"
  steady       | "Steady"
  brisk        | "Brisk"
  flying       | "Flying"
}

const stepping_ms = 250.0

var position = 0
pub var is_playing = false
pub var is_report_open = false
pub var followed_wheel: Size? = none
pub var pace = Pace.brisk

pub live reel = film.shoot(game.puzzle, game.plan)

// A new plan can shorten the film a moment before it's rewound.
pub live frame_number = min(@position, @reel.last_frame)
pub live frame = @reel.frame(@frame_number)
pub live steps_today: Int = @reel.day_at(@frame_number).steps.size
pub live steps_played = @frame_number - @reel.day_at(@frame_number).first_frame
pub live is_at_end = @frame_number == @reel.last_frame

pub live results = tasting.taste(@reel.end)
live cards_used: Int = game.plan.routine.lines.size

// Where there's no par, a flawless routine sets it.
pub live stars = @results.stars(@cards_used, game.puzzle.par() else @cards_used)

// How long a thing in the picture takes to slide to its next place.
pub live beat_ms = if @is_playing { max(45.0, 0.85 * frame_ms()) } else { stepping_ms }

// The quicker paces fit a day into a fixed time, however many cards it plays.
fn frame_ms() -> F64 {
  frames_today = F64(@steps_today + 1)
  match @pace {
    :slow => 450.0
    :steady => 170.0
    :brisk => min(130.0, 2000.0 / frames_today)
    :flying => 300.0 / frames_today
  }
}

task rewind_after_change {
  restart on game.edition, game.is_practice, game.plan

  start_over()
}

pub fn start_over() {
  @followed_wheel = none
  seek(0)
}

task play {
  run while @is_playing

  var last_time = await Window.next_frame()
  var unspent_ms = 0.0
  loop {
    now = await Window.next_frame()

    // A hidden tab gets no frames, and shouldn't leap ahead when it comes back.
    unspent_ms += min(now - last_time, 250.0)
    last_time = now
    while @is_playing and unspent_ms >= frame_ms() {
      unspent_ms -= frame_ms()
      advance()
    }
  }
}

fn advance() {
  @position = @frame_number + 1
  if @is_at_end { finish() }
}

pub fn seek(number: Int) {
  @is_playing = false
  @is_report_open = false
  @position = number.clamp(0, @reel.last_frame)
}

pub fn pause() { @is_playing = false }

pub fn step_forward() {
  pause()
  advance()
}

pub fn step_back() { seek(@frame_number - 1) }

pub fn toggle() {
  if @is_at_end { seek(0) }
  @is_playing = not @is_playing
}

pub fn set_pace(chosen: Pace) { @pace = chosen }

pub fn finish() {
  seek(@reel.last_frame)
  if not game.is_practice { game.award(@stars) }
  @is_report_open = true
}

pub fn close_report() { @is_report_open = false }

pub fn follow(wheel: Size, day: Int) {
  @followed_wheel = wheel
  seek(@reel.dawn_of(day))
}

pub fn seek_today(steps: Int) {
  seek(@reel.dawn_of(@frame.cave.day) + steps.clamp(0, @steps_today))
}
