// Plays a whole season at once, and keeps it as frames that can be watched in any order. Each day
// has a frame for its dawn, and one for each step.
import ./cave { Cave }
import ./morning { Step }
import ./plan { Plan }
import ./season { Season }

pub data Day { first_frame: Int, dawn: Cave, steps: List<Step>, dusk: Cave }

pub data Film { days: List<Day>, last_frame: Int, end: Cave }

// The cave just after `step`, which is none at dawn.
pub data Frame { cave: Cave, step: Step? }

pub fn shoot(season: Season, plan: Plan) -> Film {
  var cave = Cave(season.layout), days = List<Day>(), frames = 0

  // allow(slow-guard): The cave has no wheels to search yet.
  if season.resident is some((kind, spot)) { cave.stock(kind, spot) }
  for day in 1..=season.days {
    if day > 1 { cave.pass_night() }
    for kind in season.arrivals(day) { cave.deliver(kind) }
    dawn = copy cave
    steps = morning.work(edit cave, plan)
    first_frame = frames
    frames += 1 + steps.size
    days.push(Day { first_frame, dawn, steps, dusk: cave })
  }

  Film { days, last_frame: frames - 1, end: cave }
}

// Days are counted from 1.
pub fn Film.dawn_of(self, day: Int) -> Int { @days[day - 1].first_frame }

pub fn Film.day_at(self, frame: Int) -> read Day {
  @days[@days.partition_point(day => day.first_frame <= frame) - 1]
}

pub fn Film.frame(self, frame: Int) -> Frame {
  require 0 <= frame <= @last_frame

  day = @day_at(frame)
  played = day.steps[..frame - day.first_frame]
  var cave = day.dawn
  for step in played { step.replay(edit cave) }
  Frame { cave, step: played.last() }
}

pub fn Film.flat_battery_days(self) -> Int {
  @days.count(day => day.steps.last()?.event is some(:parked(true, _)))
}
