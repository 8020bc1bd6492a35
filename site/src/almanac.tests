import ./film
import ./tasting { taste }
import ./narration

import ./samples

test "every season's solution earns three stars, and its starter earns none" {
  puzzle = seasons[each(0..8)]
  par = puzzle.par() else panic("every season has a par")
  solved = taste(film.shoot(puzzle, samples.solution_of(puzzle)).end)
  expect solved.stars(par, par) == 3
  expect solved.count(:superb) >= 5
  expect taste(film.shoot(puzzle, puzzle.starter).end).stars(0, par) == 0
}

test "every solution leaves a quarter of the battery, for routines that are less direct" {
  puzzle = seasons[each(0..8)]
  expect film.shoot(puzzle, samples.solution_of(puzzle)).days.all(day => day.steps.size <= 450)
}

test "no season is solved by the plan from an earlier one" {
  for later, puzzle in seasons {
    for earlier in seasons[..later] {
      expect not taste(film.shoot(puzzle, samples.solution_of(earlier)).end).neglected().is_empty()
    }
  }
}

test "there are eight seasons, each saved under its own id" {
  expect seasons.size == 8 and Set.of(seasons.map(it => it.id)).size == 8
}

test "no season has more wheels than there are names" {
  puzzle = seasons[each(0..8)]
  count = film.shoot(puzzle, puzzle.starter).end.wheels.size
  expect Set.of(List.filled_by(count, number => Text(narration.wheel_name(number)))).size == count
}
