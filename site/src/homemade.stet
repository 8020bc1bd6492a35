// Makes a puzzle of a design. Its solution may come from anywhere, so it's played before it's
// trusted.
import ./cheese { Kind }
import ./design { Design }
import ./film
import ./plan { Plan }
import ./puzzle { Puzzle }
import ./tasting

pub const my_cave_id = "my-cave"

// If the puzzle shows a par, it has a plan that a player could chalk, and that earns three stars.
pub spec fn has_fair_par(puzzle: Puzzle) -> Bool {
  par = puzzle.par() else return true
  plan = puzzle.solution else return false
  (every spot, _ in plan.chalk { puzzle.layout.has_shelf(spot) })
    and tasting.taste(film.shoot(puzzle, plan).end).stars(plan.routine.lines.size, par) == 3
}

pub fn my_puzzle(design: Design, take solution: Plan?) -> Puzzle {
  claim has_fair_par(result)

  story = "This cave is yours to design. Neglect no wheel to set its par, and then share it."
  puzzle_of(my_cave_id, story, design, solution)
}

pub fn guest_puzzle(id: Str, design: Design, take solution: Plan) -> Puzzle {
  story = "Someone designed this cave, solved it and sent it to you. Can you match their par?"
  puzzle_of(id, story, design, solution)
}

// The puzzle has no solution unless this one works.
fn puzzle_of(id: Str, story: Str, design: Design, take solution: Plan?) -> Puzzle {
  puzzle = Puzzle {
    id,
    title: design.title,
    story,
    layout: design.layout,
    days: design.days,
    deliveries: design.deliveries,
    resident: design.parmesan.map(spot => (Kind.parmesan, spot)),
    solution,
  }

  if puzzle.solution is some(plan) and not solves(plan, puzzle) {
    return Puzzle { ..puzzle, solution: none }
  }

  puzzle
}

// The cart can read chalk anywhere, but a player can only put it on a shelf. A design always has a
// wheel to taste, so neglecting none is worth three stars.
fn solves(plan: Plan, puzzle: Puzzle) -> Bool {
  cards = plan.routine.lines.size
  plan.chalk.all((spot, _) => puzzle.layout.has_shelf(spot))
    and tasting.taste(film.shoot(puzzle, plan).end).stars(cards, cards) == 3
}
