// The plans, designs, saves and random puzzles that the tests share.
import random { Rng }
import ./cards { Card, Mark, Question }
import ./cave { Action }
import ./cheese { Kind }
import ./design { Design, Sketch, first_design }
import ./film
import ./homemade { my_cave_id }
import ./layout { Layout, Spot }
import ./plan { Plan }
import ./progress { Progress }
import ./puzzle { Delivery, Puzzle }
import ./routine { Line, Routine, written }
import ./tasting

data Row { depth: Int, card: Card }

// A row that's too deep goes as deep as it can.
fn outline_of(rows: [Row]) -> Routine {
  var lines = List<Line>(), deepest = 0
  for id, row in rows {
    depth = row.depth.clamp(0, deepest)
    lines.push(Line { id, depth, card: row.card })
    deepest = if row.card.is_block() { depth + 1 } else { depth }
  }

  Routine { lines }
}

pub fn solution_of(puzzle: Puzzle) -> Plan { puzzle.solution else panic("it has no solution") }

// This solves the first design.
pub const sweep = Plan {
  routine: written("""
    Repeat until at the chute
      Right
    Repeat until at the hatch
      Left, Lift
      If not at the hatch
        Turn
      Right, Put, Left
    """),
}

pub fn chalked_at(spot: Spot) -> Plan { Plan { ..sweep, chalk: Map.of([spot], it => (it, :ring)) } }

// My cave is open, and the sweep has just solved it.
pub fn swept() -> Progress {
  var saved = Progress { last_opened: my_cave_id }
  saved.plans[my_cave_id] = sweep
  saved.record_tasting(saved.edition_of(my_cave_id), sweep, 3)
  saved
}

// A sound save, as it could be written by hand.
pub const two_seasons =
  `{"last_opened":"long-row","stars":{"first-curds":2,"chalk-marks":3},"plans":{`
    + `"chalk-marks":{"chalk":[[{"column":4,"tier":0},"ring"]],`
    + `"routine":{"lines":[{"id":7,"depth":0,"card":{"when":{"sense":"holding"}}}]}},`
    + `"long-row":{"routine":{"lines":[{"id":1,"depth":0,"card":{"act":"lift"}}]}}}}`

pub const two_shelves: Design = Sketch { ..first_design, layout: Layout { rows: [2] } }

pub const largest_design: Design = Sketch {
  title: "W".repeat(40),
  layout: Layout { rows: [8, 8, 8] },
  days: 30,
  deliveries: [Kind.chevre, :tomme, :brie].map(kind => Delivery {
    kind,
    days: List.filled_by(30, it => it + 1),
  }),
  parmesan: Spot { column: 8, tier: 2 },
}

pub fn followed_by(plan: Plan, cards: Str) -> Plan {
  lines = plan.routine.lines + written(cards).lines
  Plan {
    ..plan,
    routine: outline_of(lines.map(line => Row { depth: line.depth, card: line.card })),
  }
}

pub type Tweak =
  | insert(at: u8, card: Card)
  | remove(at: u8)
  | indent(at: u8)
  | outdent(at: u8)
  | chalk(shelf: u8, mark: Mark?)

pub fn tweaked_solution(puzzle: Puzzle, tweaks: [Tweak]) -> Plan {
  var rows =
    solution_of(puzzle).routine.lines.map(line => Row { depth: line.depth, card: line.card })
  var chalk = solution_of(puzzle).chalk
  shelves = puzzle.layout.shelves()
  for tweak in tweaks {
    count = rows.size
    match tweak {
      :insert(at, card) => rows.insert(Int(at) % count, Row { ..rows[Int(at) % count], card })
      :remove(at) => if count > 1 { _ = rows.remove(Int(at) % count) }
      :indent(at) => rows[Int(at) % count].depth += 1
      :outdent(at) => rows[Int(at) % count].depth -= 1
      :chalk(shelf, some(mark)) => chalk[shelves[Int(shelf) % shelves.size]] = mark
      :chalk(shelf, none) => _ = chalk.swap_remove(shelves[Int(shelf) % shelves.size])
    }
  }

  Plan { routine: outline_of(rows), chalk }
}

// Every way to nest this many cards, from a deck in which Right changes every answer.
pub fn every_nesting(size: Int) -> List<Routine> {
  (home, away) = (Question { sense: :at_hatch }, Question { sense: :at_hatch, is_negated: true })
  deck: List<Card> = [:act(:right), :when(home), :when(away), :otherwise, :until(home)]
  var drafts: List<List<Row>> = [[]]
  for _ in 0..size {
    for rows in replace(edit drafts, []) {
      deepest = rows.last().map(row => row.depth + if row.card.is_block() { 1 } else { 0 }) else 0
      for depth in 0..=deepest {
        for card in deck { drafts.push(rows + [Row { depth, card }]) }
      }
    }
  }

  drafts.map(rows => outline_of(rows))
}

// The cave is small, so that even random cards find its shelves and its chute. They're given as the
// puzzle's solution.
pub fn random_puzzle(seed: Int) -> Puzzle {
  var rng = random.new(seed)
  shape = Layout { rows: List.filled_by(1 + rng.below(3), _ => Size(1 + rng.below(3))) }
  (days, shelves) = (1 + rng.below(12), shape.shelves())

  // One kind ripens quickly, since a slow one that's shipped at random nearly always scores 0.
  kinds = rng.sample([Kind.chevre, :brie], 1)
    + rng.sample(Kind.all.filter(it => it.ripe_at > 3), rng.below(3))
  deliveries = kinds.map(kind => Delivery {
    kind,
    days: List.filled_by(1 + rng.below(8), _ => 1 + rng.below(days)),
  })

  resident = if rng.chance(0.3) {
    some((pick(edit rng, Kind.all), pick(edit rng, shelves)))
  } else {
    none
  }

  var solution = Plan { routine: random_routine(edit rng, deliveries.map(it => it.kind)) }
  for shelf in shelves {
    if rng.chance(0.5) { solution.chalk[shelf] = pick(edit rng, Mark.all) }
  }

  Puzzle {
    id: "",
    title: "",
    story: "",
    hint: "",
    layout: shape,
    days,
    deliveries,
    resident,
    solution,
  }
}

fn random_routine(edit rng: Rng, kinds: [Kind]) -> Routine {
  questions = cards.questions(kinds, Mark.all, has_tiers: true)
  actions = Action.all[..] + [Action.right, :right, :lift, :put]
  var rows = List<Row>(), depth = 0
  for _ in 0..rng.below(80) {
    // Single cards seldom add up to moving a wheel one shelf along, which is how wheels ripen.
    if rng.chance(0.15) {
      for action in [Action.lift, :right, :put, :left, :left] {
        rows.push(Row { depth, card: :act(action) })
      }
    }

    card: Card = match rng.below(20) {
      0 => :until(pick(edit rng, questions))
      1 | 2 => :when(pick(edit rng, questions))
      3 => :otherwise
      else => :act(pick(edit rng, actions))
    }

    rows.push(Row { depth, card })
    if card.is_block() { depth += 1 }
    while depth > 0 and rng.chance(0.3) { depth -= 1 }
  }

  outline_of(rows)
}

fn pick<T: Copy>(edit rng: Rng, items: [T]) -> T { items[rng.below(items.size)] }

// Two carts that both did nothing would agree, so the samples mustn't become dull unnoticed.
test "a tenth of the random puzzles, or more, reach each case that the model should judge" {
  shots =
    List.filled_by(200, seed => film.shoot(random_puzzle(seed), solution_of(random_puzzle(seed))))
  verdicts = shots.map(shot => tasting.taste(shot.end).verdicts)
  expect 20 <= shots.count(shot => shot.flat_battery_days() > 0) <= 180
  expect verdicts.count(all => all.any(it => 0 < (it.score else 0) < 100)) >= 20
  expect verdicts.count(all => all.any(it => it.score is none and it.faults.size > 0)) >= 20
  expect verdicts.count(all => all.any(it => it.wheel.arrived > 1 and it.wheel.place is :shelf(_)))
    >= 20
}

// The second card follows Right, or else goes after or inside one of the four blocks.
expect every_nesting(2).size == 5 + 4 * 2 * 5
