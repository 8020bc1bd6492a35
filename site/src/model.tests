// Compares whole seasons with a second, plainer cart. That one keeps its wheels in a line, a hand
// and a map of shelves, and plays blocks by recursion. It must share no logic with the real one.
import ./almanac { seasons }
import ./batches
import ./cards { Card, Question }
import ./cave { Action, Place }
import ./cheese { Kind, Record }
import ./film
import ./journey { Journey, Leg }
import ./layout { Layout, Spot }
import ./morning
import ./plan { Plan }
import ./puzzle { Puzzle }
import ./routine { Routine, written }
import ./samples { Tweak }
import ./tasting

type Model {
  puzzle: Puzzle,
  plan: Plan,
  records: List<Record> = [],
  line: List<Int> = [],
  shelves: Map<Spot, Int> = Map(),
  hand: Int? = none,
  gone: List<Int> = [],
  x: Int = 0,
  y: Int = 0,
  charge: Int = 0,
  flat_days: Int = 0,
  lines_today: List<Int> = [],
  trips: List<Journey> = [],
}

fn Model.width(self) -> Int { @puzzle.layout.rows.sorted()[@top()] + 1 }
fn Model.top(self) -> Int { @puzzle.layout.rows.size - 1 }
fn Model.here(self) -> Spot { Spot { column: @x, tier: @y } }

fn Model.says_yes(self, question: Question) -> Bool {
  is_so = match question.sense {
    :wheel_here => @shelves.has(@here()) or (@x + @y == 0 and @line.size > 0)
    :holding => @hand is not none
    :holding_kind(kind) => @hand is some(wheel) and @records[wheel].kind == kind
    :chalked(mark) => @plan.chalk.get(@here()) == mark
    :at_hatch => @x + @y == 0
    :at_chute => @x == @width()
    :at_left_wall => @x == 0
    :at_top => @y == @top()
    :at_bottom => @y == 0
  }

  if question.is_negated { not is_so } else { is_so }
}

fn Model.act(edit self, action: Action) {
  match (action, @hand) {
    (:left, _) => @x = max(@x - 1, 0)
    (:right, _) => @x = min(@x + 1, @width())
    (:up, _) => @y = min(@y + 1, @top())
    (:down, _) => @y = max(@y - 1, 0)
    (:lift, none) if @x + @y == 0 and @line.size > 0 => @hand = @line.remove(0)
    (:lift, none) => @hand = @shelves.swap_remove(@here())
    (:put, some(wheel)) => @put(wheel)
    (:turn, some(wheel)) => @records[wheel].turns += [@records[wheel].age]
    (:wash, some(wheel)) => @records[wheel].washes += [@records[wheel].age]
    else => {}
  }
}

fn Model.put(edit self, wheel: Int) {
  if @x == @width() {
    @gone.push(wheel)
  } else {
    if @x == 0 or @x > @puzzle.layout.rows[@y] or @shelves.has(@here()) { return }
    @shelves[@here()] = wheel
  }

  @hand = none
  @note_stop(wheel, @here())
}

fn Model.note_stop(edit self, wheel: Int, spot: Spot) {
  edit legs = @trips[wheel].legs
  edit path = legs[legs.size - 1].path
  if path.last() != spot { path.push(spot) }
}

fn Model.spend(edit self, at: Int) -> Bool {
  @charge -= 1
  if @charge >= 0 { @lines_today.push(at) }
  @charge >= 0
}

fn Model.play(edit self, from: Int, depth: Int) {
  var was_refused = false
  for at in from..@plan.routine.lines.size {
    line = @plan.routine.lines[at]
    if line.depth < depth { return }
    if line.depth > depth { continue }
    is_owed = replace(edit was_refused, false)
    match line.card {
      :act(action) => if @spend(at) { @act(action) }
      :when(question) => if @spend(at) and @says_yes(question) {
        @play(at + 1, depth + 1)
      } else {
        was_refused = true
      }
      :otherwise => if is_owed { @play(at + 1, depth + 1) } else { _ = @spend(at) }
      :until(question) => while @spend(at) and not @says_yes(question) { @play(at + 1, depth + 1) }
    }
  }
}

fn Model.admit(edit self, kind: Kind) {
  @records.push(Record { kind })
  @trips.push(Journey {})
}

fn Model.run_day(edit self, day: Int) {
  for wheel in 0..@records.size {
    if day > 1 and not @gone.has(wheel) { @records[wheel].age += 1 }
  }

  for delivery in copy @puzzle.deliveries {
    if not delivery.days.has(day) { continue }
    @line.push(@records.size)
    @admit(delivery.kind)
  }

  home = Spot { column: 0, tier: 0 }
  for wheel in @line { @trips[wheel].legs.push(Leg { day, path: [home] }) }
  for spot, wheel in @shelves { @trips[wheel].legs.push(Leg { day, path: [spot] }) }

  (@x, @y, @charge) = (0, 0, 600)
  @lines_today = []
  @play(0, 0)
  if @charge < 0 { @flat_days += 1 }
  if @hand.take() is some(wheel) {
    @line = (@line + [wheel]).sorted()
    @note_stop(wheel, home)
  }
}

fn Model.place_of(self, wheel: Int) -> Place {
  for spot, shelved in @shelves {
    if shelved == wheel { return :shelf(spot) }
  }

  if @gone.has(wheel) { :shipped } else { :waiting }
}

// Each piece of care either crosses a day off the recipe, or is one too many.
fn care_cost(given: [Int], recipe: [Int], age: Int) -> Int {
  var owed = recipe.filter(day => day <= age), cost = 0
  for day in given {
    if owed.has(day) { owed.retain(other => other != day) } else { cost += 10 }
  }

  cost + 15 * owed.size
}

// The wheel's score, and whether it was neglected.
fn Model.judge(self, wheel: Int) -> (Int?, Bool) {
  Record { kind, age, turns, washes } = @records[wheel]
  cost = care_cost(turns, kind.turn_at, age) + care_cost(washes, kind.wash_at, age)
  if not @gone.has(wheel) {
    return if age < kind.ripe_at { (none, cost > 0) } else { (0, true) }
  }

  points = max(0, 100 - cost - 25 * (age - kind.ripe_at).abs())
  (points, points < 100)
}

// How many times too often the wheel had each care, at each age where that isn't 0. Then how many
// days late it was shipped, or none if it's ripe and still here.
fn Model.slips(self, wheel: Int) -> (List<(Int, Int, Int)>, Int?) {
  Record { kind, age, turns, washes } = @records[wheel]
  var wrong = List<(Int, Int, Int)>()
  for at in 0..=age {
    over_turned = turns.count(it => it == at) - kind.turn_at.count(it => it == at)
    over_washed = washes.count(it => it == at) - kind.wash_at.count(it => it == at)
    if over_turned != 0 or over_washed != 0 { wrong.push((at, over_turned, over_washed)) }
  }

  if @gone.has(wheel) { return (wrong, age - kind.ripe_at) }
  if age < kind.ripe_at { (wrong, 0) } else { (wrong, none) }
}

// The wheels on each of the report's cards.
fn Model.report(self) -> List<List<Int>> {
  var piles = Map<(Kind, (List<(Int, Int, Int)>, Int?), Int?), List<Int>>()
  for wheel, record in @records {
    (score, is_neglected) = @judge(wheel)
    if is_neglected {
      piles.get_or_insert((record.kind, @slips(wheel), score), []).push(wheel)
    }
  }

  var in_order = List<List<Int>>()
  for size in reverse 1..=@records.size { in_order += piles.values().filter(it => it.size == size) }
  in_order
}

fn expect_same_season(puzzle: Puzzle, plan: Plan) {
  var model = Model { puzzle, plan }
  if puzzle.resident is some((kind, spot)) {
    model.admit(kind)
    model.shelves[spot] = 0
  }

  shot = film.shoot(puzzle, plan)
  for day in 1..=puzzle.days {
    model.run_day(day)
    today = shot.days[day - 1]
    expect today.steps.filter_map(step => step.line).map(at => Int(at)) == model.lines_today
    expect shot.frame(today.first_frame + today.steps.size).cave == today.dusk
  }

  expect shot.end.wheels.map(wheel => wheel.record) == model.records
  expect shot.flat_battery_days() == model.flat_days
  expect journey.trace_all(shot) == model.trips

  results = tasting.taste(shot.end)
  neglected = results.neglected().map(verdict => verdict.number)
  for number, wheel in shot.end.wheels {
    expect wheel.place == model.place_of(number)
    score = results.verdicts[number].score.map(points => Int(points))
    expect (score, neglected.has(number)) == model.judge(number)
  }

  expect batches.of_neglected(results).map(batch => batch.map(it => Int(it.number)))
    == model.report()
}

// A routine of random cards seldom ripens a wheel, so some tests spoil a solution instead.
fn spoiled(puzzle: Puzzle, swaps: [(u8, Card)]) -> Plan {
  var lines = samples.solution_of(puzzle).routine.lines
  for (at, card) in swaps {
    edit line = lines[Int(at) % lines.size]
    if card.is_block() or not line.card.is_block() { line.card = card }
  }

  Plan { ..samples.solution_of(puzzle), routine: Routine { lines } }
}

test "a solution with some cards swapped plays as in the model" (
  pick: u8,
  swaps: List<(u8, Card)>,
) {
  puzzle = seasons[pick % 8]
  expect_same_season(puzzle, spoiled(puzzle, swaps))
}

test "a solution with other cards, nesting and chalk plays as in the model" (
  pick: u8,
  tweaks: List<Tweak>,
) {
  puzzle = seasons[pick % 8]
  expect_same_season(puzzle, samples.tweaked_solution(puzzle, tweaks))
}

test "a random routine in a random cave plays as in the model" (seed: Int) {
  puzzle = samples.random_puzzle(seed)
  expect_same_season(puzzle, samples.solution_of(puzzle))
}

test "every nesting of up to five cards plays as in the model" {
  set_time_limit(120s)
  puzzle = Puzzle { ..seasons[0], layout: Layout { rows: [1] }, days: 1 }
  for nesting in samples.every_nesting(each(0..=5)) {
    expect_same_season(puzzle, Plan { routine: nesting })
  }
}

test "the battery is flat only if a card is left over" {
  (cards, flat_days) = each((599, 0), (600, 0), (601, 8))
  plan = Plan { routine: written("Left, ".repeat(cards - 3) + "Lift, Right, Put") }
  expect film.shoot(seasons[0], plan).flat_battery_days() == flat_days
  expect_same_season(seasons[0], plan)
}

test "older wheels get the same morning" (pick: u8, day: u8, nights: u8, swaps: List<(u8, Card)>) {
  puzzle = seasons[pick % 8]
  plan = spoiled(puzzle, swaps)
  original = film.shoot(puzzle, plan).days[Int(day) % puzzle.days]
  var later = copy original.dawn
  for _ in 0..=nights { later.pass_night() }
  expect morning.work(edit later, plan) == original.steps
}
