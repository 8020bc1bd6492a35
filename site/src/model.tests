// Compares whole seasons with a second, plainer cart. That one keeps its wheels in a line, a hand
// and a map of shelves, and plays blocks by recursion. It must share no logic with the real one.
import ./almanac { seasons }
import ./cards { Card, Question }
import ./cave { Action, Place }
import ./cheese { Record }
import ./film
import ./layout { Spot }
import ./morning
import ./plan { Plan }
import ./routine { Routine }
import ./season { Season }

type Model {
  puzzle: Season,
  orders: Plan,
  records: List<Record> = [],
  line: List<Int> = [],
  shelves: Map<Spot, Int> = Map(),
  hand: Int? = none,
  gone: List<Int> = [],
  x: Int = 0,
  y: Int = 0,
  charge: Int = 0,
}

fn Model.width(self) -> Int { @puzzle.layout.rows[0] + 1 }
fn Model.top(self) -> Int { @puzzle.layout.rows.size - 1 }
fn Model.here(self) -> Spot { Spot { column: @x, tier: @y } }

fn Model.says_yes(self, question: Question) -> Bool {
  is_so = match question.sense {
    :wheel_here => @shelves.has(@here()) or (@x + @y == 0 and @line.size > 0)
    :holding => @hand is not none
    :holding_kind(kind) => @hand is some(wheel) and @records[wheel].kind == kind
    :chalked(mark) => @orders.chalk.get(@here()) == mark
    :at_hatch => @x + @y == 0
    :at_chute => @x == @width()
    :at_left_wall => @x == 0
    :at_top => @y == @top()
    :at_bottom => @y == 0
  }

  if question.is_negated { not is_so } else { is_so }
}

fn Model.act(edit self, action: Action) {
  match (action, @hand) {
    (:left, _) => @x = max(@x - 1, 0)
    (:right, _) => @x = min(@x + 1, @width())
    (:up, _) => @y = min(@y + 1, @top())
    (:down, _) => @y = max(@y - 1, 0)
    (:lift, none) if @x + @y == 0 and @line.size > 0 => @hand = @line.remove(0)
    (:lift, none) => @hand = @shelves.swap_remove(@here())
    (:put, some(wheel)) => @put(wheel)
    (:turn, some(wheel)) => @records[wheel].turns += [@records[wheel].age]
    (:wash, some(wheel)) => @records[wheel].washes += [@records[wheel].age]
    else => {}
  }
}

fn Model.put(edit self, wheel: Int) {
  if @x == @width() {
    @gone.push(wheel)
  } else {
    if @x == 0 or @x > @puzzle.layout.rows[@y] or @shelves.has(@here()) { return }
    @shelves[@here()] = wheel
  }

  @hand = none
}

fn Model.spend(edit self) -> Bool {
  @charge -= 1
  @charge >= 0
}

fn Model.play(edit self, from: Int, depth: Int) {
  var was_refused = false
  for at in from..@orders.routine.lines.size {
    line = @orders.routine.lines[at]
    if line.depth < depth { return }
    if line.depth > depth { continue }
    is_owed = replace(edit was_refused, false)
    match line.card {
      :act(action) => if @spend() { @act(action) }
      :when(question) => if @spend() and @says_yes(question) {
        @play(at + 1, depth + 1)
      } else {
        was_refused = true
      }
      :otherwise => if is_owed { @play(at + 1, depth + 1) } else { _ = @spend() }
      :until(question) => while @spend() and not @says_yes(question) { @play(at + 1, depth + 1) }
    }
  }
}

fn Model.run_day(edit self, day: Int) {
  for wheel in 0..@records.size {
    if day > 1 and not @gone.has(wheel) { @records[wheel].age += 1 }
  }

  for delivery in @puzzle.deliveries {
    if not delivery.days.has(day) { continue }
    @line.push(@records.size)
    @records.push(Record { kind: delivery.kind })
  }

  (@x, @y, @charge) = (0, 0, 600)
  @play(0, 0)
  if @hand.take() is some(wheel) { @line = (@line + [wheel]).sorted() }
}

fn Model.place_of(self, wheel: Int) -> Place {
  for spot, shelved in @shelves {
    if shelved == wheel { return :shelf(spot) }
  }

  if @gone.has(wheel) { :shipped } else { :waiting }
}

// A routine of random cards seldom moves a wheel, so these tests spoil a solution instead.
fn spoiled(puzzle: Season, swaps: [(u8, Card)]) -> Plan {
  var lines = puzzle.solution.routine.lines
  for (at, card) in swaps {
    edit line = lines[Int(at) % lines.size]
    if card.is_block() or not line.card.is_block() { line.card = card }
  }

  Plan { ..puzzle.solution, routine: Routine { lines } }
}

test "every wheel ends up with the model's place and record" (pick: u8, swaps: List<(u8, Card)>) {
  puzzle = seasons[pick % 8]
  orders = spoiled(puzzle, swaps)
  var model = Model { puzzle, orders }
  if puzzle.resident is some((kind, spot)) {
    model.records.push(Record { kind })
    model.shelves[spot] = 0
  }

  for day in 1..=puzzle.days { model.run_day(day) }

  wheels = film.shoot(puzzle, orders).end.wheels
  expect wheels.map(wheel => wheel.record) == model.records
  for number, wheel in wheels { expect wheel.place == model.place_of(number) }
}

test "the frames that are watched end each day as the season did" (
  pick: u8,
  swaps: List<(u8, Card)>,
) {
  shot = film.shoot(seasons[pick % 8], spoiled(seasons[pick % 8], swaps))
  for day in shot.days {
    expect shot.frame(day.first_frame + day.steps.size).cave == day.dusk
  }
}

test "older wheels get the same morning" (pick: u8, day: u8, nights: u8, swaps: List<(u8, Card)>) {
  puzzle = seasons[pick % 8]
  orders = spoiled(puzzle, swaps)
  original = film.shoot(puzzle, orders).days[Int(day) % puzzle.days]
  var later = copy original.dawn
  for _ in 0..=nights { later.pass_night() }
  expect morning.work(edit later, orders) == original.steps
}
