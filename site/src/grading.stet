// Grades one wheel, from its record and nothing else.
import ./cheese { Care, Record }

pub type Score = Int where 0 <= it <= 100

pub const missed_penalty = 15
pub const extra_penalty = 10
pub const daily_penalty = 25

pub type Fault =
  | missed(care: Care, age: Int)
  | extra(care: Care, age: Int, times: Int)
  | early(days: Int)
  | late(days: Int)
  | never_shipped

pub fn Fault.penalty(self) -> Int {
  match self {
    :missed(_, _) => missed_penalty
    :extra(_, _, times) => extra_penalty * times
    :early(days) | :late(days) => daily_penalty * days
    :never_shipped => 100
  }
}

// On every day of its life, the wheel got just the turns and washes that its kind needs.
spec fn was_cared_for(record: Record) -> Bool {
  every age in 0..=record.age {
    record.turns.count(at => at == age) == (if record.kind.turn_at.has(age) { 1 } else { 0 })
      and record.washes.count(at => at == age) == (if record.kind.wash_at.has(age) { 1 } else { 0 })
  }
}

spec fn is_on_time(record: Record, is_shipped: Bool) -> Bool {
  if is_shipped { record.age == record.kind.ripe_at } else { record.age < record.kind.ripe_at }
}

// The penalties are written out as README.md gives them, so that a slip in a constant is caught.
spec fn care_loss(given: [Int], due: [Int], age: Int) -> Int {
  times = given.count(at => at == age)
  if not due.has(age) { return 10 * times }
  if times == 0 { 15 } else { 10 * (times - 1) }
}

spec fn loss_at(record: Record, age: Int) -> Int {
  care_loss(record.turns, record.kind.turn_at, age)
    + care_loss(record.washes, record.kind.wash_at, age)
}

spec fn loss_if_shipped(record: Record) -> Int {
  range_list(0, record.age + 1).sum(age => loss_at(record, age))
    + 25 * (record.age - record.kind.ripe_at).abs()
}

// How many times too often the wheel had this care at this age, or -1 if it went without.
spec fn excess(record: Record, care: Care, age: Int) -> Int {
  given = if care == :turn { record.turns } else { record.washes }
  due = if care == :turn { record.kind.turn_at } else { record.kind.wash_at }
  given.count(at => at == age) - (if due.has(age) { 1 } else { 0 })
}

spec fn has_happened(fault: Fault, record: Record, is_shipped: Bool) -> Bool {
  match fault {
    :missed(care, age) => 0 <= age <= record.age and excess(record, care, age) < 0
    :extra(care, age, times) => 0 <= age <= record.age and 0 < times == excess(record, care, age)
    :early(days) => is_shipped and days > 0 and record.age + days == record.kind.ripe_at
    :late(days) => is_shipped and days > 0 and record.age - days == record.kind.ripe_at
    :never_shipped => not is_shipped and record.age >= record.kind.ripe_at
  }
}

spec fn is_care_before(fault: Fault, age: Int) -> Bool {
  match fault {
    :missed(_, at) | :extra(_, at, _) => at < age
    else => false
  }
}

// All that has gone wrong with a wheel by nightfall, in the order that it happened.
pub fn faults(record: Record, is_shipped: Bool) -> List<Fault> {
  claim result.is_empty() == (was_cared_for(record) and is_on_time(record, is_shipped))
  claim every fault: Fault { result.has(fault) == has_happened(fault, record, is_shipped) }
  claim every fault in result { fault.penalty() > 0 }
  claim if is_shipped {
    result.sum(fault => fault.penalty()) == loss_if_shipped(record)
  }

  var found = List<Fault>()
  for age in 0..=record.age {
    invariant found.sum(fault => fault.penalty())
      == range_list(0, age).sum(at => loss_at(record, at))
    invariant every fault: Fault {
      found.has(fault) == (is_care_before(fault, age) and has_happened(fault, record, is_shipped))
    }

    if care_fault(record, :turn, age) is some(fault) { found.push(fault) }
    if care_fault(record, :wash, age) is some(fault) { found.push(fault) }
  }

  if timing_fault(record, is_shipped) is some(fault) { found.push(fault) }
  found
}

fn care_fault(record: Record, care: Care, age: Int) -> Fault? {
  surplus = record.times_given(care, age) - record.kind.times_needed(care, age)
  if surplus < 0 { return :missed(care, age) }
  if surplus > 0 { return :extra(care, age, surplus) }
  none
}

fn timing_fault(record: Record, is_shipped: Bool) -> Fault? {
  days_over = record.age - record.kind.ripe_at
  if not is_shipped {
    return if days_over >= 0 { :never_shipped } else { none }
  }

  if days_over < 0 { return :early(-days_over) }
  if days_over > 0 { return :late(days_over) }
  none
}

// A wheel that's still in the cave and isn't ripe yet has no score, since nobody tastes it.
pub fn score(record: Record, is_shipped: Bool) -> Score? {
  claim (result is none) == (not is_shipped and record.age < record.kind.ripe_at)
  claim (result == 100)
    == (is_shipped and record.age == record.kind.ripe_at and was_cared_for(record))

  claim if is_shipped { result == max(0, 100 - loss_if_shipped(record)) }

  // Hoarding cheese never earns a point.
  claim if not is_shipped { (result else 0) == 0 }

  if not is_shipped {
    return if record.age < record.kind.ripe_at { none } else { 0 }
  }

  max(0, 100 - faults(record, is_shipped).sum(fault => fault.penalty()))
}

pub table Grade | label: Str {
  superb        | "Superb"
  good          | "Good"
  poor          | "Poor"
  spoiled       | "Spoiled"
  ripening      | "Still ripening"
}

pub table grade(points: Score?) -> Grade {
  none          => :ripening
  some(100)     => :superb
  some(70..=99) => :good
  some(30..=69) => :poor
  else          => :spoiled
}
