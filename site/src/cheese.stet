// The kinds of cheese, the care that each needs, and the record of the care that a wheel was given.
import json { Json }

pub type Care = turn | wash

// Ages are in days, and a wheel is 0 days old on the morning that it arrives.
pub table Kind | label: Str | ripe_at: Int | turn_at: [Int]     | wash_at: [Int] {
  chevre       | "Chèvre"   | 2            | []                 | []
  tomme        | "Tomme"    | 5            | [0, 1, 2, 3, 4, 5] | []
  taleggio     | "Taleggio" | 6            | [1, 3, 5]          | [2, 4]
  brie         | "Brie"     | 3            | [1, 2, 3]          | []
  comte        | "Comté"    | 8            | [2, 4, 6, 8]       | [3]
  edam         | "Edam"     | 6            | [1, 3, 5]          | [4]
  bleu         | "Bleu"     | 8            | [2, 6]             | [1]
  parmesan     | "Parmesan" | 730          | []                 | []
}

pub Kind is Json

// How many times a wheel should be given this care on the day that it's `age` days old.
pub fn Kind.times_needed(self, care: Care, age: Int) -> Int {
  is_due = match care {
    :turn => @turn_at.has(age)
    :wash => @wash_at.has(age)
  }

  if is_due { 1 } else { 0 }
}

// `turns` and `washes` hold the wheel's age at each one. It stops aging once it's shipped.
pub data Record { kind: Kind, age: Size = 0, turns: List<Int> = [], washes: List<Int> = [] }

pub fn Record.times_given(self, care: Care, age: Int) -> Int {
  match care {
    :turn => @turns.count(at => at == age)
    :wash => @washes.count(at => at == age)
  }
}
