// The seasons, in the order that they're meant to be played.
import ./cards { Mark }
import ./cheese { Kind }
import ./layout { Layout, Spot }
import ./plan { Plan }
import ./puzzle { Delivery, Puzzle }
import ./routine { written }

pub const seasons: List<Puzzle> = [
  first_curds,
  long_row,
  chalk_marks,
  slow_dairy,
  switchback,
  upstairs,
  grandfather,
  full_cave,
]

// Each mark is given with its shelf's tier and column.
fn chalked(marks: [(Int, Int, Mark)]) -> Map<Spot, Mark> {
  Map.of(marks, ((tier, column, mark)) => (Spot { column, tier }, mark))
}

const first_curds = Puzzle {
  id: "first-curds",
  title: "First Curds",
  story: "Chèvre needs two nights in the cave, but this routine ships it the day it arrives. "
    + "The cart can't count days. Could the shelves count for it?",
  hint: "Move every wheel one shelf to the right each morning, and a wheel on the second shelf "
    + "must be two days old. Start with the oldest, so that there's room for the next.",
  layout: Layout { rows: [2] },
  days: 8,
  deliveries: [Delivery { kind: :chevre, days: [1, 2, 3, 5, 6, 8] }],
  marks: [],
  starter: Plan { routine: written("Lift, Right, Right, Right, Put") },
  solution: Plan {
    routine: written("""
      Right, Right, Lift, Right, Put
      Left, Left, Lift, Right, Put
      Left, Left, Lift, Right, Put
      """),
  },
}

const long_row = Puzzle {
  id: "long-row",
  title: "The Long Row",
  story: "Tomme takes five days, and wants turning on every one of them, from the day it comes "
    + "to the day it goes. That's a lot of cards, unless some of them repeat.",
  hint: "Use one Repeat to drive to the chute. Use another to work back to the hatch, moving "
    + "one wheel each time round. It does no harm to try lifting from an empty shelf.",
  layout: Layout { rows: [5] },
  days: 12,
  deliveries: [Delivery { kind: :tomme, days: [1, 2, 4, 5, 6, 7, 9, 12] }],
  marks: [],
  solution: Plan {
    routine: written("""
      Repeat until at the chute
        Right
      Repeat until at the hatch
        Left, Lift, Turn, Right, Put, Left
      """),
  },
}

const chalk_marks = Puzzle {
  id: "chalk-marks",
  title: "Chalk Marks",
  story: "Taleggio wants turning on some days and washing on others. Click a shelf to chalk a "
    + "mark on it. The cart can read chalk, though it can't write.",
  hint: "A wheel that's lifted from the second shelf is two days old. Chalk one mark on the "
    + "turning shelves and another on the washing shelves, and ask about them just after lifting.",
  layout: Layout { rows: [6] },
  days: 14,
  deliveries: [Delivery { kind: :taleggio, days: [1, 2, 3, 5, 7, 8, 11, 12, 14] }],
  solution: Plan {
    routine: written("""
      Repeat until at the chute
        Right
      Repeat until at the hatch
        Left, Lift
        If at a chalk ring
          Turn
        If at a chalk triangle
          Wash
        Right, Put, Left
      """),
    chalk: chalked([
      (0, 1, :ring), (0, 2, :triangle), (0, 3, :ring), (0, 4, :triangle), (0, 5, :ring),
    ]),
  },
}

const slow_dairy = Puzzle {
  id: "slow-dairy",
  title: "The Punctual Dairy",
  story: "Edam takes six days, and you have only three shelves. Luckily, this dairy delivers "
    + "every second morning without fail.",
  hint: "The hatch is your clock. If a wheel is waiting there, move the whole row along. "
    + "Otherwise, every wheel is an odd number of days old, and should stay where it is.",
  layout: Layout { rows: [3] },
  days: 15,
  deliveries: [Delivery { kind: :edam, days: [1, 3, 5, 7, 9, 11, 13, 15] }],
  solution: Plan {
    routine: written("""
      If a wheel is here
        Repeat until at the chute
          Right
        Repeat until at the hatch
          Left, Lift
          If at a chalk triangle
            Wash
          Right, Put, Left
      Otherwise
        Repeat until at the chute
          Right, Lift, Turn, Put
      """),
    chalk: chalked([(0, 2, :triangle)]),
  },
}

const switchback = Puzzle {
  id: "switchback",
  title: "The Switchback",
  story: "Comté takes eight days, and this cave is only four shelves long. The cart has grown "
    + "a mast, so your calendar needn't be a straight line.",
  hint: "Try a zigzag: A1, B1, A2, B2 and so on. Then every column is handled in the same way, "
    + "and the wheels that need turning are all on top.",
  layout: Layout { rows: [4, 4] },
  days: 16,
  deliveries: [Delivery { kind: :comte, days: [1, 2, 3, 4, 6, 7, 8, 10, 11, 14, 16] }],
  solution: Plan {
    routine: written("""
      Repeat until at the chute
        Right
      Repeat until at the hatch
        Left, Up, Lift, Turn, Down, Right, Put, Left, Lift
        If at a chalk triangle
          Wash
        Up, Put, Down
      Right, Put
      """),
    chalk: chalked([(0, 2, :triangle)]),
  },
}

const upstairs = Puzzle {
  id: "upstairs",
  title: "Upstairs, Downstairs",
  story: "Two dairies share the hatch now, in no particular order. Brie is ready in three days "
    + "and Tomme in five, so one calendar won't do for both.",
  hint: "Give each cheese a tier. A calendar ends at the chute, so Brie's should begin three "
    + "shelves from the end. The cart can tell which cheese it's holding.",
  layout: Layout { rows: [5, 5] },
  days: 14,
  deliveries: [
    Delivery { kind: :tomme, days: [1, 2, 5, 7, 8, 12, 14] },
    Delivery { kind: :brie, days: [3, 4, 6, 9, 10, 13] },
  ],
  solution: Plan {
    routine: written("""
      Repeat until at the chute
        Right
      Repeat until at the hatch
        Left, Up, Lift, Turn, Right, Put, Left, Down, Lift
        If holding Tomme
          Turn, Right, Put, Left
      Up, Right, Right, Right, Put
      """),
  },
}

const grandfather = Puzzle {
  id: "grandfather",
  title: "The Grandfather Clock",
  story: "Bleu takes eight days. It comes only on odd days, but not on all of them, so the hatch "
    + "is no clock. The Parmesan upstairs won't be ripe for years, and doesn't mind being moved.",
  hint: "Swing the Parmesan between its two shelves, once each morning. Where you find it tells "
    + "you whether this is a day to move the row below.",
  layout: Layout { rows: [4, 2] },
  days: 19,
  deliveries: [Delivery { kind: :bleu, days: [1, 3, 5, 7, 11, 17, 19] }],
  resident: (Kind.parmesan, Spot { column: 1, tier: 1 }),
  solution: Plan {
    routine: written("""
      Up, Right, Lift
      If holding a wheel
        Right, Put, Down
        Repeat until at the chute
          Right
        Repeat until at the hatch
          Left, Lift
          If at a chalk ring
            Turn
          Right, Put, Left
      Otherwise
        Right, Lift, Left, Put, Down, Lift, Wash, Put
      """),
    chalk: chalked([(0, 1, :ring), (0, 3, :ring)]),
  },
}

const full_cave = Puzzle {
  id: "full-cave",
  title: "The Full Cave",
  story: "Word has got round the valley. Three dairies want your cave, and some mornings they "
    + "all turn up at once.",
  hint: "First move all three tiers along with one Repeat, which drops a tier whenever it meets "
    + "the left wall, and stops at a chalk star. Then sort new wheels until the hatch is empty.",
  layout: Layout { rows: [6, 6, 6] },
  days: 14,
  deliveries: [
    Delivery { kind: :tomme, days: [1, 2, 4, 5, 7, 9, 11, 14] },
    Delivery { kind: :taleggio, days: [1, 3, 4, 6, 7, 8, 11, 13] },
    Delivery { kind: :brie, days: [1, 2, 3, 6, 7, 9, 10, 13, 14] },
  ],
  solution: Plan {
    routine: written("""
      Repeat until at the chute
        Right, Up
      Repeat until at a chalk star
        Left
        If at the left wall
          Down
          Repeat until at the chute
            Right
        Otherwise
          Lift
          If at a chalk triangle
            Wash
          Otherwise
            If not at a chalk ring
              Turn
          Right, Put, Left
      Left
      Repeat until no wheel is here
        Lift
        If holding Tomme
          Turn, Right
        Otherwise
          Up
        If holding Brie
          Up, Right, Right, Right
        Right, Put
        Repeat until at the hatch
          Left, Down
      """),
    chalk: chalked([(0, 1, :star), (1, 2, :triangle), (1, 4, :triangle), (1, 6, :ring)]),
  },
}
