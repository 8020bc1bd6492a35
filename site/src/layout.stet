// The shape of a cave, seen from the side. The hatch is on the floor in column 0, the shelves come
// next, and the last column is the chute, which takes wheels at any height.
import json { Json }

pub data Spot { column: Int, tier: Int }
pub Spot is Json

pub const hatch = Spot { column: 0, tier: 0 }

// `rows` has the number of shelves in each tier, from the floor up.
pub data Layout { rows: List<Size> }
pub Layout is Json

pub fn Layout.tiers(self) -> Int { @rows.size }

pub fn Layout.chute_column(self) -> Int {
  // The chute is just past the longest tier.
  claim every shelves in @rows { shelves < result }
  claim if @rows.is_empty() {
    result == 1
  } else {
    any shelves in @rows { result == shelves + 1 }
  }

  (@rows.max() else 0) + 1
}

pub fn Layout.contains(self, spot: Spot) -> Bool {
  0 <= spot.tier < @tiers() and 0 <= spot.column <= @chute_column()
}

pub fn Layout.has_shelf(self, spot: Spot) -> Bool {
  0 <= spot.tier < @tiers() and 1 <= spot.column <= @rows[spot.tier]
}

pub fn Layout.shelves(self) -> List<Spot> {
  var spots = List<Spot>()
  for tier, count in @rows {
    for column in 1..=count { spots.push(Spot { column, tier }) }
  }

  spots
}

pub fn tier_name(tier: Int) -> Char { Char(u8(Int('A') + tier)) }

// Shelves are named like seats, so B3 is the third in the second tier.
pub fn Spot.label(self) -> Text { "{tier_name(@tier)}{@column}" }

pub fn Layout.name_of(self, spot: Spot) -> Text {
  if spot == hatch { return "hatch" }
  if spot.column == @chute_column() { "chute" } else { spot.label() }
}
