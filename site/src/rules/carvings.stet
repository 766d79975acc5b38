// The seven carvings, and the ledges that they stand on.

// They're listed from the lowest to the highest. `half` is what one looks like by itself, and
// `whole` is what it makes with its reflection.
pub table Carving | half: Str  | whole: Str {
  stars           | "Thorns"   | "Moon and stars"
  turtles         | "Mounds"   | "Turtles"
  fish            | "Ridges"   | "Fish"
  lotuses         | "Fans"     | "Lotuses"
  butterflies     | "Scallops" | "Butterflies"
  dragonflies     | "Sprouts"  | "Dragonflies"
  cranes          | "Sails"    | "Cranes"
}

pub const count = 7

// Heights are in millimeters above the floor of the well.
pub const storey_height = 3600
pub const lowest_ledge = 2400
pub const highest_ledge = lowest_ledge + (count - 1) * storey_height

// Nobody draws the last of the water, and the well spills over at its highest ledge.
pub type Level = Int where lowest_ledge <= it <= highest_ledge

pub fn Carving.ledge(self) -> Level { lowest_ledge + Int(self) * storey_height }

// The nearest ledge that's higher than a level, or the highest if there's none.
pub fn ledge_above(level: Level) -> Level {
  min(level + storey_height - (level - lowest_ledge) % storey_height, highest_ledge)
}

// The nearest ledge that's lower than a level, or the lowest if there's none.
pub fn ledge_below(level: Level) -> Level {
  max(level - storey_height + (highest_ledge - level) % storey_height, lowest_ledge)
}

expect Carving.all.size == count
expect [2400, 5999, 6000, 24_000].map(level => ledge_above(level)) == [6000, 6000, 9600, 24_000]
expect [2400, 6000, 6001, 24_000].map(level => ledge_below(level)) == [2400, 2400, 6000, 20_400]
