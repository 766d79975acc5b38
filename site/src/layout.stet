// Where things are. Places are in meters, with x running right from the middle of the well and y
// running up from its floor.
import shading { floor }
import ./rules/carvings { Carving }

pub const storey_height: F32 = meters(carvings.storey_height)
pub const lowest_ledge: F32 = meters(carvings.lowest_ledge)
pub const ground: F32 = 26.1
pub const horizon: F32 = 29.6

// Each storey has a ledge, then a carved frieze, and then a pillared gallery. These are heights
// above its ledge.
pub const frieze_height: F32 = 1.55
pub const gallery_floor: F32 = 1.7
pub const gallery_roof: F32 = 3.25

pub const step_rise: F32 = 0.45

// Pillars stand this far apart, with a bay in the middle of the well.
pub const bay_width: F32 = 1.8

pub fn meters(millimeters: Int) -> F32 { F32(millimeters) / 1000 }

pub fn millimeters(length: F32) -> Int {
  (length * 1000).round().to_int() else panic("a length isn't finite")
}

pub fn ledge_of(carving: Carving) -> F32 { meters(carving.ledge()) }

// Stairs come down from both sides. This is how far their slope is from the middle.
pub fn half_width(y: F32) -> F32 { 3.6 + y * 0.75 }

// The same for the steps themselves, whose edges lie on that slope.
pub fn step_edge(y: F32) -> F32 { half_width((floor(y / step_rise) + 1) * step_rise) }
