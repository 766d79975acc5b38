// All that it takes to live a well's days again: its seed, and what the viewer did on which day.
// Things can only be done on the present day, so a day once lived never changes.
import json { Json }
import ./calendar { Day, year_of }
import ./well { first_day }

const shower_days = 12
pub const most_plantings = 18

// The place that was touched, in millimeters right of the well's middle and above its floor.
pub data Planting { day: Day, x: Int, y: Int }

// `present` is the latest day reached, and `showers` has the days on which the rain was called.
// Both lists have the latest last.
pub type History {
  pub readonly seed: u32,
  pub readonly present: Day,
  pub readonly showers: List<Day>,
  pub readonly plantings: List<Planting>,
}
  claim @present >= first_day and @plantings.size <= most_plantings
  claim every day in @showers { first_day <= day <= @present }
  claim every planting in @plantings { first_day <= planting.day <= @present }
  claim @showers.is_sorted()

pub History is Json

pub fn History.new(seed: u32) -> History { History { seed, present: first_day, showers: [], plantings: [] } }

pub fn History.reach(edit self, day: Day) { @present = max(@present, day) }

pub fn History.call_shower(edit self) {
  if @showers.last() != @present { @showers.push(@present) }
}

// Returns false if the fields are full.
pub fn History.plant(edit self, x: Int, y: Int) -> Bool {
  if @plantings.size >= most_plantings { return false }
  @plantings.push(Planting { day: @present, x, y })
  true
}

pub fn History.has_shower(self, day: Day) -> Bool {
  called = @showers.partition_point(call => call <= day)
  called > 0 and day - @showers[called - 1] < shower_days
}

pub fn History.has_called_rain_in(self, year: Int) -> Bool {
  @showers.any(day => year_of(day) == year)
}

pub fn History.trees_planted_in(self, year: Int) -> Int {
  @plantings.count(planting => year_of(planting.day) == year)
}
