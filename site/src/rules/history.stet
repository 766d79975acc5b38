// All that it takes to live a well's days again: its seed, and what the viewer did on which day.
// Things can only be done on the present day, so a day once lived never changes.
import json { Json }
import ./calendar { Day, year_of }
import ./well { Well, first_day }

const shower_days = 12
pub const most_plantings = 18

// The place that was touched, in millimeters right of the well's middle and above its floor.
pub data Planting { day: Day, x: Int, y: Int }

// `present` is the latest day reached, and `showers` has the days on which the rain was called.
// Both lists have the latest last.
pub type History {
  pub readonly seed: u32,
  pub readonly present: Day,
  pub readonly showers: List<Day>,
  pub readonly plantings: List<Planting>,
}
  claim @present >= first_day and @plantings.size <= most_plantings
  claim every day in @showers { first_day <= day <= @present }
  claim every planting in @plantings { first_day <= planting.day <= @present }
  claim @showers.is_sorted()

pub History is Json

pub fn History.new(seed: u32) -> History {
  History { seed, present: first_day, showers: [], plantings: [] }
}

pub fn History.reach(edit self, day: Day) { @present = max(@present, day) }

pub fn History.call_shower(edit self) {
  claim identical(self, History { ..old self, showers: @showers })

  // It rains for twelve days from the present, and every other day is as it was.
  claim every day: Int {
    falls_on(@showers, day) == (falls_on(old @showers, day) or @present <= day < @present + 12)
  }

  if @showers.last() != @present { @showers.push(@present) }
}

// Returns false if the fields are full.
pub fn History.plant(edit self, x: Int, y: Int) -> Bool {
  claim result == (old @plantings.size < 18)
  claim identical(self, History { ..old self, plantings: @plantings })
  claim @plantings == old @plantings + if result { [Planting { day: @present, x, y }] } else { [] }

  if @plantings.size >= most_plantings { return false }
  @plantings.push(Planting { day: @present, x, y })
  true
}

pub fn History.has_shower(self, day: Day) -> Bool {
  claim result == falls_on(@showers, day)

  called = @showers.partition_point(call => call <= day)
  called > 0 and day - @showers[called - 1] < shower_days
}

pub fn History.has_called_rain_in(self, year: Int) -> Bool {
  @showers.any(day => year_of(day) == year)
}

pub fn History.trees_planted_in(self, year: Int) -> Int {
  @plantings.count(planting => year_of(planting.day) == year)
}

// ## What a history comes to

pub spec fn falls_on(showers: [Day], day: Int) -> Bool {
  showers.any(call => call <= day < call + 12)
}

// The well as it is on a day, if it's lived straight through with these showers.
pub spec fn well_on(seed: u32, showers: [Day], day: Int) -> Well {
  if day <= first_day { return Well(seed) }
  day_after(well_on(seed, showers, day - 1), falls_on(showers, day - 1))
}

fn day_after(well: Well, has_shower: Bool) -> Well {
  var next = copy well
  next.pass_day(has_shower)
  next
}

// Showers make no difference to any day before they fall, or to the water on their first day.
pub proof fn later_showers_change_nothing(seed: u32, some_showers: [Day], others: [Day], day: Int) {
  require every earlier in 0..day { falls_on(some_showers, earlier) == falls_on(others, earlier) }

  claim identical(well_on(seed, some_showers, day), well_on(seed, others, day))

  if day > first_day {
    later_showers_change_nothing(seed, some_showers, others, day - 1)
  }
}
