// All that it takes to live a well's days again: its seed, and what the viewer did on which day.
// Things can only be done on the present day, so a day once lived never changes.
import json { Json }
import ./calendar { Day, year_of }
import ./well { Well, first_day }

const shower_days = 30
const first_version_shower_days = 12
pub const most_plantings = 18

// The rain was called on `day`, and falls for `length` days. Each shower has its own length, since
// those in a well that the first version kept were shorter, and their days have been lived.
pub data Shower { day: Day, length: Int }

// The place that was touched, in millimeters right of the well's middle and above its floor.
pub data Planting { day: Day, x: Int, y: Int }

// `present` is the latest day reached. Both lists have the latest last.
pub type History {
  pub readonly seed: u32,
  pub readonly present: Day,
  pub readonly showers: List<Shower>,
  pub readonly plantings: List<Planting>,
}
  claim @present >= first_day and @plantings.size <= most_plantings
  claim every shower in @showers { first_day <= shower.day <= @present }
  claim every shower in @showers {
    shower.length == first_version_shower_days or shower.length == shower_days
  }
  claim every planting in @plantings { first_day <= planting.day <= @present }
  // No shower outlasts a later one.
  claim @showers.map(shower => shower.day).is_sorted()
  claim @showers.map(shower => shower.length).is_sorted()

pub History is Json {
  version = 2

  fn upgrade(take first: HistoryV1) -> History {
    // The rain was called on the same days, and falls on just those that it always did.
    claim result.showers.map(shower => shower.day) == old first.showers
    claim every day: Int {
      falls_on(result.showers, day) == (old first.showers).any(call => call <= day < call + 12)
    }

    claim result.seed == old first.seed and result.present == old first.present
    claim result.plantings == old first.plantings

    History {
      seed: first.seed,
      present: first.present,
      showers: first.showers.map(day => Shower { day, length: first_version_shower_days }),
      plantings: first.plantings,
    }
  }
}

// This is History as the first version kept it, with only the day of each call.
type HistoryV1 { seed: u32, present: Day, showers: List<Day>, plantings: List<Planting> }
  claim @present >= first_day and @plantings.size <= most_plantings
  claim every day in @showers { first_day <= day <= @present }
  claim every planting in @plantings { first_day <= planting.day <= @present }
  claim @showers.is_sorted()

pub HistoryV1 is Json

pub fn History.new(seed: u32) -> History {
  History { seed, present: first_day, showers: [], plantings: [] }
}

pub fn History.reach(edit self, day: Day) { @present = max(@present, day) }

pub fn History.call_shower(edit self) {
  claim identical(self, History { ..old self, showers: @showers })

  // It rains for thirty days from the present, and every other day is as it was.
  claim every day: Int {
    falls_on(@showers, day) == (falls_on(old @showers, day) or @present <= day < @present + 30)
  }

  // It's told in the year of its call, and in no other that it runs into.
  claim every year: Int {
    @has_called_rain_in(year) == ((old self).has_called_rain_in(year) or year == @present / 360)
  }

  shower = Shower { day: @present, length: shower_days }
  if @showers.last() != shower { @showers.push(shower) }
}

// Returns false if the fields are full.
pub fn History.plant(edit self, x: Int, y: Int) -> Bool {
  claim result == (old @plantings.size < 18)
  claim identical(self, History { ..old self, plantings: @plantings })
  claim @plantings == old @plantings + if result { [Planting { day: @present, x, y }] } else { [] }

  if @plantings.size >= most_plantings { return false }
  @plantings.push(Planting { day: @present, x, y })
  true
}

pub fn History.has_shower(self, day: Day) -> Bool {
  claim result == falls_on(@showers, day)

  called = @showers.partition_point(shower => shower.day <= day)
  called > 0 and day - @showers[called - 1].day < @showers[called - 1].length
}

pub fn History.has_called_rain_in(self, year: Int) -> Bool {
  @showers.any(shower => year_of(shower.day) == year)
}

pub fn History.trees_planted_in(self, year: Int) -> Int {
  @plantings.count(planting => year_of(planting.day) == year)
}

// ## What a history comes to

pub spec fn falls_on(showers: [Shower], day: Int) -> Bool {
  showers.any(shower => shower.day <= day < shower.day + shower.length)
}

// The well as it is on a day, if it's lived straight through with these showers.
pub spec fn well_on(seed: u32, showers: [Shower], day: Int) -> Well {
  if day <= first_day { return Well(seed) }
  day_after(well_on(seed, showers, day - 1), falls_on(showers, day - 1))
}

fn day_after(well: Well, has_shower: Bool) -> Well {
  var next = copy well
  next.pass_day(has_shower)
  next
}

// Showers make no difference to any day before they fall, or to the water on their first day.
pub proof fn later_showers_change_nothing(
  seed: u32,
  some_showers: [Shower],
  others: [Shower],
  day: Int,
) {
  require every earlier in 0..day { falls_on(some_showers, earlier) == falls_on(others, earlier) }

  claim identical(well_on(seed, some_showers, day), well_on(seed, others, day))

  if day > first_day {
    later_showers_change_nothing(seed, some_showers, others, day - 1)
  }
}
