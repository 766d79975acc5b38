// What the water did in each year. It's told of each day as that comes, so it knows of no later
// ones, and being told of a day again changes nothing.
import ./calendar { Day, day_of_year, monsoon_start, year_of }
import ./carvings { Carving, Level }
import ./well { Well }

pub type Monsoon = ordinary | failed | great_flood

// `whole_on` has the first day of this year on which each carving was whole.
pub data Year {
  first_day: Day,
  lowest: Level,
  highest: Level,
  monsoon: Monsoon = :ordinary,
  whole_on: [Day?; carvings.count] = [none; carvings.count],
}

pub type Chronicle { pub readonly years: List<Year> = [] }

pub fn Chronicle.new(well: Well) -> Chronicle {
  var chronicle = Chronicle {}
  chronicle.note(well)
  chronicle
}

// Call this after each day.
pub fn Chronicle.note(edit self, well: Well) {
  if year_of(well.day) == @years.size {
    @years.push(Year { first_day: well.day, lowest: well.level, highest: well.level })
  }

  @years[year_of(well.day)].note(well)
}

fn Year.note(edit self, well: Well) {
  (@lowest, @highest) = (min(@lowest, well.level), max(@highest, well.level))
  if well.climate.is_flood(well.day) { @monsoon = :great_flood }

  // The drought lasts into the next year, whose own monsoon doesn't fail.
  if well.climate.has_monsoon_failed(well.day) and day_of_year(well.day) > monsoon_start {
    @monsoon = :failed
  }

  for carving in Carving.all {
    if well.is_whole(carving) and @whole_on[Int(carving)] is none {
      @whole_on[Int(carving)] = well.day
    }
  }
}

pub fn Chronicle.has_been_whole(self, carving: Carving) -> Bool {
  @years.any(year => year.whole_on[Int(carving)] is not none)
}
