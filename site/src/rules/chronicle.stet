// What the water did in each year. It's told of each day as that's first reached, so it knows of no
// later ones.
import ./calendar { Day, day_of_year, monsoon_start, year_of }
import ./carvings { Carving, Level }
import ./climate { Climate }
import ./history { Shower, well_on }
import ./well { Well }

pub type Monsoon = ordinary | failed | great_flood

// `whole_on` has the first day of this year on which each carving was whole.
pub data Year {
  first_day: Day,
  lowest: Level,
  highest: Level,
  monsoon: Monsoon = :ordinary,
  whole_on: [Day?; carvings.count] = [none; carvings.count],
}

pub type Chronicle { pub readonly years: List<Year> = [] }

pub fn Chronicle.new(well: Well) -> Chronicle {
  var chronicle = Chronicle {}
  chronicle.note(well)
  chronicle
}

// Call this once after each new day.
pub fn Chronicle.note(edit self, well: Well) {
  claim every seed: u32 {
    every showers: List<Shower> {
      if identical(well, well_on(seed, showers, well.day))
          and well.climate == Climate(seed)
          and (if well.day == 150 {
            (old @years).is_empty()
          } else {
            (old self).tells(seed, showers, well.day - 1)
          }) {
        @tells(seed, showers, well.day)
      }
    }
  }

  if year_of(well.day) == @years.size {
    @years.push(Year { first_day: well.day, lowest: well.level, highest: well.level })
  }

  @years[year_of(well.day)].note(well)
}

fn Year.note(edit self, well: Well) {
  claim @first_day == old @first_day
  claim @lowest == min(old @lowest, well.level) and @highest == max(old @highest, well.level)
  claim if old @monsoon
      == (if well.day % 360 == 0 {
        Monsoon.ordinary
      } else {
        monsoon_by(well.climate, well.day - 1)
      }) {
    @monsoon == monsoon_by(well.climate, well.day)
  }

  claim every storey in 0..carvings.count {
    if well.level == 2400 + 3600 * storey and (old @whole_on)[storey] is none {
      @whole_on[storey] == well.day
    } else {
      @whole_on[storey] == (old @whole_on)[storey]
    }
  }

  (@lowest, @highest) = (min(@lowest, well.level), max(@highest, well.level))
  if well.climate.is_flood(well.day) { @monsoon = :great_flood }

  // The drought lasts into the next year, whose own monsoon doesn't fail.
  if well.climate.has_monsoon_failed(well.day) and day_of_year(well.day) > monsoon_start {
    @monsoon = :failed
  }

  for carving in Carving.all {
    if well.is_whole(carving) and @whole_on[Int(carving)] is none {
      @whole_on[Int(carving)] = well.day
    }
  }
}

pub fn Chronicle.has_been_whole(self, carving: Carving) -> Bool {
  @years.any(year => year.whole_on[Int(carving)] is not none)
}

// ## What it means to tell exactly what happened

// It has every year up to the present and no later one, and each is true of its days so far.
pub spec fn Chronicle.tells(self, seed: u32, showers: [Shower], present: Int) -> Bool {
  @years.size == present / 360 + 1 and every number in 0..@years.size {
    @years[number].first_day == max(number * 360, 150)
      and @years[number].tells(seed, showers, min(number * 360 + 359, present))
  }
}

spec fn Year.tells(self, seed: u32, showers: [Shower], last_day: Int) -> Bool {
  (every day in @first_day..=last_day { @lowest <= level_on(seed, showers, day) <= @highest })
    and (any day in @first_day..=last_day { level_on(seed, showers, day) == @lowest })
    and (any day in @first_day..=last_day { level_on(seed, showers, day) == @highest })
    and @monsoon == monsoon_by(Climate(seed), last_day)
    and every storey in 0..carvings.count {
      is_first_at(@whole_on[storey], 2400 + 3600 * storey, seed, showers, @first_day, last_day)
    }
}

spec fn level_on(seed: u32, showers: [Shower], day: Int) -> Int {
  well_on(seed, showers, day).level
}

// What's known of a year's monsoon by one of its days.
spec fn monsoon_by(weather: Climate, day: Int) -> Monsoon {
  if day / 360 % 60 == weather.drought_year and day % 360 > 165 { return :failed }
  if day / 360 % 60 == weather.flood_year and day % 360 >= 185 { return :great_flood }
  :ordinary
}

// Whether `found` is the first of these days on which the water stood at a ledge, or none if it
// never did.
spec fn is_first_at(
  found: Day?,
  ledge: Int,
  seed: u32,
  showers: [Shower],
  from: Int,
  to: Int,
) -> Bool {
  if found is some(first) {
    from <= first <= to
      and level_on(seed, showers, first) == ledge
      and every day in from..first { level_on(seed, showers, day) != ledge }
  } else {
    every day in from..=to { level_on(seed, showers, day) != ledge }
  }
}
